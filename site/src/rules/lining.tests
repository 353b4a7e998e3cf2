// The wall's thickness, as calipers would find it on the finished section.
import ./builders { angle, mm, reading, sherd }
import ./calipers { distance_to }
import ./generators { bold_pot, crowded_bowl, ledged_pot, ordinary_pot }
import ./outline { segments }
import ./samples
import ./section { Section }
import ./vessel { Reading, Vessel, micrometers }

test "a wall tapers evenly from one thickness to the next" {
  inside = Section(sherd([reading(80, 50, 4), reading(0, 50, 12)])).inside
  expect inside.size > 10
  for vertex in inside {
    expect (vertex.point.x - (38_000 + vertex.point.y / 10)).abs() <= 200
  }
}

test "at an angle, the thickness is the diagonal one" {
  // The wall turns from upright to 24 across for each 7 down. Halfway between those is 3 for 4.
  inside = Section(sherd([reading(60, 80, 4), angle(14, 80, 5), reading(0, 32, 4)])).inside
  expect inside.any(vertex => vertex.point == mm(76, 17))
  expect inside.all(vertex => vertex.point.y < 17_000 or vertex.point.x == 76_000)
}

fn varied_pots() -> List<(Vessel, Section)> {
  var pots = copy samples.gathered().vessels
  for seed in u64(0)..500 {
    pots.extend([bold_pot(seed), crowded_bowl(seed), ledged_pot(seed)])
  }

  pots.filter_map(pot => (pot, Section(pot) catch _ { return none }))
}

// A thickness that's read within the lip's width may give way to it. lip.tests has those.
fn is_in_lip(pot: Vessel, index: Int) -> Bool {
  top = pot.readings[0]
  width = F64(micrometers(top.wall else panic("it was accepted")))
  index > 0
    and pot.rim is :rounded | :beaded
    and Vector.between(top.point(), pot.readings[index].point()).length() <= width
}

// From one direction round to another, counterclockwise.
fn degrees_between(first: Vector, second: Vector) -> F64 {
  (first.x * second.y - first.y * second.x).atan2(first.dot(second)).to_degrees()
}

// The way that a line runs at a point. It's drawn in straight pieces, so that's only known to
// within some degrees, which depend on how much they bend there.
fn course_at(line: [Vertex], point: Point) -> (Vector, F64) {
  at = line.find_where(vertex => vertex.point == point) else panic("each reading is drawn")
  pieces = segments(line[at - 2..at + 3])
    .map(piece => Vector.between(piece.from.point, piece.to.point).with_length(1.0))
  var bend = 0.0
  for index in 1..4 {
    bend = max(bend, degrees_between(pieces[index - 1], pieces[index]).abs())
  }

  (pieces[1].plus(pieces[2]), bend / 2.0 + 3.0)
}

test "at the root of a flange, the thickness is square to the wall behind it" {
  // The wall rises 4 for each 3 outward, so 5 mm inward is 4 across and 3 up.
  inside = Section(sherd([
    reading(80, 90, 5), angle(60, 75, 5), angle(50, 100, none), angle(40, 60, 5), reading(0, 30, 5),
  ])).inside
  expect [mm(71, 63), mm(56, 43)].all(point => inside.any(vertex => vertex.point == point))
}

test "on steep, thick and flanged pots, each thickness is drawn in full, square to the outside" {
  var measured = 0
  for (pot, section) in varied_pots() {
    for index in 1..pot.readings.size - 1 {
      point = pot.readings[index].point()
      thickness = micrometers(pot.readings[index].wall else continue)
      floor = section.inside[section.inside.size - 1].point.y
      is_in_floor = pot.base.kind != :missing and point.y - thickness < floor
      if is_in_lip(pot, index) or is_in_floor { continue }
      (course, leeway) = course_at(section.outside, point)

      // At the root of a lip or a flange, it's square to the wall behind, which isn't drawn.
      is_at_root = is_in_lip(pot, index - 1)
        or pot.readings[index - 1..index + 2].any(near => near.wall is none)
      expect section.inside.any(inner => {
        through = Vector.between(point, inner.point)
        inner.source == :reading(index)
          and through.length().is_near(F64(thickness), 1.0)
          and degrees_between(through, course).is_near(90.0, if is_at_root { 90.0 } else { leeway })
      })

      measured += 1
    }
  }

  expect measured > 4000
}

test "a floor is as thick as it was measured, and its underside is as high" {
  for (pot, section) in varied_pots() {
    (base, last) = (pot.base, pot.readings[pot.readings.size - 1])
    if base.kind == :missing { continue }
    under = last.height + (if base.kind == :flat { 0 } else { base.recess })
    floor = if last.radius == 0 and last.wall is some(wall) { wall } else { base.floor }
    expect section.outside.last()?.point == mm(0, under)
    expect section.inside.last()?.point == mm(0, under + floor)
  }
}

// The drawn thickness at a point inside, and the least and the most that were measured nearby.
data Sounding { drawn: F64, least: F64, most: F64 }

// This takes the pot as a smooth sherd, since a lip, a floor and an angle have their own rules.
fn soundings(pot: Vessel) -> List<Sounding> {
  readings = pot.readings.map(typed => Reading { ..typed, is_angle: false })
  section = Section(sherd(readings)) catch _ { return [] }
  section.inside.map(inner => {
    :reading(index) = inner.source else panic("a sherd has only readings")
    walls = readings[max(index - 1, 0)..min(index + 2, readings.size)]
      .filter_map(near => near.wall.map(wall => micrometers(wall)))
      .sorted()
    Sounding {
      drawn: distance_to(section.outside, inner.point),
      least: F64(walls[0]),
      most: F64(walls[walls.size - 1]),
    }
  })
}

test "between its readings, an ordinary wall is never pinched by more than a tenth" {
  found = soundings(ordinary_pot(u64(each(0..500))))
  expect found.size > 0 and found.all(here => 0.9 * here.least <= here.drawn <= here.most + 2.0)
}

// It may be pinched, where its readings make a bend that's tighter than it's thick.
test "between its readings, even a steep, thick wall never swells" {
  found = List.filled_by(500, seed => bold_pot(u64(seed))).flat_map(soundings)
  expect found.size > 10_000
  for here in found { expect here.drawn <= here.most + 2.0 }
}
