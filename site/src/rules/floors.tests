// How a floor is drawn when all or part of it is a guess.
import ./drawing
import ./figure { Figure, Pen }
import ./geometry { Point }
import ./pots { bold_pot, carinated_bowl, dish, ledged_pot, mm, ordinary_pot, surviving }
import ./samples
import ./section { Section }
import ./vessel { Mm, Reading, Vessel, micrometers }

fn figure_of(pot: Vessel) -> Figure {
  :drawn(drawn) = drawing.of(pot) else panic("it was rejected")
  drawn.figure
}

fn black_of(pot: Vessel) -> List<Point> { figure_of(pot).clay.flat_map(shape => shape) }

// The pens of the level strokes that pass through this place on the left.
fn pens_at(pot: Vessel, radius: Mm, height: Mm) -> List<Pen> {
  place = mm(-radius, height)
  figure_of(pot).strokes.filter_map(stroke => {
    (from, to) = (stroke.from.point, stroke.to.point)
    is_there = from.y == place.y and to.y == place.y and (from.x < place.x) != (to.x < place.x)
    if is_there { stroke.pen } else { none }
  })
}

// What's level with the top of a guessed floor is a guess, so the black begins a micrometer higher.
fn is_black_down_to(pot: Vessel, height: Mm) -> Bool {
  black_of(pot).map(point => point.y).min() == micrometers(height) + 1
}

test "a wall sherd that reaches down to a lost floor doesn't make the floor black" {
  pot = surviving(dish(), 5, 44)
  expect black_of(pot).all(point => point.x <= -75_000) and is_black_down_to(pot, 7)
  expect pens_at(pot, 40, 7) == [:guess] and pens_at(pot, 40, 0) == [:guess]
}

test "a sherd that ends level with a lost floor's top gives the same drawing" {
  expect pens_at(surviving(dish(), 7, 44), 40, 7) == [:guess]
  expect figure_of(surviving(dish(), 7, 44)) == figure_of(surviving(dish(), 5, 44))
}

test "a lost floor's top is above its foot-ring" {
  pot = surviving(carinated_bowl(:foot_ring), 8, 90)
  expect is_black_down_to(pot, 10)
  expect pens_at(pot, 20, 10) == [:guess] and pens_at(pot, 20, 4) == [:guess]
}

// Whole pots that stand on a base. A floor is dished where the wall's inside ends above its level.
fn standing_pots(count: u64) -> List<Vessel> {
  var pots = copy samples.gathered().vessels
  for seed in 0..count {
    pots.extend([ordinary_pot(seed), bold_pot(seed), ledged_pot(seed)])
  }

  pots
    .map(pot => Vessel { ..pot, extent: :whole })
    .filter(pot => pot.base.kind != :missing and drawing.of(pot) is :drawn(_))
}

fn solid_points(figure: Figure) -> List<Point> {
  strokes = figure.strokes.filter(stroke => not stroke.pen.is_dashed)
  figure.clay.flat_map(shape => shape) + Figure { strokes, clay: [] }.points()
}

test "however low a wall sherd reaches, the floor that it lacks isn't solid, even if it's dished" {
  var dished = 0
  for whole in standing_pots(200) {
    (top, last) = (whole.readings[0], whole.readings[whole.readings.size - 1])
    inside = Section(whole).inside
    level = inside[inside.size - 1].point.y
    floor = inside.filter(vertex => vertex.source == :base and vertex.point.x < last.point().x)
    if floor.any(vertex => vertex.point.y > level) { dished += 1 }
    for from in [last.height + 0.1, Mm.units(level / 100 - 1), Mm.units(level / 100)] {
      solid = solid_points(figure_of(surviving(whole, from, top.height)))
      expect solid.all(point => point.y > level)
      expect floor.all(vertex => not solid.has(vertex.point.mirrored()))
      expect solid.has(top.point().mirrored())
    }
  }

  expect dished > 20
}

test "a reading that's level with a lost floor's top is a guess, and makes no line unless it's ticked" {
  var pot = surviving(carinated_bowl(:foot_ring), 8, 90)
  is_angle = each(false, true)
  pot.readings.insert(3, Reading { height: 10, radius: 61, wall: 6, is_angle })
  expect pot.is_guessed(pot.readings[3]) and not black_of(pot).has(mm(-61, 10))
  lines = figure_of(pot).strokes.filter(stroke => {
    stroke.from.point.x == 0 and stroke.to.point.x > 0 and 9000 < stroke.to.point.y < 11_000
  })

  expect lines.map(line => line.pen) == if is_angle { [Pen.guess] } else { [] }
}
