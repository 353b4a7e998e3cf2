// How a floor is drawn when all or part of it is a guess.
import ./artwork { Projection }
import ./builders { holed, mm, reading, standing_on, surviving }
import ./calipers { black_at, figure_of }
import ./drawing
import ./figure { Figure, Pen }
import ./finding
import ./generators { bold_pot, ledged_pot, odd_pot, ordinary_pot }
import ./geometry { Point }
import ./pots { carinated_bowl, dish, flagon, goblet, tankard }
import ./samples
import ./section { Section }
import ./vessel { Mm, Reading, Vessel, micrometers }

fn black_of(pot: Vessel) -> List<Point> { figure_of(pot).clay.flat_map(shape => shape) }

// The pens of the level strokes that pass through this place on the left.
fn pens_at(pot: Vessel, radius: Mm, height: Mm) -> List<Pen> {
  place = mm(-radius, height)
  figure_of(pot).strokes.filter_map(stroke => {
    (from, to) = (stroke.from.point, stroke.to.point)
    is_there = from.y == place.y and to.y == place.y and (from.x < place.x) != (to.x < place.x)
    if is_there { stroke.pen } else { none }
  })
}

// What's level with the top of a guessed floor is a guess, so the black begins a micrometer higher.
fn is_black_down_to(pot: Vessel, height: Mm) -> Bool {
  black_of(pot).map(point => point.y).min() == micrometers(height) + 1
}

test "a wall sherd that reaches down to a lost floor doesn't make the floor black" {
  pot = surviving(dish(), 5, 44)
  expect black_of(pot).all(point => point.x <= -75_000) and is_black_down_to(pot, 7)
  expect pens_at(pot, 40, 7) == [:guess] and pens_at(pot, 40, 0) == [:guess]
}

test "a sherd that ends level with a lost floor's top gives the same drawing" {
  expect pens_at(surviving(dish(), 7, 44), 40, 7) == [:guess]
  expect figure_of(surviving(dish(), 7, 44)) == figure_of(surviving(dish(), 5, 44))
}

test "a lost floor's top is above its foot-ring" {
  pot = surviving(carinated_bowl(:foot_ring), 8, 90)
  expect is_black_down_to(pot, 10)
  expect pens_at(pot, 20, 10) == [:guess] and pens_at(pot, 20, 4) == [:guess]
}

// Whole pots that stand on a base. A floor is dished where the wall's inside ends above its level.
fn standing_pots(count: u64) -> List<Vessel> {
  var pots = copy samples.gathered().vessels
  for seed in 0..count {
    pots.extend([ordinary_pot(seed), bold_pot(seed), ledged_pot(seed)])
  }

  pots
    .map(pot => Vessel { ..pot, extent: :whole })
    .filter(pot => pot.base.kind != :missing and drawing.of(pot) is :drawn(_))
}

fn solid_points(figure: Figure) -> List<Point> {
  strokes = figure.strokes.filter(stroke => not stroke.pen.is_dashed)
  figure.clay.flat_map(shape => shape) + Figure { strokes, clay: [] }.points()
}

test "however low a wall sherd reaches, the floor that it lacks isn't solid, even if it's dished" {
  var dished = 0
  for whole in standing_pots(200) {
    (top, last) = (whole.readings[0], whole.readings[whole.readings.size - 1])
    inside = Section(whole).inside
    level = inside[inside.size - 1].point.y
    floor = inside.filter(vertex => vertex.source == :base and vertex.point.x < last.point().x)
    if floor.any(vertex => vertex.point.y > level) { dished += 1 }
    for from in [last.height + 0.1, Mm.units(level / 100 - 1), Mm.units(level / 100)] {
      solid = solid_points(figure_of(surviving(whole, from, top.height)))
      expect solid.all(point => point.y > level)
      expect floor.all(vertex => not solid.has(vertex.point.mirrored()))
      expect solid.has(top.point().mirrored())
    }
  }

  expect dished > 20
}

test "a reading that's level with a lost floor's top is a guess, and makes no line unless it's ticked" {
  var pot = surviving(carinated_bowl(:foot_ring), 8, 90)
  is_angle = each(false, true)
  pot.readings.insert(3, Reading { height: 10, radius: 61, wall: 6, is_angle })
  expect pot.is_guessed(pot.readings[3]) and not black_of(pot).has(mm(-61, 10))
  lines = figure_of(pot).strokes.filter(stroke => {
    stroke.from.point.x == 0 and stroke.to.point.x > 0 and 9000 < stroke.to.point.y < 11_000
  })

  expect lines.map(line => line.pen) == if is_angle { [Pen.guess] } else { [] }
}

// Whether the place on the left is inside a black shape. It's put between two whole micrometers, so
// that it's level with no corner.
fn is_black(figure: Figure, radius: Int, level: Int) -> Bool {
  figure.clay.any(shape => {
    black_at(shape, F64(level) + 0.5).count(edge => edge > F64(radius)) % 2 == 1
  })
}

fn is_black_at(pot: Vessel, radius: Mm, height: Mm) -> Bool {
  is_black(figure_of(pot), micrometers(radius), micrometers(height))
}

// These take in the rim line and the center line.
fn strokes_outside_cut(figure: Figure) -> List<figure.Stroke> {
  figure.strokes.filter(
    stroke => stroke.from.point.x >= 0 and stroke.to.point.x >= 0 or stroke.to.point.x > 0
  )
}

test "with a radius of 0, heights alone decide" {
  expect figure_of(holed(dish(), 0)) == figure_of(holed(dish(), none))
  expect is_black_at(holed(dish(), 0), 0.1, 3)
  worn = surviving(holed(carinated_bowl(:foot_ring), 0), 2, 90)
  expect [mm(0, 4), mm(0, 10)].all(point => black_of(worn).has(point))
}

test "the black ends in an upright edge at the lost radius, and the floor goes on dashed" {
  pot = holed(dish(), 60)
  edge = black_of(pot).filter(point => point.x >= -60_000)
  expect edge.all(point => point == mm(-60, 0) or point == mm(-60, 7))
  expect is_black_at(pot, 60.1, 0) and is_black_at(pot, 60.1, 6.9)
  height = Mm.units(each(0, 70))
  expect pens_at(pot, 59.9, height) == [:guess] and pens_at(pot, 60.1, height) == [:cut]
}

test "a click anywhere on a lost floor finds the base" {
  radius = Mm.units(each(600, 820, 840))
  place = mm(-each(5, 35, 59, 79), each(0, 7))
  if place.x > -micrometers(radius) {
    expect finding.source_near(figure_of(holed(dish(), radius)), place, 1000.0) == :base
  }
}

test "a floor may be lost right out to the last reading, and no further" {
  expect black_of(holed(dish(), 84)).all(point => point.x <= -84_000)
  expect drawing.of(holed(dish(), 84.1)) is :rejected(fault) and fault.problem == :lost_too_wide
}

test "the lost radius has no effect on a whole pot, or on one with no base" {
  var pot = holed(dish(), each(60, 84.1))
  if each(true, false) { pot.extent = :whole } else { pot.base.kind = :missing }
  var blank = copy pot
  blank.base.lost_within = none
  expect drawing.of(pot) is :drawn(_) and drawing.of(pot) == drawing.of(blank)
}

test "a foot-ring stays black round a lost floor" {
  pot = holed(carinated_bowl(:foot_ring), 25)
  expect is_black_at(pot, 38, 1) and is_black_at(pot, 25.1, 7) and not is_black_at(pot, 24.9, 7)
}

test "a lost floor leaves a narrower neck, and a wall that's upright or leans in, as they were" {
  cone = standing_on(:flat, [reading(120, 70, 5), reading(90, 20, 5), reading(0, 60, 5)])
  (whole, radius): (Vessel, Mm) = each((flagon(), 30), (tankard(), 55), (cone, 58))
  (before, after) = (figure_of(holed(whole, 0)), figure_of(holed(whole, radius)))
  expect after.strokes.all(stroke => not stroke.pen.is_dashed or stroke.to.point.y <= 10_001)
  expect before.clay[0].all(point => point.y <= 10_000 or after.clay[0].has(point))
  expect not is_black(after, micrometers(radius) - 100, 1000)
}

test "a stem is part of the bottom" {
  pot = holed(goblet(), 20)
  expect black_of(pot).all(point => point.x <= -20_000)
  expect is_black_at(pot, 21, 0) and is_black_at(pot, 23, 70) and not is_black_at(pot, 10, 30)
}

test "on generated pots, a lost floor takes just the black within its radius, and no line on the right" {
  set_time_limit(2m)
  for whole in standing_pots(60) {
    last = whole.readings[whole.readings.size - 1]
    (before, inside) = (figure_of(holed(whole, 0)), Section(whole).inside)
    level = inside[inside.size - 1].point.y
    for radius in [Mm.units(last.radius.units / 3), last.radius] {
      (after, edge) = (figure_of(holed(whole, radius)), micrometers(radius))
      expect strokes_outside_cut(after) == strokes_outside_cut(before)

      // These miss the typed sizes, since an edge of the black is only placed to a micrometer.
      for y in last.point().y + 50..level + 20_000 by 1700 {
        for x in 50..edge + 20_000 by 2900 {
          if x < edge and y < level { expect not is_black(after, x, y) }
          if x > edge { expect is_black(after, x, y) == is_black(before, x, y) }
          if is_black(after, x, y) { expect is_black(before, x, y) }
        }
      }
    }
  }
}

test "on odd pots, a guessed floor never stops the page, and only a pot with no dashes has a capacity" {
  set_time_limit(2m)
  var guessed = 0
  for seed in u64(0)..4000 {
    whole = Vessel { ..odd_pot(seed), extent: :whole }
    if whole.base.kind == :missing or drawing.of(whole) is :rejected(_) { continue }
    (top, last) = (whole.readings[0], whole.readings[whole.readings.size - 1])
    for radius in [none, some(Mm.units(0)), Mm.units(last.radius.units / 2), last.radius] {
      for from in [last.height, last.height + 0.1] {
        pot = surviving(holed(whole, radius), from, top.height)
        :drawn(drawn) = drawing.of(pot) else {
          // A sherd's edge is rounded to a micrometer, which can join lines that were that close.
          expect top.height < 1
          continue
        }

        expect artwork.shapes(drawn.figure, Projection.fitted(drawn.bounds, 14.0, 14.0, 1.0)).size
          > 0
        has_dashes = drawn.figure.strokes.any(stroke => stroke.pen.is_dashed)
        expect has_dashes == (drawn.capacity is :unknown(_))
        if has_dashes { guessed += 1 }
      }
    }
  }

  expect guessed > 500
}
