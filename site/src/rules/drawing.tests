// The claims would all hold if every vessel were rejected, or if drawing one panicked. These tests
// are there to show that neither happens.
import random
import ./artwork
import ./builders { fine_reading, gathered }
import ./generators { odd_pot, ordinary_pot }
import ./report { Report }
import ./vector { Vector }
import ./vessel { Base, Reading }

test "two thousand ordinary pots are all drawn" {
  for seed in 0..2000 { expect of(ordinary_pot(u64(seed))) is :drawn(_) }
}

test "pots that a wider search once found to be rejected are drawn" {
  expect of(ordinary_pot(each(143913, 163004, 168786, 172226, 195273, 196205))) is :drawn(_)
}

test "each thickness between the rim and the floor is drawn as it was measured" (seed: u64) {
  pot = ordinary_pot(seed)
  if pot.readings.size == 2 { return }  // There's nothing between its rim and its floor.
  expect_thicknesses(pot)
}

test "a thickness that slopes down into the floor ends there" {
  expect_thicknesses(ordinary_pot(265704495468729280))
}

fn expect_thicknesses(pot: Vessel) {
  inside = Section(pot).inside
  floor = inside[inside.size - 1].point.y
  for index in 1..pot.readings.size - 1 {
    reading = pot.readings[index]
    thickness = F64(vessel.micrometers(reading.wall else panic("each has a wall")))
    may_end_in_floor = pot.base.kind != :missing and F64(reading.point().y - floor) < thickness
    expect inside.any(inner => {
      is_in_full = Vector.between(reading.point(), inner.point).length().is_near(thickness, 1.0)
      inner.source == :reading(index)
        and (is_in_full or (may_end_in_floor and inner.point.y == floor))
    })
  }
}

test "an odd pot is drawn or rejected, and never stops the page" {
  outcomes = List.filled_by(10_000, seed => of(odd_pot(u64(seed))) is :drawn(_))
  expect outcomes.count(is_drawn => is_drawn) > 500
}

test "any vessel at all gets a place on a plate" (pot: Vessel) {
  number = if pot.begins_plate { pot.plate_number else 1 } else { 1 }
  expect Report(gathered([pot])).plates() == [number]
}

// Its flange ends 25 to 70 mm below its rim. The wall breaks off at the flange's root, or up to
// 60 mm below that.
fn hooked_sherd(seed: u64) -> Vessel {
  var dice = random.new(seed)
  (radius, wall, stump) = (800 + dice.below(900), 60 + dice.below(70), dice.below(11) * 60)
  var readings: List<Reading> = [
    fine_reading(0, radius, 100, false),
    fine_reading(-40, radius + 100, none, false),
    fine_reading(-100, radius + 280, none, false),
    fine_reading(-250 - dice.below(451), radius + 320 + dice.below(60), none, dice.below(3) == 0),
    fine_reading(-170 - dice.below(60), radius + 180, none, false),
    fine_reading(-200, radius + 20, wall, true),
  ]
  if stump > 0 {
    readings.push(fine_reading(-200 - stump, radius + 20 - dice.below(stump), wall, false))
  }

  Vessel { id: 1, readings }
}

test "a hooked rim is drawn through its readings in their order, wherever its wall breaks off" {
  pot = hooked_sherd(u64(each(0..500)))
  :drawn(drawn) = of(pot) else panic("a sound sherd was rejected")
  measured = pot.readings.map(reading => reading.point().mirrored())
  cut = drawn.figure.strokes.filter(stroke => stroke.pen == :cut).map(stroke => stroke.to.point)
  expect cut.filter(point => measured.has(point)) == measured

  // On the right, the flange shows to its tip, and nothing shows through it.
  tip = pot.readings[3].point()
  right = drawn.figure.strokes.filter(stroke => stroke.from.point.x > 0)
  expect right.any(stroke => stroke.to.point == tip)
  root = pot.readings[5].point()
  for point in right.map(stroke => stroke.from.point) + right.map(stroke => stroke.to.point) {
    expect not (point.x <= root.x and tip.y < point.y <= root.y)
  }

  // The wall is carried on downward from its break, and not up the underside of the flange.
  for stroke in drawn.figure.strokes.filter(stroke => stroke.pen == :continuation) {
    expect stroke.to.point.y <= stroke.from.point.y
  }
}

test "an odd pot whose lowest reading isn't its last never stops the page" {
  outcomes = List.filled_by(10_000, seed => {
    var pot = Vessel { ..odd_pot(u64(seed)), base: Base {} }
    last = pot.readings.size - 1
    pot.readings[last].wall = none
    pot.readings.swap(1, last)
    of(pot) is :drawn(drawn)
      and artwork.shapes(
        drawn.figure,
        artwork.Projection.fitted(drawn.bounds, 14.0, 14.0, 1.0),
      ).size > 0
  })

  expect outcomes.count(is_drawn => is_drawn) > 100
}
