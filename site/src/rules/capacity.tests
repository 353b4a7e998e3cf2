import ./builders { angle, reading, standing_on, surviving }
import ./calipers { crossing_at, figure_of }
import ./generators { bold_pot, ledged_pot, odd_pot, ordinary_pot }
import ./pots { flagon, goblet, tankard }
import ./vessel { Base, BaseKind, Groove, Span }

fn capacity_of(vessel: Vessel) -> Capacity { estimate(vessel, Section(vessel)) }

test "a cylinder holds what's inside its wall and above its floor" {
  // This is pi x 5 x 5 x 10 cubic centimeters.
  expect capacity_of(tankard()) is :milliliters(amount) and amount.is_near(785.398, 0.001)
}

test "a hemisphere that's measured at four points is right to a hundredth" {
  readings = [reading(105, 105, 5), reading(75.6, 100.8, 5), reading(21, 63, 5), reading(0, 0, 5)]

  // This is two thirds of pi x 10 x 10 x 10 cubic centimeters.
  expect capacity_of(Vessel { ..tankard(), readings }) is :milliliters(amount)
    and amount.is_near(2094.4, 20.9)
}

fn amount_in(vessel: Vessel) -> F64 {
  :milliliters(amount) = capacity_of(vessel) else panic("it's complete")
  amount
}

test "a domed base or a foot-ring lifts the floor by its recess" {
  base = Base { kind: each(BaseKind.domed, BaseKind.foot_ring), floor: 10, recess: 20 }

  // This is pi x 5 x 5 x 8.
  expect amount_in(Vessel { ..tankard(), base }).is_near(628.319, 0.001)
}

test "a cone holds the same whichever way it leans, if its inside is the same" {
  // The wall rises 4 for each 3 across, so 4 mm through it is 5 mm on the level, as at the rim.
  readings =
    each([reading(88, 105, 5), reading(0, 39, 4)], [reading(88, 45, 5), reading(0, 111, 4)])
  cone = Vessel { ..tankard(), readings, base: Base { kind: :flat, floor: 8 } }

  // This is a third of pi x 8 x (10 x 10 + 10 x 4 + 4 x 4).
  expect amount_in(cone).is_near(1306.903, 0.05)
}

test "an incurved rim keeps all that's under its shoulder, on any base" {
  // At the angle, the diagonal thickness is level.
  readings = [reading(88, 75, 5), angle(48, 105, 5), reading(0, 69, 4)]
  base = each(
    Base { kind: :flat, floor: 8 },
    Base { kind: :domed, floor: 5, recess: 3 },
    Base { kind: :foot_ring, floor: 2, recess: 6 },
  )

  // This is two thirds of pi x 4 x (10 x 10 + 10 x 7 + 7 x 7).
  expect amount_in(Vessel { ..tankard(), readings, base }).is_near(1834.690, 0.05)
}

test "a globular jar with a round base is right to a hundredth" {
  // These are on a ball whose radius is 105 outside and 100 inside. The rim is 84 above its center.
  readings = [
    reading(84, 63, 8.7), reading(63, 84, 5), reading(0, 105, 5), reading(-63, 84, 5),
    reading(-84, 63, 5), reading(-105, 0, 5),
  ]

  // This is a third of pi x 18.4 x 18.4 x (30 - 18.4).
  expect amount_in(Vessel { ..tankard(), readings }).is_near(4112.7, 41.1)
}

test "the brim is at the crown, so a bevel or a rounded lip holds a little more" {
  // The top third of a centimeter widens from 5 to 5.5.
  expect amount_in(Vessel { ..tankard(), rim: :beveled }).is_near(788.103, 0.001)

  // Beside the lip is a ring of 1.34 square millimeters, whose radius is 50.56.
  var rounded = Vessel { ..tankard(), rim: :rounded }
  rounded.readings[0] = reading(110, 52.5, 5)
  expect amount_in(rounded).is_near(785.824, 0.02)
}

// A plain model, which fills the drawn black section in level slices. That shape begins at the
// middle of the floor, and goes up the inside to the crown.
fn poured_into(vessel: Vessel) -> F64 {
  shape = figure_of(vessel).clay[0]
  wet = shape[..(shape.find(vessel.readings[0].point().mirrored()) else panic("it has a rim")) + 1]
  levels = wet.map(point => F64(point.y)).sorted_by(level => level.ordered_bits())
  var volume = 0.0
  for index in 1..levels.size {
    depth = (levels[index] - levels[index - 1]) / 20.0
    for slice in 0..20 {
      volume += depth * area_at(wet, levels[index] - depth * (F64(slice) + 0.5))
    }
  }

  volume / 1e12
}

// Coming in from outside, the liquid begins at one crossing and ends at the next.
fn area_at(wet: [Point], height: F64) -> F64 {
  var disks = List<F64>()
  for index in 1..wet.size {
    if crossing_at(wet[index - 1], wet[index], height) is some(radius) {
      disks.push(math.pi * radius * radius)
    }
  }

  var area = 0.0
  for disk in disks.sorted_by(disk => disk.ordered_bits()) { area = disk - area }
  area
}

test "a generated pot holds what can be poured into its drawing, to a thousandth" {
  var compared = 0
  for seed in u64(0)..300 {
    for generated in [ordinary_pot(seed), bold_pot(seed), ledged_pot(seed), odd_pot(seed)] {
      pot = Vessel { ..generated, extent: :whole }
      _ = Section(pot) catch _ { continue }
      if pot.rim == :missing or pot.base.kind == :missing { continue }
      poured = poured_into(pot)
      expect amount_in(pot).is_near(poured, poured / 1000.0)

      // It's enough for just the measured heights to survive.
      (top, last) = (pot.readings[0], pot.readings[pot.readings.size - 1])
      expect amount_in(surviving(pot, last.height, top.height)) == amount_in(pot)
      compared += 1
    }
  }

  expect compared > 450
}

test "a groove takes nothing away" {
  expect capacity_of(Vessel { ..tankard(), grooves: [Groove { top: 90, depth: 4 }] })
    == capacity_of(tankard())
}

test "a short run of blank walls, or a solid stem, still has a capacity" {
  cordoned = standing_on(:flat, [
    reading(80, 50, 4), reading(60, 50, 4), reading(40, 56, none), reading(20, 50, 6),
    reading(0, 40, 5),
  ])
  expect [cordoned, goblet(), flagon()].map(pot => describe(amount_in(pot)))
    == ["470 ml", "410 ml", "2.1 L"]
}

test "a flange adds nothing" {
  var vessel = tankard()
  vessel.readings.insert(1, angle(80, 90, none))
  expect capacity_of(vessel) == capacity_of(tankard())
}

test "there's no estimate unless the profile is complete" {
  expect capacity_of(Vessel { ..tankard(), rim: :missing }) == :unknown(:rim)
  expect capacity_of(Vessel { ..tankard(), base: Base { kind: :missing } }) == :unknown(:base)
  apart: List<Span> = [Span { from: 0, to: 30 }, Span { from: 30.1, to: 110 }]
  expect capacity_of(Vessel { ..tankard(), extent: :parts(apart) }) == :unknown(:wall)
}

test "two sherds that overlap in height make a complete profile" {
  overlapping: List<Span> = [Span { from: 0, to: 35 }, Span { from: 30, to: 110 }]
  expect capacity_of(Vessel { ..tankard(), extent: :parts(overlapping) }) is :milliliters(_)
}

expect [42.4, 785.4, 996.0, 2094.4, 9960.0].map(describe)
  == ["42 ml", "790 ml", "1.0 L", "2.1 L", "10 L"]

expect [99.4, 99.6, 104.9, 994.9, 9949.0].map(describe)
  == ["99 ml", "100 ml", "100 ml", "990 ml", "9.9 L"]
