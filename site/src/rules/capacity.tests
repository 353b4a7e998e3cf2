import ./pots { angle, reading, tankard }
import ./vessel { Base, Span }

fn capacity_of(vessel: Vessel) -> Capacity { estimate(vessel, Section(vessel)) }

test "a cylinder holds what's inside its wall and above its floor" {
  // This is pi x 5 x 5 x 10 cubic centimeters.
  expect capacity_of(tankard()) is :milliliters(amount) and amount.is_near(785.398, 0.001)
}

test "a hemisphere that's measured at four points is right to a hundredth" {
  readings = [reading(105, 105, 5), reading(75.6, 100.8, 5), reading(21, 63, 5), reading(0, 0, 5)]

  // This is two thirds of pi x 10 x 10 x 10 cubic centimeters.
  expect capacity_of(Vessel { ..tankard(), readings }) is :milliliters(amount)
    and amount.is_near(2094.4, 20.9)
}

test "a flange adds nothing" {
  var vessel = tankard()
  vessel.readings.insert(1, angle(80, 90, none))
  expect capacity_of(vessel) == capacity_of(tankard())
}

test "there's no estimate unless the profile is complete" {
  expect capacity_of(Vessel { ..tankard(), rim: :missing }) == :unknown(:rim)
  expect capacity_of(Vessel { ..tankard(), base: Base { kind: :missing } }) == :unknown(:base)
  apart: List<Span> = [Span { from: 0, to: 30 }, Span { from: 30.1, to: 110 }]
  expect capacity_of(Vessel { ..tankard(), extent: :parts(apart) }) == :unknown(:wall)
}

test "two sherds that overlap in height make a complete profile" {
  overlapping: List<Span> = [Span { from: 0, to: 35 }, Span { from: 30, to: 110 }]
  expect capacity_of(Vessel { ..tankard(), extent: :parts(overlapping) }) is :milliliters(_)
}

expect [42.4, 785.4, 996.0, 2094.4, 9960.0].map(describe)
  == ["42 ml", "790 ml", "1.0 L", "2.1 L", "10 L"]
