import ./builders { angle, reading, sherd }
import ./calipers { rejection_of }
import ./pots { broken_mortarium, tankard }
import ./vessel { Groove, Rim }

test "a wall is rejected once its outside touches its inside, and not before" {
  expect rejection_of(sherd([reading(40, 50, 5), angle(20, 45.1, none), reading(0, 50, 5)])) is none
  expect rejection_of(sherd([reading(40, 50, 5), angle(20, 45, none), reading(0, 50, 5)]))
    == (:crossed, :reading(1))
  expect rejection_of(sherd([reading(40, 50, 5), angle(20, 43, none), reading(0, 50, 5)]))
    == (:crossed, :reading(1))
}

test "an outside that loops over itself is rejected" {
  looped = [angle(40, 50, 5), angle(10, 70, none), angle(30, 70, none), angle(0, 50, 5)]
  expect rejection_of(sherd(looped)) is some((:tangled, _))
}

test "a wall is rejected once its inside reaches the center line, and not before" {
  var flagon = Vessel {
    ..tankard(),
    readings: [reading(200, 25, 5), reading(170, 8, 7.9), reading(100, 80, 5), reading(0, 40, 5)],
  }

  expect rejection_of(flagon) is none
  flagon.readings[1].wall = 8
  expect rejection_of(flagon) == (:past_axis, :reading(1))
  expect rejection_of(Vessel { ..tankard(), readings: [reading(110, 5, 5), reading(0, 5, 5)] })
    is some((:past_axis, _))
}

test "a wall that would stand above the rim is rejected" {
  vessel = Vessel { ..sherd([reading(10, 100, 4), reading(6, 60, 12)]), rim: :rounded }
  expect rejection_of(vessel) is some((:above_rim, _))
}

test "a groove that's as deep as the wall is rejected" {
  expect rejection_of(Vessel { ..tankard(), grooves: [Groove { top: 80, depth: 4.9 }] }) is none
  expect rejection_of(Vessel { ..tankard(), grooves: [Groove { top: 80, depth: 5 }] })
    == (:crossed, :groove(0))
}

test "a thickness may be read on the lip, or just under it" {
  var vessel = Vessel { ..tankard(), rim: each(Rim.rounded, Rim.beaded) }
  vessel.readings[0] = reading(110, 51, 8)
  vessel.readings.insert(
    1,
    each(reading(108, 54.5, 7), reading(106, 55, 8), reading(105, 55, 7), reading(103, 54, 6)),
  )
  expect rejection_of(vessel) is none
}

test "a thickness may be read near an angle, but not so near that it would end in the clay" {
  var carinated =
    sherd([reading(100, 30, 8), reading(58, 72, 8), angle(50, 80, each(8, 11)), reading(0, 30, 8)])
  expect rejection_of(carinated) is none
  carinated.readings[1] = reading(52, 78, 8)
  expect rejection_of(carinated) is some((:tangled, _))
  carinated.readings[1].wall = none
  expect rejection_of(carinated) is none
}

test "a flange that hangs below the break is rejected if it curls through the inside" {
  var vessel = broken_mortarium()
  vessel.readings[4] = reading(-45, 110, none)
  vessel.readings.insert(5, reading(-12, 110, none))
  expect rejection_of(vessel) is some((:crossed, _))
}
