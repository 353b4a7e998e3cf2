import ./builders { reading }
import ./pots { broken_mortarium }

test "a reading goes last, unless it's higher than all the others" {
  var vessel = Vessel { id: 1 }
  typed = [reading(0, 30, 5), reading(90, 50, 5), reading(40, 60, 5), reading(90, 55, none)]
  for next in typed { vessel.add_reading(next) }
  expect vessel.readings == [typed[1], typed[0], typed[2], typed[3]]
}

test "sorting puts the highest first, and keeps ties in their order" {
  typed = [
    reading(40, 60, 5), reading(0, 30, 5), reading(40, 70, none), reading(90, 50, 5),
    reading(40, 55, 5),
  ]
  var vessel = Vessel { id: 1, readings: typed }
  vessel.sort_by_height()
  expect vessel.readings == [typed[3], typed[0], typed[2], typed[4], typed[1]]
}

test "an extent doesn't cover the gap between two sherds" {
  extent = Remains { sherds: :parts([Span { from: 0, to: 20 }, Span { from: 90, to: 60 }]) }
  expect extent.covers(0, 20_000) and extent.covers(70_000, 60_000)
  expect not extent.covers(20_000, 60_000)
  expect not extent.covers(0, 20_001)
}

expect broken_mortarium().upper_half() == Span { from: -22.5, to: 0 }

test "an extent covers a sherd right up to its edges, but not one that has no height" {
  extent = Remains { sherds: :parts([Span { from: -5, to: -20.5 }, Span { from: 7, to: 7 }]) }
  expect extent.covers(-20_500, -5000) and not extent.covers(7000, 7000)
  expect not extent.covers(-20_501, -20_501) and not extent.covers(7000, 7001)
  expect not Remains { sherds: :parts([]) }.covers(0, 0)
  expect Remains { sherds: :whole }.covers(-2_000_000, 2_000_000)
}
