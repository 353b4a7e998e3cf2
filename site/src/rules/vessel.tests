test "readings are kept from the top down, in whatever order they're added" {
  var vessel = Vessel { id: 1 }
  expect vessel.add_reading(Reading { height: 0, radius: 30, wall: 5 }) == 0
  expect vessel.add_reading(Reading { height: 90, radius: 50, wall: 5 }) == 0
  expect vessel.add_reading(Reading { height: 40, radius: 60, wall: 5 }) == 1
  expect vessel.add_reading(Reading { height: 40, radius: 55, wall: none }) == 2
  expect vessel.readings.map(reading => "{reading.radius}") == ["50.0", "60.0", "55.0", "30.0"]
}

test "an extent doesn't cover the gap between two sherds" {
  extent = Extent.parts([Span { from: 0, to: 20 }, Span { from: 90, to: 60 }])
  expect extent.covers(0, 20_000) and extent.covers(70_000, 60_000)
  expect not extent.covers(20_000, 60_000)
  expect not extent.covers(0, 20_001)
}
