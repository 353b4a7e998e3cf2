const room = Area { width: 100, height: 100 }

fn places(sizes: [(Size, Size)]) -> List<(Int, Int, Int)> {
  pack(sizes.map(((width, height)) => Area { width, height }), room)
    .map(slot => (slot.plate, slot.left, slot.top))
}

expect places([]) == []

test "a row is evenly spaced, and the next begins below its tallest box" {
  expect places([(30, 20), (40, 50), (40, 10)]) == [(0, 10, 0), (0, 50, 0), (0, 30, 50)]
}

test "a plate is filled exactly before another is begun" {
  expect places([(50, 60), (50, 60), (100, 40), (2, 1)])
    == [(0, 0, 0), (0, 50, 0), (0, 0, 60), (1, 49, 0)]
}

test "no plate is left empty" (sizes: List<(u8, u8)>) {
  slots =
    pack(sizes.map(((width, height)) => Area { width, height }), Area { width: 255, height: 255 })
  for index, slot in slots {
    expect slot.plate <= (if index == 0 { 0 } else { slots[index - 1].plate + 1 })
  }
}
