fn at(x: Int, y: Int) -> Point { Point { x, y } }

test "segments meet when they cross, touch or lie along each other" {
  expect segments_meet(at(0, 0), at(10, 10), at(0, 10), at(10, 0))
  expect segments_meet(at(0, 0), at(10, 0), at(5, 0), at(5, 8))
  expect segments_meet(at(0, 0), at(10, 0), at(8, 0), at(20, 0))
}

test "segments don't meet when they're parallel, stop short or are only in line" {
  expect not segments_meet(at(0, 0), at(10, 10), at(1, 0), at(11, 10))
  expect not segments_meet(at(0, 0), at(10, 10), at(10, 0), at(6, 5))
  expect not segments_meet(at(0, 0), at(10, 0), at(11, 0), at(20, 0))
}
