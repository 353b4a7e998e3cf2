fn line_of(places: [(Int, Int)]) -> List<Vertex> {
  places.map(((x, y)) => Vertex { point: Point { x, y }, source: :base })
}

test "a line is split each time that it crosses a level, but not where it has a vertex" {
  expect split_at(line_of([(0, 10), (20, 0), (20, 8)]), [5, 10])
    == line_of([(0, 10), (10, 5), (20, 0), (20, 5), (20, 8)])
}

test "only a point that comes twice in a row is a repeat" {
  expect without_repeats(line_of([(0, 1), (0, 1), (2, 2), (0, 1)]))
    == line_of([(0, 1), (2, 2), (0, 1)])
}
