fn knots_at(places: [(Int, Int, Bool)]) -> List<Knot> {
  List.filled_by(places.size, index => {
    (x, y, is_corner) = places[index]
    Knot { vertex: Vertex { point: Point { x, y }, source: :reading(index) }, is_corner }
  })
}

test "five points on a circle give that circle, to a hundredth of its radius" {
  line = through(knots_at([
    (60_000, 80_000, false),
    (80_000, 60_000, false),
    (100_000, 0, false),
    (60_000, -80_000, false),
    (0, -100_000, false),
  ]))
  for vertex in line {
    expect Vector.between(Point { x: 0, y: 0 }, vertex.point).length().is_near(100_000.0, 1000.0)
  }
}

test "the line between two corners is straight, and each half belongs to its own end" {
  line = through(knots_at([(0, 90_000, false), (50_000, 50_000, true), (10_000, 10_000, true)]))
  lower = line.filter(vertex => vertex.point.y <= 50_000)
  expect lower.size > 2 and lower.all(vertex => vertex.point.x == vertex.point.y)
  for vertex in lower {
    expect vertex.source == :reading(if vertex.point.y > 30_000 { 1 } else { 2 })
  }
}

test "the line never swings beyond the two points that it's between" (
  places: List<(u8, u8, Bool)>,
) {
  knots = knots_at(places.map(((x, y, is_corner)) => (Int(x) * 700, Int(y) * 700, is_corner)))
  for index in 1..knots.size {
    (from, to) = (knots[index - 1].point(), knots[index].point())
    for step in span(knots, index - 1) {
      expect min(from.x, to.x) <= step.vertex.point.x <= max(from.x, to.x)
      expect min(from.y, to.y) <= step.vertex.point.y <= max(from.y, to.y)
    }
  }
}
