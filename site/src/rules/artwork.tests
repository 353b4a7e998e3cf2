import ./outline { Vertex }
import ./pots { mm }

const half_size = Projection { x: 100.0, y: 50.0, reduction: 2.0 }

fn stroke(from: Point, to: Point, pen: Pen) -> Stroke {
  Stroke {
    from: Vertex { point: from, source: :base },
    to: Vertex { point: to, source: :base },
    pen,
  }
}

expect half_size.on_paper(mm(-20, 30)) == (90.0, 35.0)
expect half_size.on_vessel(90.0, 35.0) == mm(-20, 30)

test "guesses that follow on become one dashed line, apart from the solid ones" {
  strokes: List<Stroke> = [
    stroke(mm(0, 0), mm(2, 0), :guess),
    stroke(mm(2, 0), mm(4, 0), :guess),
    stroke(mm(4, 0), mm(6, 0), :contour),
    stroke(mm(6, 0), mm(8, 0), :guess),
  ]
  expect shapes(Figure { strokes, clay: [] }, half_size).map(shape => (shape.is_dashed, shape.path))
    == [
      (false, "M102.00 50.00L103.00 50.00"),
      (true, "M100.00 50.00L101.00 50.00L102.00 50.00M103.00 50.00L104.00 50.00"),
    ]
}
