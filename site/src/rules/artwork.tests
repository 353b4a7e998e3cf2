import ./assemblage { Scale }
import ./outline { Vertex }
import ./pots { crowded_bowl, fine_reading, ledged_pot, mm, sherd, tankard }
import ./printing { Mark, Pattern, marks_along }
import ./section { Section }
import ./vessel { Mm, Span, Vessel }

const half_size = Projection { x: 100.0, y: 50.0, reduction: 2.0 }

fn stroke(from: Point, to: Point, pen: Pen) -> Stroke {
  Stroke {
    from: Vertex { point: from, source: :base },
    to: Vertex { point: to, source: :base },
    pen,
  }
}

expect half_size.on_paper(mm(-20, 30)) == (90.0, 35.0)
expect half_size.on_vessel(90.0, 35.0) == mm(-20, 30)

test "guesses that follow on become one dashed line, apart from the solid ones" {
  strokes: List<Stroke> = [
    stroke(mm(20, 0), mm(22, 0), :guess),
    stroke(mm(22, 0), mm(24, 0), :guess),
    stroke(mm(24, 0), mm(26, 0), :contour),
    stroke(mm(26, 0), mm(28, 0), :guess),
  ]
  expect shapes(Figure { strokes, clay: [] }, half_size).map(shape => (shape.is_dashed, shape.path))
    == [
      (false, "M112.00 50.00L113.00 50.00"),
      (true, "M110.00 50.00L111.00 50.00L112.00 50.00M113.00 50.00L114.00 50.00"),
    ]
}

test "a guessed contour that retraces a line across the pot is inked once" {
  strokes: List<Stroke> = [stroke(mm(20, 0), mm(0, 0), :guess), stroke(mm(0, 0), mm(20, 0), :guess)]
  expect shapes(Figure { strokes, clay: [] }, half_size).map(shape => shape.path)
    == ["M100.00 50.00L110.00 50.00"]
}

const step = 0.05

// A place on a guessed line.
data Spot { at: Vector, direction: Vector }

fn Projection.place_of(self, vertex: Vertex) -> Vector {
  (x, y) = @on_paper(vertex.point)
  Vector { x, y }
}

// Each guessed line, as the eye would follow it, in places that are a step apart on the paper.
fn guessed_lines(drawn: Figure, projection: Projection) -> List<List<Spot>> {
  var lines = List<List<Spot>>(), end: Vector? = none, ahead = step / 2.0
  for guess in drawn.strokes.filter(one => one.pen == :guess) {
    (from, to) = (projection.place_of(guess.from), projection.place_of(guess.to))
    if not (end is some(last) and from.minus(last).length() < 0.3) { lines.push([]) }
    (direction, length) = (to.minus(from).with_length(1.0), to.minus(from).length())
    while ahead < length {
      lines[lines.size - 1].push(Spot { at: from.plus(direction.times(ahead)), direction })
      ahead += step
    }

    (end, ahead) = (to, ahead - length)
  }

  lines
}

fn marks_of(drawn: [Shape]) -> List<Mark> {
  drawn.flat_map(shape => marks_along(shape.path, shape.dashes(), shape.line_width))
}

// Ink crosses a line if it's more than 25 degrees off it.
fn pattern_along(line: [Spot], marks: [Mark], counts_crossings: Bool = true) -> Pattern {
  var pattern = Pattern {}
  for spots in line.chunks(40) {
    near = marks.filter(mark => mark.distance_to(spots[0].at) < 4.0)
    for spot in spots {
      pattern.add(
        5,
        near.any(
          mark => mark.covers(spot.at)
            and (counts_crossings or mark.direction.dot(spot.direction).abs() > 0.9)
        ),
      )
    }
  }

  pattern
}

// The places where a line ends or turns a corner.
fn joints_of(line: [Spot]) -> List<Vector> {
  var joints = List<Vector>()
  for index, spot in line {
    is_end = index < 3 or index == line.size - 1
    if is_end or line[index - 3].direction.dot(spot.direction) < 0.9 { joints.push(spot.at) }
  }

  joints
}

fn stretches_between(joints: [Vector], line: [Spot]) -> List<List<Spot>> {
  var stretches: List<List<Spot>> = [[]]
  for spot in line {
    if joints.any(joint => joint.minus(spot.at).length() < 0.5) {
      stretches.push([])
    } else {
      stretches[stretches.size - 1].push(spot)
    }
  }

  stretches
}

fn expect_dashes(pot: Vessel, scale: Scale) {
  projection = Projection { ..half_size, reduction: F64(scale.reduction) }
  bowl = Vessel { ..pot, extent: :parts([]) }
  drawn = figure.draw(bowl, Section(bowl))
  (lines, marks) = (guessed_lines(drawn, projection), marks_of(shapes(drawn, projection)))
  joints = lines.flat_map(line => joints_of(line))
  for line in lines {
    // These are 1 mm and 0.8 mm, to within a step and the corner of a dash that lies aslant beside
    // one.
    for stretch in stretches_between(joints, line) {
      Pattern { dashes, gaps, .. } = pattern_along(stretch, marks)
      expect (dashes.max() else 0) <= 110
      for index in 1..gaps.size - 1 { expect gaps[index] >= 75 }
    }

    // Another line may fill a gap at a joint, but never two gaps in a row.
    expect (pattern_along(line, marks, counts_crossings: false).dashes.max() else 0) <= 280

    // No line is lost.
    for spots in line.chunks(10) {
      expect marks.any(mark => mark.distance_to(spots[0].at) < 0.9)
    }
  }
}

test "at any scale, each guessed line shows its dashes and its gaps, whatever runs beside it" {
  set_time_limit(2m)
  expect_dashes(crowded_bowl(u64(each(0..25))), each(Scale.all))
}

test "a guessed ledge shows a gap where it curves into a line across the pot" {
  set_time_limit(2m)
  expect_dashes(ledged_pot(u64(each(0..12))), each(Scale.all))
}

test "a guess between two sherds shows a gap, even if it's shorter than a dash" {
  missing = Mm.units(each(4..80))
  pot = Vessel {
    ..tankard(),
    extent: :parts([Span { from: 0, to: 40 }, Span { from: 40 + missing, to: 110 }]),
  }

  drawn = figure.draw(pot, Section(pot))
  (lines, marks) = (guessed_lines(drawn, half_size), marks_of(shapes(drawn, half_size)))
  expect lines.size == 4
  for line in lines {
    pattern = pattern_along(line, marks)
    expect pattern.dashes.size > 0 and (pattern.gaps.max() else 0) >= min(75, 5 * (line.size / 2))
  }
}

test "a long row of sharp, guessed ribs is dashed without stopping the page" {
  set_time_limit(1m)
  (spacing, depth) = each((30, 300), (20, 120), (15, 100))
  readings = List.filled_by(201, index => {
    wall: Int? = if index % 200 == 0 { 50 } else { none }
    fine_reading(-spacing * index, 1500 + depth * (index % 2), wall, true)
  })

  pot = Vessel { ..sherd(readings), extent: :parts([]) }
  projection = Projection { ..half_size, reduction: each(4.0, 10.0, 20.0) }
  expect marks_of(shapes(figure.draw(pot, Section(pot)), projection)).size > 200
}
