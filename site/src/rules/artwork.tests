import ./assemblage { Scale }
import ./builders { fine_reading, mm, sherd }
import ./calipers { figure_of }
import ./generators { crowded_bowl, ledged_pot }
import ./outline { Vertex }
import ./pots { tankard }
import ./printing { Dab, Spacing, dabs_along }
import ./vessel { Mm, Span, Vessel }

const half_size = Projection { x: 100.0, y: 50.0, reduction: 2.0 }

fn stroke(from: Point, to: Point, pen: Pen) -> Stroke {
  Stroke {
    from: Vertex { point: from, source: :base },
    to: Vertex { point: to, source: :base },
    pen,
  }
}

expect half_size.on_paper(mm(-20, 30)) == (90.0, 35.0)
expect half_size.on_vessel(90.0, 35.0) == mm(-20, 30)

test "guesses that follow on become one dashed line, apart from the solid ones" {
  strokes: List<Stroke> = [
    stroke(mm(20, 0), mm(22, 0), :guess),
    stroke(mm(22, 0), mm(24, 0), :guess),
    stroke(mm(24, 0), mm(26, 0), :contour),
    stroke(mm(26, 0), mm(28, 0), :guess),
  ]
  expect shapes(Figure { strokes, clay: [] }, half_size).map(shape => (shape.is_dashed, shape.path))
    == [
      (false, "M112.00 50.00L113.00 50.00"),
      (true, "M110.00 50.00L111.00 50.00L112.00 50.00M113.00 50.00L114.00 50.00"),
    ]
}

test "a guessed contour that retraces a line across the pot is inked once" {
  strokes: List<Stroke> = [stroke(mm(20, 0), mm(0, 0), :guess), stroke(mm(0, 0), mm(20, 0), :guess)]
  expect shapes(Figure { strokes, clay: [] }, half_size).map(shape => shape.path)
    == ["M100.00 50.00L110.00 50.00"]
}

const step = 0.05

// A place on a guessed line.
data Spot { at: Vector, direction: Vector }

fn Projection.place_of(self, vertex: Vertex) -> Vector {
  (x, y) = @on_paper(vertex.point)
  Vector { x, y }
}

// Each guessed line, as the eye would follow it, in places that are a step apart on the paper.
fn guessed_lines(drawn: Figure, projection: Projection) -> List<List<Spot>> {
  var lines = List<List<Spot>>(), end: Vector? = none, ahead = step / 2.0
  for guess in drawn.strokes.filter(one => one.pen == :guess) {
    (from, to) = (projection.place_of(guess.from), projection.place_of(guess.to))
    if not (end is some(last) and from.minus(last).length() < 0.3) { lines.push([]) }
    (direction, length) = (to.minus(from).with_length(1.0), to.minus(from).length())
    while ahead < length {
      lines[lines.size - 1].push(Spot { at: from.plus(direction.times(ahead)), direction })
      ahead += step
    }

    (end, ahead) = (to, ahead - length)
  }

  lines
}

fn dabs_of(drawn: [Shape]) -> List<Dab> {
  drawn.flat_map(shape => dabs_along(shape.path, shape.dashes(), shape.line_width))
}

// Ink crosses a line if it's more than 25 degrees off it.
fn spacing_along(line: [Spot], dabs: [Dab], counts_crossings: Bool = true) -> Spacing {
  var spacing = Spacing {}
  for spots in line.chunks(40) {
    near = dabs.filter(dab => dab.distance_to(spots[0].at) < 4.0)
    for spot in spots {
      spacing.add(
        5,
        near.any(
          dab => dab.covers(spot.at)
            and (counts_crossings or dab.direction.dot(spot.direction).abs() > 0.9)
        ),
      )
    }
  }

  spacing
}

// The places where a line ends or turns a corner.
fn joints_of(line: [Spot]) -> List<Vector> {
  var joints = List<Vector>()
  for index, spot in line {
    is_end = index < 3 or index == line.size - 1
    if is_end or line[index - 3].direction.dot(spot.direction) < 0.9 { joints.push(spot.at) }
  }

  joints
}

fn stretches_between(joints: [Vector], line: [Spot]) -> List<List<Spot>> {
  var stretches: List<List<Spot>> = [[]]
  for spot in line {
    if joints.any(joint => joint.minus(spot.at).length() < 0.5) {
      stretches.push([])
    } else {
      stretches[stretches.size - 1].push(spot)
    }
  }

  stretches
}

// How many lines of the figure have this place within their width, whatever their dashes.
fn lines_over(place: Vector, drawn: Figure, projection: Projection) -> Int {
  var count = 0, was_over = false
  for line in drawn.strokes {
    from = projection.place_of(line.from)
    along = projection.place_of(line.to).minus(from)
    whole = Dab {
      from,
      direction: along.with_length(1.0),
      length: along.length(),
      width: 0.22,
      arriving: none,
    }

    is_over = whole.distance_to(place) <= whole.width / 2.0
    if is_over and not was_over { count += 1 }
    was_over = is_over
  }

  count
}

// The places where another line crosses this one, runs into it or parts from it. Two lines that
// stay together have none, so they still have to keep in step.
fn meetings_on(line: [Spot], drawn: Figure, projection: Projection) -> List<Vector> {
  counts = line.map(spot => lines_over(spot.at, drawn, projection))
  var meetings = List<Vector>()
  for index in 1..line.size {
    if counts[index - 1] != counts[index] { meetings.push(line[index].at) }
  }

  meetings
}

// A line may go out along a thin flange and back under the same dash, which the eye sees just once.
fn without_retracing(line: [Spot]) -> List<Spot> {
  var kept = List<Spot>()
  for spot in line {
    is_retraced = kept.any(earlier => {
      earlier.direction.dot(spot.direction) < -0.9 and earlier.at.minus(spot.at).length() < 0.22
    })

    if not is_retraced { kept.push(spot) }
  }

  kept
}

// These are 1 mm and 0.8 mm, to within a step and the corner of a dash that lies aslant beside one.
fn keeps_the_spacing(stretch: [Spot], dabs: [Dab]) -> Bool {
  Spacing { dashes, gaps, .. } = spacing_along(stretch, dabs)
  dashes.all(dash => dash <= 110)
    and (gaps.size < 3 or gaps[1..gaps.size - 1].all(gap => gap >= 75))
}

// Another line may fill a gap at a joint, but never two gaps in a row.
fn never_looks_solid(line: [Spot], dabs: [Dab]) -> Bool {
  spacing_along(line, dabs, counts_crossings: false).dashes.all(dash => dash <= 280)
}

// The spacing may be broken where lines meet. That's taken to be only at their ends and corners,
// unless they `may_meet_midway`.
fn expect_dashes(pot: Vessel, scale: Scale, may_meet_midway: Bool = false) {
  projection = Projection { ..half_size, reduction: F64(scale.reduction) }
  bowl = Vessel { ..pot, extent: :parts([]) }
  drawn = figure_of(bowl)
  (lines, dabs) = (guessed_lines(drawn, projection), dabs_of(shapes(drawn, projection)))
  breaks = drawn.strokes.filter(stroke => stroke.pen == :continuation)
  joints =
    lines.flat_map(line => joints_of(line)) + breaks.map(line => projection.place_of(line.from))
  for line in lines {
    for stretch in stretches_between(joints, line) {
      if keeps_the_spacing(stretch, dabs) { continue }
      expect may_meet_midway
      for part in stretches_between(meetings_on(stretch, drawn, projection), stretch) {
        expect keeps_the_spacing(part, dabs)
      }
    }

    expect never_looks_solid(line, dabs)
      or (may_meet_midway and never_looks_solid(without_retracing(line), dabs))

    // No line is lost.
    for spots in line.chunks(10) { expect dabs.any(dab => dab.distance_to(spots[0].at) < 0.9) }
  }
}

test "at any scale, each guessed line shows its dashes and its gaps, whatever runs beside it" {
  set_time_limit(2m)
  expect_dashes(crowded_bowl(u64(each(0..25))), each(Scale.all))
}

test "a guessed ledge shows a gap where it curves into a line across the pot" {
  set_time_limit(2m)
  expect_dashes(ledged_pot(u64(each(0..12))), each(Scale.all))
}

test "where a contour curves into a level line, or two lines cross, only the gap there is short" {
  (pot, scale) = each(
    (ledged_pot(62), Scale.tenth),
    (ledged_pot(174), Scale.tenth),
    (ledged_pot(214), Scale.eighth),
    (ledged_pot(217), Scale.tenth),
    (ledged_pot(297), Scale.full),
    (crowded_bowl(758), Scale.full),
  )
  expect_dashes(pot, scale, may_meet_midway: true)
}

test "a flange that's thinner than the line is one dash, and doesn't look solid" {
  expect_dashes(crowded_bowl(each(84, 357, 667)), :twentieth, may_meet_midway: true)
}

// The next four tests make 4,800 drawings. They're apart so that they can run side by side.
const large_scales: List<Scale> = Scale.all[..2]
const small_scales: List<Scale> = Scale.all[2..]

test "many crowded bowls keep their dashes at 1:1 and 1:2, except where lines meet" {
  set_time_limit(10m)
  expect_dashes(crowded_bowl(u64(each(0..240))), each(large_scales), may_meet_midway: true)
}

test "many crowded bowls keep their dashes at smaller scales, except where lines meet" {
  set_time_limit(10m)
  expect_dashes(crowded_bowl(u64(each(0..240))), each(small_scales), may_meet_midway: true)
}

test "many ledged pots keep their dashes at 1:1 and 1:2, except where lines meet" {
  set_time_limit(10m)
  expect_dashes(ledged_pot(u64(each(0..240))), each(large_scales), may_meet_midway: true)
}

test "many ledged pots keep their dashes at smaller scales, except where lines meet" {
  set_time_limit(10m)
  expect_dashes(ledged_pot(u64(each(0..240))), each(small_scales), may_meet_midway: true)
}

// Of 100,000 drawings, just these miss the limits above, each at a place where lines meet.
test "where dashes do run together, the ink stays within 2.8 mm of where it began" {
  (pot, reduction) = each(
    (crowded_bowl(1420), 20.0),  // A row of grooves lengthens the dash beside it to 1.2 mm.
    (crowded_bowl(3787), 20.0),  // In these three, dashes meet at each corner of a flange.
    (crowded_bowl(4617), 20.0),
    (ledged_pot(3360), 20.0),
    (ledged_pot(4411), 20.0),   // The tip of a flange is in a gap both above and below.
    (crowded_bowl(3985), 4.0),  // A dash has a crack where one line takes over from another.
  )
  (bowl, projection) = (Vessel { ..pot, extent: :parts([]) }, Projection { ..half_size, reduction })
  drawn = figure_of(bowl)
  dabs = dabs_of(shapes(drawn, projection))
  for line in guessed_lines(drawn, projection) {
    var start: Vector? = none
    for spot in line {
      is_inked =
        dabs.any(dab => dab.covers(spot.at) and dab.direction.dot(spot.direction).abs() > 0.9)
      start = if is_inked { start else spot.at } else { none }
      expect spot.at.minus(start else spot.at).length() <= 2.8
      expect dabs.any(dab => dab.distance_to(spot.at) < 1.2)
    }
  }
}

test "a guess between two sherds shows a gap, even if it's shorter than a dash" {
  missing = Mm.units(each(4..80))
  pot = Vessel {
    ..tankard(),
    extent: :parts([Span { from: 0, to: 40 }, Span { from: 40 + missing, to: 110 }]),
  }

  drawn = figure_of(pot)
  (lines, dabs) = (guessed_lines(drawn, half_size), dabs_of(shapes(drawn, half_size)))
  expect lines.size == 4
  for line in lines {
    spacing = spacing_along(line, dabs)
    expect spacing.dashes.size > 0 and (spacing.gaps.max() else 0) >= min(75, 5 * (line.size / 2))
  }
}

test "a long row of sharp, guessed ribs is dashed without stopping the page" {
  set_time_limit(1m)
  (spacing, depth) = each((30, 300), (20, 120), (15, 100))
  readings = List.filled_by(201, index => {
    wall: Int? = if index % 10 == 0 { 50 } else { none }
    fine_reading(-spacing * index, 1500 + depth * (index % 2), wall, true)
  })

  pot = Vessel { ..sherd(readings), extent: :parts([]) }
  projection = Projection { ..half_size, reduction: each(4.0, 10.0, 20.0) }
  expect dabs_of(shapes(figure_of(pot), projection)).size > 200
}
