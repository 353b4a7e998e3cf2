// The right half, against a plain model of what's seen from the side: at each height, that's
// whatever is furthest from the axis.
import ./builders { surviving }
import ./calipers { Across, levels_of, lines_across, outermost }
import ./figure { Stroke }
import ./generators { crowded_bowl, grooved_pot, ledged_pot }
import ./pots { sample }
import ./section { Section }
import ./vessel { Mm, Span }

// In micrometers, since a vertex that's added at a level is rounded.
const tolerance = 3.0

const hair = 0.000001

// How far the pot reaches just above a level and just below it, with the lesser first.
fn step_at(outside: [Vertex], level: Int) -> (F64, F64) {
  (above, below) = (outermost(outside, F64(level) + hair), outermost(outside, F64(level) - hair))
  (min(above, below), max(above, below))
}

fn is_seen(outside: [Vertex], point: Point) -> Bool {
  F64(point.x) >= step_at(outside, point.y).0 - tolerance
}

// Whether level strokes cover all the way from `left` to `right`.
fn is_joined(strokes: [Stroke], level: Int, left: F64, right: F64) -> Bool {
  spans = strokes.filter_map(stroke => {
    (from, to) = (stroke.from.point, stroke.to.point)
    if from.y == level and to.y == level { (min(from.x, to.x), max(from.x, to.x)) } else { none }
  })

  var reached = left
  for (start, end) in spans.sorted() {
    if F64(start) <= reached + tolerance { reached = max(reached, F64(end)) }
  }

  reached >= right - tolerance
}

fn crosses(stroke: Stroke, x: F64, height: F64) -> Bool {
  outermost([stroke.from, stroke.to], height).is_near(x, tolerance)
}

// The strokes that reach the right of the center line, but for those beyond a break.
fn side_view(pot: Vessel, section: Section) -> List<Stroke> {
  figure.draw(pot, section).strokes.filter(stroke => {
    max(stroke.from.point.x, stroke.to.point.x) > 0 and stroke.pen != :continuation
  })
}

fn flanged_pot(seed: Int) -> Vessel {
  if seed % 4 == 0 { crowded_bowl(u64(seed)) } else { ledged_pot(u64(seed)) }
}

const pot_count = 400

test "the outline has no hole, from the axis at the rim to the axis at the base" {
  pot = flanged_pot(each(0..pot_count))
  section = Section(pot)
  (outside, drawn) = (section.outside, side_view(pot, section))
  levels = outside.map(vertex => vertex.point.y).sorted()
  (bottom, top) = (levels[0], levels[levels.size - 1])
  for level in levels {
    for height in [F64(level) - 0.5, F64(level) + 0.5] {
      if F64(bottom) < height < F64(top) {
        edge = outermost(outside, height)
        expect drawn.any(stroke => crosses(stroke, edge, height))
      }
    }

    is_broken_off =
      (level == top and pot.rim == :missing) or (level == bottom and pot.base.kind == :missing)
    (inner, outer) = step_at(outside, level)
    expect is_broken_off or is_joined(drawn, level, inner, outer)
  }
}

test "each level stretch and ticked angle that can be seen has its line" {
  pot = flanged_pot(each(0..pot_count))
  section = Section(pot)
  (outside, drawn) = (section.outside, side_view(pot, section))
  for stretch in segments(outside) {
    (from, to) = (stretch.from.point, stretch.to.point)
    if from.y == to.y and is_seen(outside, from) and is_seen(outside, to) {
      expect is_joined(drawn, from.y, F64(min(from.x, to.x)), F64(max(from.x, to.x)))
    }
  }

  for reading in pot.readings[1..pot.readings.size - 1] {
    if reading.is_angle and is_seen(outside, reading.point()) {
      expect is_joined(drawn, reading.point().y, 0.0, F64(reading.point().x))
    }
  }
}

test "nothing that's hidden is drawn, and a line is dashed just where it's guessed" {
  pot = flanged_pot(each(0..pot_count))
  section = Section(pot)
  for stroke in side_view(pot, section) {
    (from, to) = (stroke.from.point, stroke.to.point)
    expect [from, to].all(end => end.x <= 0 or is_seen(section.outside, end))
    if from.y != to.y {
      height = F64((from.y + to.y - 1).floor_div(2)) + 0.5
      expect crosses(stroke, outermost(section.outside, height), height)
    }

    expect stroke.pen.is_dashed != pot.remains().covers(from.y, to.y)
  }
}

test "only the rim line crosses the center line" {
  pot = flanged_pot(each(0..pot_count))
  across =
    side_view(pot, Section(pot)).filter(stroke => min(stroke.from.point.x, stroke.to.point.x) < 0)
  expect across.size == if pot.rim == :missing { 0 } else { 1 }
  expect across.all(stroke => stroke.to.point == pot.readings[0].point())
}

test "a sherd's edge makes no line across a smooth wall" {
  bowl = Vessel { ..sample(8), extent: :parts([Span { from: each(27.4, 27.5), to: 96 }]) }
  expect levels_of(bowl) == [96, 90, 88, 70, 68, 64, 62, 44]
  expect levels_of(bowl, is_dashed: true) == [0]
  jar = Vessel {
    ..sample(1),
    extent: :parts([Span { from: 116.4, to: 190 }, Span { from: 0, to: 38 }]),
  }

  expect levels_of(jar) == [190, 160, 137, 135, 131, 129, 0]
    and levels_of(jar, is_dashed: true) == []
}

fn ends_of_lines(pot: Vessel) -> List<Point> { lines_across(pot).map(line => line.end) }

// A sherd's edge is most likely to be taken for an angle where it all but meets a vertex.
test "whatever survives, the lines across the pot are those of the whole one" {
  seed = each(0..120)
  pot = Vessel {
    ..(if seed < 12 { sample(seed + 1) } else { grooved_pot(u64(seed)) }),
    extent: :whole,
  }

  outside = (Section(pot) catch _ { return }).outside
  (top, whole) = (pot.readings[0].height, ends_of_lines(pot))
  for vertex in outside {
    tenths = (vertex.point.y + 50).floor_div(100)
    if 0 < (100 * tenths - vertex.point.y).abs() <= 3 {
      expect ends_of_lines(surviving(pot, Mm.units(tenths), top)) == whole
    }
  }
}

test "each groove has a line at each edge that's in sight, and adds no other" {
  var edges_seen = 0
  for seed in u64(0)..1000 {
    pot = grooved_pot(seed)
    outside = (Section(Vessel { ..pot, extent: :whole }) catch _ { continue }).outside
    lines = lines_across(pot)
    var allowed = ends_of_lines(Vessel { ..pot, grooves: [] }).map(end => end.y)
    for index, groove in pot.grooves {
      first = outside.find_where(vertex => vertex.source == :groove(index)) else panic("it's cut")
      last = outside.find_last_where(vertex => vertex.source == :groove(index)) else first
      allowed.extend([groove.upper_edge(), groove.lower_edge()])
      for end in [outside[first - 1].point, outside[last + 1].point].filter(
        edge => is_seen(outside, edge)
      ) {
        expect lines.has(Across { end, is_dashed: not pot.remains().covers(end.y, end.y) })
        edges_seen += 1
      }
    }

    expect lines.all(line => allowed.has(line.end.y))
  }

  expect edges_seen > 2400
}
