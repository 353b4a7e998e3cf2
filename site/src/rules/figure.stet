// The conventional drawing of a vessel: its cut wall on the left, and its outside on the right.
import ./elevation
import ./geometry { Point, micrometers_per_mm }
import ./outline { Segment, Vertex, passes_through, segments, split_at }
import ./section { Section }
import ./vector { Vector }
import ./vessel { Extent, Vessel }

// They're used in this order, and the dashed ones have to come last.
pub table Pen  | is_dashed: Bool {
  cut          | false
  contour      | false
  detail       | false
  guess        | true
  // This shows that the wall went on beyond a break.
  continuation | true
}

const continuation_length = 10 * micrometers_per_mm

pub data Stroke { from: Vertex, to: Vertex, pen: Pen }

pub data Figure {
  strokes: List<Stroke>,
  // The shapes that are filled with black.
  clay: List<List<Point>>,
}

pub spec fn touches(strokes: [Stroke], point: Point) -> Bool {
  strokes.any(stroke => stroke.from.point == point or stroke.to.point == point)
}

// One level stroke joins `end` to `other_x`, and it's solid exactly if its height survives.
pub spec fn has_level_line(figure: Figure, extent: Extent, end: Point, other_x: Int) -> Bool {
  figure.strokes.any(stroke => {
    (from, to) = (stroke.from.point, stroke.to.point)
    from.y == to.y
      and ((from == end and to.x == other_x) or (to == end and from.x == other_x))
      and stroke.pen.is_dashed != extent.covers(end.y, end.y)
  })
}

// Each solid line, and each black shape, lies within the heights of one part that survives.
pub spec fn is_honest(figure: Figure, extent: Extent) -> Bool {
  (every stroke in figure.strokes {
    stroke.pen.is_dashed or extent.covers(stroke.from.point.y, stroke.to.point.y)
  })
    and (every shape in figure.clay {
      every first in shape {
        every second in shape { extent.covers(first.y, second.y) }
      }
    })
}

pub fn draw(vessel: Vessel, section: Section) -> Figure {
  claim is_honest(result, vessel.extent)
  claim every vertex in section.inside { touches(result.strokes, vertex.point.mirrored()) }
  claim every vertex in section.outside { touches(result.strokes, vertex.point.mirrored()) }

  extent = vessel.extent
  edge = cut_edge(vessel, section)
  cut = inked(segments(edge), :cut, extent)
  side = elevation.without_underside(vessel, section.outside)
  rest = inked(elevation.silhouette(side) + elevation.base_line(vessel), :contour, extent)
    + inked(
      elevation.rim_line(vessel) + elevation.bands(vessel, side) + center_line(section, extent),
      :detail,
      extent,
    )
    + breaks(vessel, section)
  Figure { strokes: cut + rest, clay: clay_within(edge, extent) }
}

// What survives is drawn with the pen, and all else as a guess.
fn inked(lines: [Segment], pen: Pen, extent: Extent) -> List<Stroke> {
  claim every line in lines {
    touches(result, line.from.point) and touches(result, line.to.point)
  }

  lines.map(line => {
    survives = extent.covers(line.from.point.y, line.to.point.y)
    Stroke { from: line.from, to: line.to, pen: if survives { pen } else { :guess } }
  })
}

// This goes up the inside and down the outside. It's open at the axis, but closed across a break.
fn cut_edge(vessel: Vessel, section: Section) -> List<Vertex> {
  claim every vertex in section.inside { result.has(vertex.mirrored()) }
  claim every vertex in section.outside { result.has(vertex.mirrored()) }
  claim result.size >= 2

  var edge = section.inside.reversed() + section.outside
  if vessel.base.kind == :missing { edge.push(edge[0]) }
  split_at(edge, vessel.extent.edges()).map(vertex => vertex.mirrored())
}

fn center_line(section: Section, extent: Extent) -> List<Segment> {
  top = section.outside[0]
  bottom = section.outside.min_by(vertex => vertex.point.y) else top
  ends = [top, bottom].map(end => Vertex { ..end, point: Point { x: 0, y: end.point.y } })
  segments(split_at(ends, extent.edges()))
}

// The ring gets a vertex wherever it leaves a span, so dropping those beyond it trims the shape.
fn clay_within(edge: [Vertex], extent: Extent) -> List<List<Point>> {
  ring = split_at(edge + edge[..1], extent.edges()).map(vertex => vertex.point)
  match extent {
    :whole => [ring]
    :parts(spans) => spans.map(span => ring.filter(point => span.has(point.y)))
  }
}

fn breaks(vessel: Vessel, section: Section) -> List<Stroke> {
  claim every stroke in result { stroke.pen == :continuation }

  (outside, inside, last) = (section.outside, section.inside, vessel.readings.size - 1)

  // If the outside climbs to the break from under a flange, only the inside shows the wall's
  // course.
  ends_climbing = vessel.readings[last - 1].height < vessel.readings[last].height
  outer = carried_on(vessel, outside, if ends_climbing { inside } else { outside })
  left = (outer + carried_on(vessel, inside, inside)).map(line => line.mirrored())
  right = outer.filter_map(line => elevation.past_flange(vessel, line))
  (left + right).map(line => Stroke { from: line.from, to: line.to, pen: :continuation })
}

// A short line beyond each end of a face that's broken off. The lower one runs as `course` ends.
fn carried_on(vessel: Vessel, face: [Vertex], course: [Vertex]) -> List<Segment> {
  var lines = List<Segment>()
  if vessel.rim == :missing { lines.push(beyond(face[0], face[1], face[0])) }
  if vessel.base.kind == :missing {
    lines.push(beyond(face[face.size - 1], course[course.size - 2], course[course.size - 1]))
  }

  lines
}

fn beyond(end: Vertex, behind: Vertex, ahead: Vertex) -> Segment {
  tip = Vector.between(behind.point, ahead.point)
    .with_length(F64(continuation_length))
    .from(end.point)
  Segment { from: end, to: Vertex { ..end, point: Point { x: max(tip.x, 0), y: tip.y } } }
}

pub fn Figure.points(self) -> List<Point> {
  @strokes.map(stroke => stroke.from.point) + @strokes.map(stroke => stroke.to.point)
}
