// The short dashed lines that show a wall going on beyond a break, on both halves of a figure.
import ./elevation
import ./figure { Stroke }
import ./geometry { Point, micrometers_per_mm }
import ./outline { Segment, Vertex }
import ./section { Section }
import ./vector { Vector }
import ./vessel { Vessel }

const continuation_length = 10 * micrometers_per_mm

pub fn continuations(vessel: Vessel, section: Section) -> List<Stroke> {
  claim every stroke in result { stroke.pen == :continuation }
  claim if vessel.rim != :missing and vessel.base.kind != :missing { result.is_empty() }

  outer = carried_on(vessel, section, section.outside)
  left = (outer + carried_on(vessel, section, section.inside)).map(line => line.mirrored())
  right = outer.filter_map(line => elevation.past_flange(vessel, line))
  (left + right).map(line => Stroke { from: line.from, to: line.to, pen: :continuation })
}

// A short line beyond each end of a face that's broken off. It's square to the broken edge, since
// the face's own last step may be the side of a groove, a cordon or a flange.
fn carried_on(vessel: Vessel, section: Section, face: [Vertex]) -> List<Segment> {
  (outside, inside) = (section.outside, section.inside)
  var lines = List<Segment>()
  if vessel.rim == :missing { lines.push(beyond(face[0], inside[0], outside[0])) }
  if vessel.base.kind == :missing {
    lines.push(beyond(face[face.size - 1], outside[outside.size - 1], inside[inside.size - 1]))
  }

  lines
}

// The broken edge runs from one corner to the other with the clay on its right.
fn beyond(end: Vertex, corner: Vertex, other_corner: Vertex) -> Segment {
  edge = Vector.between(corner.point, other_corner.point)
  tip = Vector { x: -edge.y, y: edge.x }.with_length(F64(continuation_length)).from(end.point)
  Segment { from: end, to: Vertex { ..end, point: Point { x: max(tip.x, 0), y: tip.y } } }
}
