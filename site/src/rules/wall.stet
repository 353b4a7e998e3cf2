// Proposes the two faces of a vessel's wall. It's section.stet that accepts or rejects them.
import ./curve { Knot }
import ./outline { Vertex, passes_through }
import ./vector { Vector }
import ./vessel { Vessel, micrometers }

// Both faces run from the top down.
pub data Faces { outside: List<Vertex>, inside: List<Vertex> }

pub fn vertex_of(vessel: Vessel, index: Int) -> Vertex {
  Vertex { point: vessel.readings[index].point(), source: :reading(index) }
}

pub fn faces(vessel: Vessel) -> Faces {
  claim every reading in vessel.readings { passes_through(result.outside, reading.point()) }

  knots = List.filled_by(vessel.readings.size, index => knot_of(vessel, index))
  Faces { outside: curve.through(knots), inside: curve.through(inside_knots(vessel)) }
}

fn knot_of(vessel: Vessel, index: Int) -> Knot {
  Knot { vertex: vertex_of(vessel, index), is_corner: vessel.readings[index].is_angle }
}

// Each reading that has a thickness is moved that far inward, square to the wall. The others are
// moldings, which have no say in the wall's direction.
fn inside_knots(vessel: Vessel) -> List<Knot> {
  var body = List<Knot>(), thicknesses = List<F64>()
  for index, reading in vessel.readings {
    thickness = reading.wall else continue
    body.push(knot_of(vessel, index))
    thicknesses.push(F64(micrometers(thickness)))
  }

  List.filled_by(body.size, index => moved_inward(body, index, thicknesses[index]))
}

fn moved_inward(body: [Knot], index: Int, thickness: F64) -> Knot {
  var knot = body[index]
  along = curve.heading(body, index)
  knot.vertex.point = Vector { x: along.y, y: -along.x }.times(thickness).from(knot.vertex.point)
  knot
}
