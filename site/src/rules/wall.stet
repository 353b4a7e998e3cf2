// Proposes the two faces of a vessel's wall. It's section.stet that accepts or rejects them.
import ./curve { Knot }
import ./foot
import ./geometry { Point }
import ./lining
import ./lip { Lip }
import ./outline { Vertex, passes_through }
import ./vessel { Vessel, micrometers }

// Both faces run from the top down.
pub data Faces { outside: List<Vertex>, inside: List<Vertex> }

fn vertex_of(vessel: Vessel, index: Int) -> Vertex {
  Vertex { point: vessel.readings[index].point(), source: :reading(index) }
}

// The top reading and one other must have a thickness.
pub fn faces(vessel: Vessel) -> Faces {
  claim every reading in vessel.readings { passes_through(result.outside, reading.point()) }

  below = vessel.readings[1..].first_where(reading => reading.wall is not none)
    else panic("two readings have a thickness")
  rim = lip.shape(vessel.rim, vessel.readings[0], below)
  Faces { outside: outside(vessel, rim), inside: inside(vessel, rim) }
}

fn knot_of(vessel: Vessel, index: Int) -> Knot {
  Knot { vertex: vertex_of(vessel, index), is_corner: vessel.readings[index].is_angle }
}

fn on_lip(point: Point) -> Vertex { Vertex { point, source: :reading(0) } }

fn outside(vessel: Vessel, rim: Lip?) -> List<Vertex> {
  claim every index in 0..vessel.readings.size { result.has(vertex_of(vessel, index)) }

  knots = List.filled_by(vessel.readings.size, index => knot_of(vessel, index))
  var top: List<Vertex> = [knots[0].vertex]
  if rim is some(shape) {
    // The lip gives way to the next reading, if that was taken on the lip itself.
    top.append(shape.outside.filter(point => point.y > knots[1].vertex.point.y).map(on_lip))
  }

  body = curve.through([Knot { vertex: top[top.size - 1], is_corner: true }] + knots[1..])
  top + body + foot.underside(vessel.base, knots[knots.size - 1].vertex.point)
}

// The inside follows the readings that have a thickness, and runs past the others.
fn inside(vessel: Vessel, rim: Lip?) -> List<Vertex> {
  var body = List<Knot>(), thicknesses = List<F64>()
  for index, reading in vessel.readings {
    thickness = reading.wall else continue
    body.push(knot_of(vessel, index))
    thicknesses.push(F64(micrometers(thickness)))
  }

  var line = List<Vertex>()
  if rim is some(shape) {
    body[0].vertex.point = shape.wall_top
    line = shape.inside.map(on_lip)
  }

  line.append(lining.inside_of(body, thicknesses, line.last()?.point))
  lowest = vessel.readings[vessel.readings.size - 1]
  foot.floored(line, foot.floor_center(vessel.base, lowest) else return line)
}
