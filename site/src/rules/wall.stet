// Proposes the two faces of a vessel's wall. It's section.stet that accepts or rejects them.
import ./curve { Knot }
import ./foot
import ./geometry { Point }
import ./lining
import ./lip { Lip }
import ./outline { Vertex, passes_through }
import ./vessel { Vessel, micrometers }

// Both faces run from the top down.
pub data Faces { outside: List<Vertex>, inside: List<Vertex> }

fn vertex_of(vessel: Vessel, index: Int) -> Vertex {
  Vertex { point: vessel.readings[index].point(), source: :reading(index) }
}

// The top reading and one other must have a thickness.
pub fn faces(vessel: Vessel) -> Faces {
  claim every reading in vessel.readings { passes_through(result.outside, reading.point()) }

  gauged = gauged_readings(vessel)
  rim = lip.shape(vessel.rim, vessel.readings[0], vessel.readings[gauged[1]])
  Faces { outside: outside(vessel, rim), inside: inside(vessel, gauged, rim) }
}

// The positions of the readings that the inside follows, which are those that have a thickness. One
// that's on the lip itself is left out, if others can stand in, since the lip has its own width.
fn gauged_readings(vessel: Vessel) -> List<Int> {
  readings = vessel.readings
  last = readings.find_last_where(reading => reading.wall is not none)
  var gauged = List<Int>()
  for index, reading in readings {
    is_on_lip =
      index > 0 and index != last and lip.reaches(vessel.rim, readings[0], reading.point())
    if reading.wall is not none and not is_on_lip { gauged.push(index) }
  }

  gauged
}

fn knot_of(vessel: Vessel, index: Int) -> Knot {
  Knot { vertex: vertex_of(vessel, index), is_corner: vessel.readings[index].is_angle }
}

fn on_lip(point: Point) -> Vertex { Vertex { point, source: :reading(0) } }

fn outside(vessel: Vessel, rim: Lip?) -> List<Vertex> {
  claim every index in 0..vessel.readings.size { result.has(vertex_of(vessel, index)) }

  knots = List.filled_by(vessel.readings.size, index => knot_of(vessel, index))
  var top: List<Vertex> = [knots[0].vertex]
  if rim is some(shape) {
    // The lip gives way to the next reading, if that was taken on the lip itself.
    top.append(shape.outside.filter(point => point.y > knots[1].vertex.point.y).map(on_lip))
  }

  body = curve.through([Knot { vertex: top[top.size - 1], is_corner: true }] + knots[1..])
  top + body + foot.underside(vessel.base, body)
}

fn inside(vessel: Vessel, gauged: [Int], rim: Lip?) -> List<Vertex> {
  var body = gauged.map(index => knot_of(vessel, index))
  thicknesses =
    gauged.filter_map(index => vessel.readings[index].wall).map(wall => F64(micrometers(wall)))

  var line = List<Vertex>()
  if rim is some(shape) {
    body[0].vertex.point = shape.wall_top
    line = shape.inside.map(on_lip)
  }

  line.append(lining.inside_of(body, thicknesses, line.last()?.point))
  lowest = vessel.readings[vessel.readings.size - 1]
  foot.floored(line, foot.floor_center(vessel.base, lowest) else return line)
}
