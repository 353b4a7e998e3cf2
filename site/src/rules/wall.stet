// Proposes the two faces of a vessel's wall. It's section.stet that accepts or rejects them.
import ./curve { Knot }
import ./foot
import ./geometry { Point }
import ./lining { Gauge }
import ./lip { Lip }
import ./neck
import ./outline { Vertex, passes_through }
import ./route { visits }
import ./vessel { Vessel }

// Both faces run from the top down.
pub data Faces {
  outside: List<Vertex>,
  inside: List<Vertex>,
  lip: Lip,
  // Within this radius, the floor's top curves down to its center.
  dish_radius: Int = 0,
}

pub fn vertex_of(vessel: Vessel, index: Int) -> Vertex {
  Vertex { point: vessel.readings[index].point(), source: :reading(index) }
}

// The top reading and one other must have a thickness.
pub fn faces(vessel: Vessel) -> Faces {
  claim every reading in vessel.readings { passes_through(result.outside, reading.point()) }
  claim visits(result.outside, vessel.profile())

  tucked_neck = lip.tucked_neck(vessel)
  gauged = gauged_readings(vessel, tucked_neck)
  rim = tucked_neck.map(index => lip.tucked(vessel, index)) else lip.on_wall(vessel, gauged[1])
  (outer, inner) = (outside(vessel, rim), inside(vessel, gauged, rim))
  lowest = vessel.readings[vessel.readings.size - 1]
  center = foot.floor_center(vessel.base, lowest)
    else return Faces { outside: outer, inside: inner, lip: rim }
  Faces {
    outside: outer,
    inside: foot.floored(inner, center),
    lip: rim,
    dish_radius: foot.dish_radius(inner, center),
  }
}

// The positions of the readings that the inside follows, which are those that have a thickness. One
// that's on the lip itself is left out, if others can stand in, since the lip has its own width.
fn gauged_readings(vessel: Vessel, tucked_neck: Int?) -> List<Int> {
  readings = vessel.readings
  last = readings.find_last_where(reading => reading.wall is not none)
  var gauged = List<Int>()
  for index, reading in readings {
    is_on_lip =
      tucked_neck.map(first => index < first) else (lip.nearness(vessel, index) == :within_width)
    gives_way = is_on_lip and index > 0 and index != last
    if reading.wall is not none and not gives_way { gauged.push(index) }
  }

  gauged
}

fn knot_of(vessel: Vessel, index: Int) -> Knot {
  Knot { vertex: vertex_of(vessel, index), is_corner: vessel.readings[index].is_angle }
}

fn on_lip(point: Point) -> Vertex { Vertex { point, source: :reading(0) } }

// The outside of the lip, from its crown. It gives way to a reading that was taken on the lip.
fn outer_lip(vessel: Vessel, rim: Lip) -> List<Vertex> {
  var top: List<Vertex> = [vertex_of(vessel, 0)]
  if rim is :on_wall(points, _, _) | :tucked(points, _, _) {
    top.append(points.filter(point => point.y > vessel.readings[1].point().y).map(on_lip))
  }

  top
}

// There's a knot for each reading, but the first is moved to where the lip ends.
fn outer_knots(vessel: Vessel, rim: Lip) -> List<Knot> {
  top = outer_lip(vessel, rim)
  var knots = List.filled_by(vessel.readings.size, index => {
    if index == 0 {
      Knot { vertex: top[top.size - 1], is_corner: true }
    } else {
      knot_of(vessel, index)
    }
  })

  // Unless a tucked neck is a waist, a smooth line would carry the lip's curl on down the wall.
  if rim is :tucked(_, _, index) and not is_waist(knots, index) { knots[index].is_corner = true }
  knots
}

fn is_waist(knots: [Knot], index: Int) -> Bool {
  (above, here, below) = (knots[index - 1].point(), knots[index].point(), knots[index + 1].point())
  here.x <= min(above.x, below.x) and above.y > here.y > below.y
}

fn outside(vessel: Vessel, rim: Lip) -> List<Vertex> {
  claim every index in 0..vessel.readings.size { result.has(vertex_of(vessel, index)) }
  claim visits(result, vessel.profile())

  (top, knots) = (outer_lip(vessel, rim), outer_knots(vessel, rim))
  body = curve.through(knots)
  underside = foot.underside(vessel.base, body)

  // The lip has the first reading, and the body has all the others.
  spec points = vessel.profile()
  spec knotted = knots.map(knot => knot.vertex.point)
  proof route.visits_later(body, knotted)
  proof route.visits_within([], top[..1], top[1..], points[..1])
  proof route.visits_both(top, points[..1], body, points[1..])
  proof route.visits_both(top + body, points, underside, [])

  top + body + underside
}

// Between gauges, the inside follows the outside itself. Under a lip or a molding, it follows the
// line that the wall would have without them.
fn gauges_at(vessel: Vessel, gauged: [Int], rim: Lip) -> List<Gauge> {
  outer = outer_knots(vessel, rim)
  var bare = gauged.map(index => outer[index])
  bare[0].vertex.point = if rim is :on_wall(_, _, top) { top } else { vessel.readings[0].point() }
  List.filled_by(gauged.size, index => {
    position = gauged[index]
    thickness = F64(vessel.readings[position].thickness())
    next = gauged.get(index + 1) else return Gauge { position, thickness, guide: [] }
    is_plain = position > 0 and next == position + 1
    guide = if is_plain { curve.span(outer, position) } else { curve.span(bare, index) }
    Gauge { position, thickness, guide }
  })
}

fn inside(vessel: Vessel, gauged: [Int], rim: Lip) -> List<Vertex> {
  gauges = gauges_at(vessel, gauged, rim)
  match rim {
    :missing => lining.stretches(gauges, none).flatten()
    :on_wall(_, points, _) => points.map(on_lip) + lining.stretches(gauges, points.last()).flatten()
    :tucked(_, inner_half, _) => neck.inside(vessel, inner_half.map(on_lip), gauges)
  }
}
