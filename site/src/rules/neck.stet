// The inside of a tucked neck, which is one that's read right under a round lip.
// There's no wall between the two to follow, so the inside is drawn tight round both.
import ./geometry { Point, segments_meet, turn }
import ./lining { Gauge }
import ./lip
import ./outline { Vertex, segments }
import ./vector { Vector, rounded }
import ./vessel { Vessel }

// The place where the lip meets the neck.
data Nook {
  vertex: Vertex,
  // The way that the wall runs there.
  along: Vector,
  // Where its thickness reaches to, which is where the wall's own inside begins.
  inner: Point,
  // The inside above that keeps this far from the nook.
  clearance: Int,
}

fn Nook.new(vessel: Vessel, gauge: Gauge) -> Nook {
  reading = vessel.readings[gauge.position]
  above = Vector.between(vessel.readings[0].point(), reading.point()).with_length(1.0)
  below = gauge.guide[0].direction

  // At an angle the thickness is the diagonal one, so the clay on each side of it is thinner.
  along = if reading.is_angle { above.plus(below).with_length(1.0) } else { below }
  Nook {
    vertex: Vertex { point: reading.point(), source: :reading(gauge.position) },
    along,
    inner: Vector { x: along.y, y: -along.x }.times(gauge.thickness).from(reading.point()),
    clearance: rounded(gauge.thickness * along.dot(below)),
  }
}

// The whole inside of the wall, below the crown.
pub fn inside(vessel: Vessel, inner_lip: [Vertex], gauges: [Gauge]) -> List<Vertex> {
  crown = Vertex { point: vessel.readings[0].point(), source: :reading(0) }
  from_neck = gauges[1..]  // The first is the lip's own width.
  nook = Nook(vessel, from_neck[0])
  stretches = lining.stretches(from_neck, nook.inner)

  // A wall that's clear of the lip is never cut off, though it may be part of a loop.
  first_clear = from_neck.find_where(gauge => lip.nearness(vessel, gauge.position) == :clear)
    else from_neck.size - 1
  crowded = cut_off(stretches[..first_clear].flatten(), crown.point.y)
  upper = [crown] + round_lip(crown.point, inner_lip, nook, crowded[0].point) + crowded
  line = upper + stretches[first_clear..].flatten()
  without_loops(line, upper.size + stretches[first_clear].size)[1..]
}

// The inside between the crown and `end`, which goes tight round the lip and the nook's clearance.
fn round_lip(crown: Point, inner_lip: [Vertex], nook: Nook, end: Point) -> List<Vertex> {
  clearance =
    lip.arc(nook.vertex.point, nook.clearance, 270.0).map(point => Vertex { ..nook.vertex, point })
  clay = inner_lip + cut_off(clearance, crown.y)
  above_end = clay.filter(vertex => Vector.between(vertex.point, end).dot(nook.along) > 0.0)
  tight_round(above_end, crown, end)
}

// Whatever would stand higher than this level is level with it.
fn cut_off(line: [Vertex], level: Int) -> List<Vertex> {
  line.map(vertex => Vertex {
    ..vertex,
    point: Point { ..vertex.point, y: min(vertex.point.y, level) },
  })
}

// The vertices that a thread between two points would touch, if it went round their inner side.
fn tight_round(vertices: [Vertex], from: Point, to: Point) -> List<Vertex> {
  inner = vertices.filter(vertex => turn(from, to, vertex.point) < 0)
  furthest = inner.min_by(vertex => turn(from, to, vertex.point)) else return []
  tight_round(inner, from, furthest.point) + [furthest] + tight_round(inner, furthest.point, to)
}

// Thicknesses that are read close together can cross. The loop that they'd make is all clay, so the
// line cuts across any that begins at one of its first `count` vertices.
fn without_loops(line: [Vertex], count: Int) -> List<Vertex> {
  var kept: List<Vertex> = line[count..]
  for vertex in reverse line[..count] {
    while kept.size > 2 and is_in_the_way(kept[1..], vertex.point, kept[0].point) {
      _ = kept.remove(0)
    }

    kept.insert(0, vertex)
  }

  kept
}

fn is_in_the_way(line: [Vertex], from: Point, to: Point) -> Bool {
  segments(line).any(segment => segments_meet(from, to, segment.from.point, segment.to.point))
}
