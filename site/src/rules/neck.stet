// The inside of a tucked neck, which is one that's read right under a round lip.
// There's no wall between the two to follow, so the inside is drawn tight round both.
import ./curve { Step }
import ./geometry { Point, segments_meet, turn }
import ./lining
import ./lip
import ./outline { Vertex, segments }
import ./vector { Vector, rounded }
import ./vessel { Vessel }

// The whole inside of the wall. `gauged`, `spans` and `thicknesses` all begin at the neck.
pub fn inside(
  vessel: Vessel,
  inner_lip: [Vertex],
  gauged: [Int],
  spans: [List<Step>],
  thicknesses: [F64],
) -> List<Vertex> {
  (top, neck) = (vessel.readings[0], vessel.readings[gauged[0]])
  crown = Vertex { point: top.point(), source: :reading(0) }
  above = Vector.between(crown.point, neck.point()).with_length(1.0)
  below = spans[0][0].direction

  // At an angle the thickness is the diagonal one, so the clay on each side of it is thinner.
  along = if neck.is_angle { above.plus(below).with_length(1.0) } else { below }
  start = Vector { x: along.y, y: -along.x }.times(thicknesses[0]).from(neck.point())
  clearance = lip.arc(neck.point(), rounded(thicknesses[0] * along.dot(below)), 270.0)
    .map(point => Vertex { point, source: :reading(gauged[0]) })

  // A wall that the lip doesn't crowd is never cut off, though it may be part of a loop.
  stretches = lining.stretches(spans, thicknesses, start)
  crowded = gauged.find_where(index => lip.nearness(vessel, index) == :clear) else spans.size
  wall = cut_off(stretches[..crowded].flatten(), crown.point.y)
  clay = (inner_lip + cut_off(clearance, crown.point.y)).filter(
    vertex => Vector.between(vertex.point, wall[0].point).dot(along) > 0.0
  )
  upper = [crown] + tight_round(clay, crown.point, wall[0].point) + wall
  without_loops(upper + stretches[crowded..].flatten(), upper.size + stretches[crowded].size)[1..]
}

// Whatever would stand higher than this level is level with it.
fn cut_off(line: [Vertex], level: Int) -> List<Vertex> {
  line.map(vertex => Vertex {
    ..vertex,
    point: Point { ..vertex.point, y: min(vertex.point.y, level) },
  })
}

// The vertices that a thread between two points would touch, if it went round their inner side.
fn tight_round(vertices: [Vertex], from: Point, to: Point) -> List<Vertex> {
  inner = vertices.filter(vertex => turn(from, to, vertex.point) < 0)
  furthest = inner.min_by(vertex => turn(from, to, vertex.point)) else return []
  tight_round(inner, from, furthest.point) + [furthest] + tight_round(inner, furthest.point, to)
}

// Thicknesses that are read close together can cross. The loop that they'd make is all clay, so the
// line cuts across any that begins at one of its first `count` vertices.
fn without_loops(line: [Vertex], count: Int) -> List<Vertex> {
  var kept: List<Vertex> = line[count..]
  for vertex in reverse line[..count] {
    while kept.size > 2 and is_in_the_way(kept[1..], vertex.point, kept[0].point) {
      _ = kept.remove(0)
    }

    kept.insert(0, vertex)
  }

  kept
}

fn is_in_the_way(line: [Vertex], from: Point, to: Point) -> Bool {
  segments(line).any(segment => segments_meet(from, to, segment.from.point, segment.to.point))
}
