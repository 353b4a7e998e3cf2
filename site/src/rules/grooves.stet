// Cuts grooves into the outside of a wall.
import ./fault { Fault, Problem }
import ./geometry { Point }
import ./outline { Source, Vertex, split_at }
import ./route { visits }
import ./vector { Vector }
import ./vessel { Groove, Vessel, micrometers }

const steps = 8

pub fn removes(groove: Groove, point: Point) -> Bool {
  groove.lower_edge() < point.y < groove.upper_edge()
}

pub spec fn spares(groove: Groove, points: [Point]) -> Bool {
  every point in points { not removes(groove, point) }
}

// Fails with a Fault if a groove can't be where it's said to be.
pub fn check(vessel: Vessel) {
  claim if succeeds {
    every groove in vessel.grooves {
      every reading in vessel.readings { not removes(groove, reading.point()) }
    }
  }

  for index in 0..vessel.grooves.size {
    if problem_with(vessel, index) is some(problem) {
      fail Fault { problem, source: :groove(index) }
    }
  }
}

fn problem_with(vessel: Vessel, index: Int) -> Problem? {
  (groove, readings) = (vessel.grooves[index], vessel.readings)
  top = readings[0].point().y
  bottom = micrometers(vessel.lowest_height() else panic("there are readings"))
  if groove.upper_edge() > top or groove.lower_edge() < bottom { return :groove_off_wall }
  if readings.any(reading => removes(groove, reading.point())) { return :groove_on_reading }
  if vessel.grooves[..index].any(other => overlap(groove, other)) { return :grooves_overlap }
  none
}

fn overlap(first: Groove, second: Groove) -> Bool {
  first.lower_edge() < second.upper_edge() and second.lower_edge() < first.upper_edge()
}

pub fn cut_all(outside: [Vertex], grooves: [Groove]) -> List<Vertex> {
  // No groove is lost to another.
  claim every index in 0..grooves.size { result.any(vertex => vertex.source == :groove(index)) }

  claim every vertex in outside {
    result.has(vertex) or grooves.any(groove => removes(groove, vertex.point))
  }

  claim every points: List<Point> {
    if visits(outside, points) and (every groove in grooves { spares(groove, points) }) {
      visits(result, points)
    }
  }

  var line: List<Vertex> = outside
  for index, groove in grooves {
    line = cut(split_at(line, [groove.upper_edge(), groove.lower_edge()]), groove, :groove(index))
  }

  line
}

// Under an overhang the line passes the same height again, and only its first pass is cut.
fn cut(line: [Vertex], groove: Groove, source: Source) -> List<Vertex> {
  claim every vertex in line { result.has(vertex) or removes(groove, vertex.point) }
  claim every points: List<Point> {
    if visits(line, points) and spares(groove, points) { visits(result, points) }
  }

  end = line.find_where(vertex => vertex.point.y <= groove.lower_edge())
    else panic("the groove ends on the wall")
  start = line[..end].find_last_where(vertex => vertex.point.y >= groove.upper_edge())
    else panic("the groove begins on the wall")
  notch = hollow(line[start].point, line[end].point, F64(micrometers(groove.depth)))
    .map(point => Vertex { point, source })
  (above, below) = (line[..start + 1], line[end..])
  prove every points: List<Point> {
    if visits(line, points) and spares(groove, points) { visits(above + notch + below, points) }
  } by {
    route.visits_by_detour(above, line[start + 1..end], notch, below, points)
  }

  above + notch + below
}

// Half an ellipse between two points, without them.
fn hollow(from: Point, to: Point, depth: F64) -> List<Point> {
  across = Vector.between(from, to)
  inward = Vector { x: across.y, y: -across.x }.with_length(depth)
  List.filled_by(steps - 1, step => {
    round = Vector.at_angle(180.0 * F64(step + 1) / F64(steps))
    across.times((1.0 - round.x) / 2.0).plus(inward.times(round.y)).from(from)
  })
}
