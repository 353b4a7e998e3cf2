// Cuts grooves into the outside of a wall.
import ./fault { Fault, Problem }
import ./geometry { Point }
import ./outline { Source, Vertex, split_at }
import ./route { visits }
import ./vector { Vector }
import ./vessel { Groove, Vessel, micrometers }

const steps = 8

pub fn removes(groove: Groove, point: Point) -> Bool {
  groove.lower_edge() < point.y < groove.upper_edge()
}

pub spec fn spares(groove: Groove, points: [Point]) -> Bool {
  every point in points { not removes(groove, point) }
}

// Why a groove can't be where it's said to be, if one can't.
pub fn fault_in(vessel: Vessel) -> Fault? {
  claim if result is none {
    every groove in vessel.grooves {
      every reading in vessel.readings { not removes(groove, reading.point()) }
    }
  }

  for index in 0..vessel.grooves.size {
    if problem_with(vessel, index) is some(problem) {
      return Fault { problem, source: :groove(index) }
    }
  }

  none
}

fn problem_with(vessel: Vessel, index: Int) -> Problem? {
  (groove, readings) = (vessel.grooves[index], vessel.readings)
  top = readings[0].point().y
  bottom = micrometers(vessel.lowest_height() else panic("there are readings"))
  if groove.upper_edge() > top or groove.lower_edge() < bottom { return :groove_off_wall }
  if readings.any(reading => removes(groove, reading.point())) { return :groove_on_reading }
  if vessel.grooves[..index].any(other => overlap(groove, other)) { return :grooves_overlap }
  none
}

fn overlap(first: Groove, second: Groove) -> Bool {
  first.lower_edge() < second.upper_edge() and second.lower_edge() < first.upper_edge()
}

pub fn cut_all(outside: [Vertex], grooves: [Groove]) -> List<Vertex> {
  // No groove is lost to another.
  claim every index in 0..grooves.size { result.any(vertex => vertex.source == :groove(index)) }

  claim every vertex in outside {
    result.has(vertex) or grooves.any(groove => removes(groove, vertex.point))
  }

  claim every points: List<Point> {
    if visits(outside, points) and (every groove in grooves { spares(groove, points) }) {
      visits(result, points)
    }
  }

  // On a slope, a hollow reaches above or below its own edges. So they're cut from the bottom up,
  // and each is set aside, where it can't be taken for the wall of the next.
  order =
    List.filled_by(grooves.size, index => index).sorted_by(index => grooves[index].lower_edge())
  edges = order.flat_map(index => [grooves[index].upper_edge(), grooves[index].lower_edge()])
  var uncut = split_at(outside, edges), done = List<Vertex>()
  for step, index in order {
    invariant every earlier in order[..step] {
      done.any(vertex => vertex.source == :groove(earlier))
    }

    invariant every vertex in outside {
      uncut.has(vertex) or done.has(vertex) or grooves.any(groove => removes(groove, vertex.point))
    }

    invariant every points: List<Point> {
      if visits(outside, points) and (every groove in grooves { spares(groove, points) }) {
        visits(uncut + done, points)
      }
    }

    (uncut, done) = cut(uncut, done, grooves[index], :groove(index))
  }

  uncut + done
}

// The line is `uncut` and then `done`, and so is the result, in which `done` begins with the
// groove. Under an overhang the line passes the same height again, and only its first pass is cut.
fn cut(
  uncut: [Vertex],
  done: [Vertex],
  groove: Groove,
  source: Source,
) -> (List<Vertex>, List<Vertex>) {
  claim result.1.any(vertex => vertex.source == source)
  claim every vertex in done { result.1.has(vertex) }
  claim every vertex in uncut {
    result.0.has(vertex) or result.1.has(vertex) or removes(groove, vertex.point)
  }

  claim every points: List<Point> {
    if visits(uncut + done, points) and spares(groove, points) {
      visits(result.0 + result.1, points)
    }
  }

  end = uncut.find_where(vertex => vertex.point.y <= groove.lower_edge())
    else panic("the groove ends on the wall")
  start = uncut[..end].find_last_where(vertex => vertex.point.y >= groove.upper_edge())
    else panic("the groove begins on the wall")
  notch = hollow(uncut[start].point, uncut[end].point, F64(micrometers(groove.depth)))
    .map(point => Vertex { point, source })
  (above, below) = (uncut[..start + 1], uncut[end..] + done)
  prove every points: List<Point> {
    if visits(uncut + done, points) and spares(groove, points) {
      visits(above + notch + below, points)
    }
  } by {
    route.visits_by_detour(above, uncut[start + 1..end], notch, below, points)
  }

  (above, notch + below)
}

// Half an ellipse between two points, without them.
fn hollow(from: Point, to: Point, depth: F64) -> List<Point> {
  across = Vector.between(from, to)
  inward = Vector { x: across.y, y: -across.x }.with_length(depth)
  List.filled_by(steps - 1, step => {
    round = Vector.at_angle(180.0 * F64(step + 1) / F64(steps))
    across.times((1.0 - round.x) / 2.0).plus(inward.times(round.y)).from(from)
  })
}
