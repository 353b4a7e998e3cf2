// Checks the geometry of a wall's two faces, once they've been made from the measurements.
import ./fault { Fault, Problem }
import ./geometry { Point, segments_meet, turn }
import ./outline { Vertex, has_no_repeat }
import ./vessel { Vessel }

// Why these faces can't be a wall, if they can't. The fault has their outline, to show her.
pub fn fault_in(vessel: Vessel, outside: [Vertex], inside: [Vertex]) -> Fault? {
  found = try (flaw(outside, inside) else bulge(vessel, inside))
  Fault { ..found, attempt: ring_of(outside, inside) }
}

fn fault_at(vertex: Vertex, problem: Problem) -> Fault {
  Fault { problem, source: vertex.source, at: vertex.point }
}

// The whole way round the cut: down the outside and back up the inside.
pub fn ring_of(outside: [Vertex], inside: [Vertex]) -> List<Point> {
  outside.map(vertex => vertex.point) + inside.reversed().map(vertex => vertex.point)
}

fn flaw(outside: [Vertex], inside: [Vertex]) -> Fault? {
  claim if result is none { are_apart(outside, inside) }
  claim if result is none {
    is_simple(outside) and is_simple(inside) and has_no_repeat(outside)
  }

  claim if result is none {
    every vertex in outside + inside { vertex.point.x >= 0 }
  }

  claim if result is none { is_open(inside) }

  if outside.size < 2 or inside.size < 2 { return fault_at(inside[0], :base_too_large) }
  if meeting(outside, inside) is some(at) { return fault_at(at, :crossed) }
  if (outside + inside).first_where(vertex => vertex.point.x < 0) is some(at) {
    return fault_at(at, :past_axis)
  }

  if inside[..inside.size - 1].first_where(vertex => vertex.point.x == 0) is some(at) {
    return fault_at(at, :past_axis)
  }

  if (tangle(capped(outside, inside)) else tangle(capped(inside, outside))) is some(at) {
    return fault_at(at, :tangled)
  }

  // Two faces can change places without ever meeting.
  if not is_clockwise(ring_of(outside, inside)) { return fault_at(outside[0], :crossed) }
  none
}

// Nothing can stand higher than the crown of the rim.
fn bulge(vessel: Vessel, inside: [Vertex]) -> Fault? {
  if vessel.rim == :missing { return none }
  crown = vessel.readings[0].point()
  fault_at(try inside.first_where(vertex => vertex.point.y > crown.y), :above_rim)
}

// A vertex of the first line that's beside a place where the two meet.
fn meeting(first: [Vertex], second: [Vertex]) -> Vertex? {
  claim (result is none) == are_apart(first, second)

  for i in 1..first.size {
    for j in 1..second.size {
      if segments_meet(first[i - 1].point, first[i].point, second[j - 1].point, second[j].point) {
        return first[i]
      }
    }
  }

  none
}

// One face, with the edges that join it to the other at the top and the bottom.
fn capped(face: [Vertex], other: [Vertex]) -> List<Vertex> {
  claim if is_simple(result) { is_simple(face) and has_no_repeat(face) }

  [other[0]] + face + [other[other.size - 1]]
}

// A vertex that's beside a place where the line meets itself.
fn tangle(line: [Vertex]) -> Vertex? {
  claim (result is none) == is_simple(line)

  for index in 2..line.size {
    if meeting(line[index - 2..index], line[index..]) is some(at) { return at }
  }

  none
}

fn is_clockwise(ring: [Point]) -> Bool {
  var twice_area = 0
  for index in 2..ring.size { twice_area += turn(ring[0], ring[index - 1], ring[index]) }
  twice_area < 0
}

// There's a way down the middle of the pot, all the way to where its inside ends.
pub spec fn is_open(inside: [Vertex]) -> Bool {
  every index in 0..inside.size - 1 { inside[index].point.x > 0 }
}

pub spec fn are_apart(first: [Vertex], second: [Vertex]) -> Bool {
  every i in 1..first.size {
    every j in 1..second.size {
      not segments_meet(first[i - 1].point, first[i].point, second[j - 1].point, second[j].point)
    }
  }
}

// Only segments that follow one another meet.
pub spec fn is_simple(line: [Vertex]) -> Bool {
  every i in 1..line.size {
    every j in i + 2..line.size {
      not segments_meet(line[i - 1].point, line[i].point, line[j - 1].point, line[j].point)
    }
  }
}
