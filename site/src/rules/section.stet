// A cut through one side of a vessel, which has been checked to be a wall that could exist.
import ./fault { Fault, Problem }
import ./foot
import ./geometry { Point, segments_meet, turn }
import ./grooves
import ./hole { Hole }
import ./outline {
  Vertex, always_moves, has_no_repeat, is_split, passes_through, split_at, without_repeats,
}
import ./route { visits }
import ./vessel { Mm, Reading, Vessel, micrometers }
import ./wall { Faces }

// This is a multiple of the wall just before the run.
const longest_blank_run = 10

// Both faces run from the top down, and have a vertex wherever the surviving extent ends.
pub type Section {
  pub readonly outside: List<Vertex>,
  pub readonly inside: List<Vertex>,
  pub readonly hole: Hole,
}
  // The inside never crosses the outside, or even touches it.
  claim are_apart(@outside, @inside)
  claim @outside.size >= 2 and @inside.size >= 2
  // Neither face runs into itself, or goes past the axis.
  claim is_simple(@outside) and is_simple(@inside) and has_no_repeat(@outside)
  claim every vertex in @outside + @inside { vertex.point.x >= 0 }
  claim is_open(@inside)

// There's a way down the middle of the pot, all the way to where its inside ends.
spec fn is_open(inside: [Vertex]) -> Bool {
  every index in 0..inside.size - 1 { inside[index].point.x > 0 }
}

spec fn are_apart(first: [Vertex], second: [Vertex]) -> Bool {
  every i in 1..first.size {
    every j in 1..second.size {
      not segments_meet(first[i - 1].point, first[i].point, second[j - 1].point, second[j].point)
    }
  }
}

// Only segments that follow one another meet.
spec fn is_simple(line: [Vertex]) -> Bool {
  every i in 1..line.size {
    every j in i + 2..line.size {
      not segments_meet(line[i - 1].point, line[i].point, line[j - 1].point, line[j].point)
    }
  }
}

// Nothing is higher than the rim, and only a flange may hang below a break.
spec fn is_in_order(vessel: Vessel, index: Int) -> Bool {
  require 0 <= index < vessel.readings.size

  here = vessel.readings[index]
  may_hang = vessel.base.kind == :missing and here.wall is none and index > 0
  here.height <= vessel.readings[0].height
    and (here.height >= vessel.readings[vessel.readings.size - 1].height or may_hang)
}

// The walls from `first` up to `end` are blank, and those on each side of them aren't.
spec fn is_blank_run(readings: [Reading], first: Int, end: Int) -> Bool {
  0 < first < end <= readings.size
    and readings[first - 1].wall is not none
    and (every index in first..end { readings[index].wall is none })
    and (end == readings.size or readings[end].wall is not none)
}

// Within ten times the wall before the run, the inside comes down to another wall or to the floor.
spec fn is_short_run(vessel: Vessel, first: Int, end: Int) -> Bool {
  before = vessel.readings.get(first - 1) else return false
  wall = before.wall else return false
  lowest = before.height.units - 10 * wall.units
  (vessel.readings.get(end) is some(next) and next.height.units >= lowest)
    or (vessel.floor_level() is some(top) and top >= 100 * lowest)
}

spec fn has_only_short_runs(vessel: Vessel) -> Bool {
  every first in 1..vessel.readings.size {
    every end in first..=vessel.readings.size {
      if is_blank_run(vessel.readings, first, end) { is_short_run(vessel, first, end) }
    }
  }
}

// Fails with a Fault if the measurements don't make a wall.
pub fn Section.new(vessel: Vessel) -> Section {
  claim if succeeds {
    every reading in vessel.readings { passes_through(result.outside, reading.point()) }
  }

  claim if succeeds {
    every edge in vessel.remains().edges() { is_split(result.outside, edge) }
  }

  // A hole is no wider than the base. It's as wide as she says, and goes right through the floor.
  claim if succeeds {
    result.hole.radius <= vessel.readings[vessel.readings.size - 1].point().x
  }

  claim if succeeds and vessel.has_lost_floor() {
    vessel.base.lost_within is some(radius)
      and result.hole.radius == radius.units * 100
      and vessel.floor_level() is some(top)
      and result.hole.top >= top
  }

  claim if succeeds and not vessel.has_lost_floor() and not vessel.has_guessed_floor() {
    result.hole.radius == 0
  }

  // No long stretch of the inside is made up.
  claim if succeeds { has_only_short_runs(vessel) }

  claim if succeeds { visits(result.outside, vessel.profile()) }
  claim if succeeds {
    vessel.readings.size >= 2
      and (every index in 0..vessel.readings.size { is_in_order(vessel, index) })
  }

  check_readings(vessel)
  check_base(vessel)
  grooves.check(vessel)
  faces = wall.faces(vessel)
  edges = vessel.remains().edges()
  outside = without_repeats(split_at(grooves.cut_all(faces.outside, vessel.grooves), edges))
  inside = without_repeats(split_at(faces.inside, edges))
  if (flaw(outside, inside) else bulge(vessel, inside)) is some((problem, at)) {
    fail Fault { problem, source: at.source, at: at.point, attempt: ring_of(outside, inside) }
  }

  Section { outside, inside, hole: hole_in(vessel, faces) }
}

fn hole_in(vessel: Vessel, faces: Faces) -> Hole {
  lowest = vessel.readings[vessel.readings.size - 1]
  top = micrometers(foot.floor_top(vessel.base, lowest) else return Hole {})
  if vessel.lost_radius() is some(radius) { return Hole(micrometers(radius), top, faces.inside) }
  if vessel.remains().guessed_floor is none { return Hole {} }

  // A dished floor rises above its own center, so heights alone would leave a guessed one solid.
  Hole(min(faces.dish_radius, lowest.point().x), top, faces.inside)
}

// The whole way round the cut: down the outside and back up the inside.
fn ring_of(outside: [Vertex], inside: [Vertex]) -> List<Point> {
  outside.map(vertex => vertex.point) + inside.reversed().map(vertex => vertex.point)
}

fn check_readings(vessel: Vessel) {
  claim if succeeds {
    always_moves(vessel.profile()) and has_only_short_runs(vessel)
  }

  claim if succeeds {
    vessel.readings.size >= 2
      and (every index in 0..vessel.readings.size { is_in_order(vessel, index) })
  }

  readings = vessel.readings
  if readings.all(reading => reading.height == readings[0].height) {
    fail Fault { problem: :too_few_readings }
  }

  for index in 0..readings.size {
    if reading_problem(vessel, index) is some(problem) {
      fail Fault { problem, source: :reading(index) }
    }
  }

  // A drop means nothing until the readings are known to be in order.
  for index in 1..readings.size {
    if begins_long_run(vessel, index) {
      fail Fault { problem: :long_blank_run, source: :reading(index) }
    }
  }

  if lacks_lower_wall(vessel) {
    fail Fault { problem: :wall_needed, source: :reading(readings.size - 1) }
  }
}

fn reading_problem(vessel: Vessel, index: Int) -> Problem? {
  proved require 0 <= index < vessel.readings.size
  claim (result == :out_of_order) != is_in_order(vessel, index)

  readings = vessel.readings
  (reading, last) = (readings[index], readings.size - 1)
  if reading.height > readings[0].height { return :out_of_order }
  if reading.height < readings[last].height {
    is_flange = index > 0 and reading.wall is none
    if not is_flange or vessel.base.kind != :missing { return :out_of_order }
  }

  if readings[..index].any(earlier => earlier.point() == reading.point()) { return :repeated }
  if reading.wall is none and index == 0 { return :wall_needed }
  if reading.radius == 0 and index < last { return :past_axis }
  none
}

// Whether walls are blank from here for a greater drop than a flange, a cordon or a foot could
// have.
fn begins_long_run(vessel: Vessel, index: Int) -> Bool {
  proved require 0 < index < vessel.readings.size

  readings = vessel.readings
  before = readings[index - 1]
  wall = before.wall else return false
  if readings[index].wall is not none { return false }
  next = readings[index..].first_where(reading => reading.wall is not none)
  floor = foot.floor_top(vessel.base, readings[readings.size - 1])
  end: Mm = if next is some(walled) {
    max(walled.height, floor else walled.height)
  } else {
    floor else return false
  }

  before.height - end > wall * longest_blank_run
}

// The last reading can do without a thickness if the inside has a floor to run down to.
fn lacks_lower_wall(vessel: Vessel) -> Bool {
  if vessel.base.kind == :missing { return vessel.readings.last()?.wall is none }
  vessel.readings[1..].all(reading => reading.wall is none)
}

fn check_base(vessel: Vessel) {
  lowest = vessel.readings[vessel.readings.size - 1]
  center = foot.floor_center(vessel.base, lowest) else return
  if not foot.has_room(vessel.base, lowest.point())
      or center.point.y >= vessel.readings[0].point().y {
    fail Fault { problem: :base_too_large, source: :base }
  }

  if vessel.lost_radius() is some(radius) and radius > lowest.radius {
    fail Fault { problem: :lost_too_wide, source: :base }
  }
}

fn flaw(outside: [Vertex], inside: [Vertex]) -> (Problem, Vertex)? {
  claim if result is none { are_apart(outside, inside) }
  claim if result is none {
    is_simple(outside) and is_simple(inside) and has_no_repeat(outside)
  }

  claim if result is none {
    every vertex in outside + inside { vertex.point.x >= 0 }
  }

  claim if result is none { is_open(inside) }

  if outside.size < 2 or inside.size < 2 { return (:base_too_large, inside[0]) }
  if meeting(outside, inside) is some(at) { return (:crossed, at) }
  if (outside + inside).first_where(vertex => vertex.point.x < 0) is some(at) {
    return (:past_axis, at)
  }

  if inside[..inside.size - 1].first_where(vertex => vertex.point.x == 0) is some(at) {
    return (:past_axis, at)
  }

  if (tangle(capped(outside, inside)) else tangle(capped(inside, outside))) is some(at) {
    return (:tangled, at)
  }

  // Two faces can change places without ever meeting.
  if not is_clockwise(ring_of(outside, inside)) { return (:crossed, outside[0]) }
  none
}

// Nothing can stand higher than the crown of the rim.
fn bulge(vessel: Vessel, inside: [Vertex]) -> (Problem, Vertex)? {
  if vessel.rim == :missing { return none }
  (:above_rim, try inside.first_where(vertex => vertex.point.y > vessel.readings[0].point().y))
}

// A vertex of the first line that's beside a place where the two meet.
fn meeting(first: [Vertex], second: [Vertex]) -> Vertex? {
  claim (result is none) == are_apart(first, second)

  for i in 1..first.size {
    for j in 1..second.size {
      if segments_meet(first[i - 1].point, first[i].point, second[j - 1].point, second[j].point) {
        return first[i]
      }
    }
  }

  none
}

// One face, with the edges that join it to the other at the top and the bottom.
fn capped(face: [Vertex], other: [Vertex]) -> List<Vertex> {
  claim if is_simple(result) { is_simple(face) and has_no_repeat(face) }

  [other[0]] + face + [other[other.size - 1]]
}

// A vertex that's beside a place where the line meets itself.
fn tangle(line: [Vertex]) -> Vertex? {
  claim (result is none) == is_simple(line)

  for index in 2..line.size {
    if meeting(line[index - 2..index], line[index..]) is some(at) { return at }
  }

  none
}

fn is_clockwise(ring: [Point]) -> Bool {
  var twice_area = 0
  for index in 2..ring.size { twice_area += turn(ring[0], ring[index - 1], ring[index]) }
  twice_area < 0
}
