// Checks what was typed, before any wall is made from it.
import ./fault { Fault, Problem }
import ./foot
import ./grooves
import ./outline { always_moves }
import ./vessel { Mm, Reading, Vessel }

// This is a multiple of the wall just before the run.
const longest_blank_run = 10

// Why no wall can be made from the readings, the base and the grooves, if none can.
pub fn fault_in(vessel: Vessel) -> Fault? {
  fault_in_readings(vessel) else fault_in_base(vessel) else grooves.fault_in(vessel)
}

fn fault_in_readings(vessel: Vessel) -> Fault? {
  claim if result is none {
    always_moves(vessel.profile()) and has_only_short_runs(vessel)
  }

  claim if result is none {
    vessel.readings.size >= 2
      and (every index in 0..vessel.readings.size { is_in_order(vessel, index) })
  }

  readings = vessel.readings
  if readings.all(reading => reading.height == readings[0].height) {
    return Fault { problem: :too_few_readings }
  }

  for index in 0..readings.size {
    if reading_problem(vessel, index) is some(problem) {
      return Fault { problem, source: :reading(index) }
    }
  }

  // A drop means nothing until the readings are known to be in order.
  for index in 1..readings.size {
    if begins_long_run(vessel, index) {
      return Fault { problem: :long_blank_run, source: :reading(index) }
    }
  }

  if lacks_lower_wall(vessel) {
    return Fault { problem: :wall_needed, source: :reading(readings.size - 1) }
  }

  none
}

fn reading_problem(vessel: Vessel, index: Int) -> Problem? {
  proved require 0 <= index < vessel.readings.size
  claim (result == :out_of_order) != is_in_order(vessel, index)

  readings = vessel.readings
  (reading, last) = (readings[index], readings.size - 1)
  if reading.height > readings[0].height { return :out_of_order }
  if reading.height < readings[last].height {
    is_flange = index > 0 and reading.wall is none
    if not is_flange or vessel.base.kind != :missing { return :out_of_order }
  }

  if readings[..index].any(earlier => earlier.point() == reading.point()) { return :repeated }
  if reading.wall is none and index == 0 { return :wall_needed }
  if reading.radius == 0 and index < last { return :past_axis }
  none
}

// Whether walls are blank from here for a greater drop than a flange, a cordon or a foot could
// have.
fn begins_long_run(vessel: Vessel, index: Int) -> Bool {
  proved require 0 < index < vessel.readings.size

  readings = vessel.readings
  before = readings[index - 1]
  wall = before.wall else return false
  if readings[index].wall is not none { return false }
  next = readings[index..].first_where(reading => reading.wall is not none)
  floor = foot.floor_top(vessel.base, readings[readings.size - 1])
  end: Mm = if next is some(walled) {
    max(walled.height, floor else walled.height)
  } else {
    floor else return false
  }

  before.height - end > wall * longest_blank_run
}

// The last reading can do without a thickness if the inside has a floor to run down to.
fn lacks_lower_wall(vessel: Vessel) -> Bool {
  if vessel.base.kind == :missing { return vessel.readings.last()?.wall is none }
  vessel.readings[1..].all(reading => reading.wall is none)
}

fn fault_in_base(vessel: Vessel) -> Fault? {
  lowest = vessel.readings[vessel.readings.size - 1]
  center = try foot.floor_center(vessel.base, lowest)
  if not foot.has_room(vessel.base, lowest.point())
      or center.point.y >= vessel.readings[0].point().y {
    return Fault { problem: :base_too_large, source: :base }
  }

  if vessel.lost_radius() is some(radius) and radius > lowest.radius {
    return Fault { problem: :lost_too_wide, source: :base }
  }

  none
}

// Nothing is higher than the rim, and only a flange may hang below a break.
pub spec fn is_in_order(vessel: Vessel, index: Int) -> Bool {
  require 0 <= index < vessel.readings.size

  here = vessel.readings[index]
  may_hang = vessel.base.kind == :missing and here.wall is none and index > 0
  here.height <= vessel.readings[0].height
    and (here.height >= vessel.readings[vessel.readings.size - 1].height or may_hang)
}

// The walls from `first` up to `end` are blank, and those on each side of them aren't.
spec fn is_blank_run(readings: [Reading], first: Int, end: Int) -> Bool {
  0 < first < end <= readings.size
    and readings[first - 1].wall is not none
    and (every index in first..end { readings[index].wall is none })
    and (end == readings.size or readings[end].wall is not none)
}

// Within ten times the wall before the run, the inside comes down to another wall or to the floor.
spec fn is_short_run(vessel: Vessel, first: Int, end: Int) -> Bool {
  before = vessel.readings.get(first - 1) else return false
  wall = before.wall else return false
  lowest = before.height.units - 10 * wall.units
  (vessel.readings.get(end) is some(next) and next.height.units >= lowest)
    or (vessel.floor_level() is some(top) and top >= 100 * lowest)
}

pub spec fn has_only_short_runs(vessel: Vessel) -> Bool {
  every first in 1..vessel.readings.size {
    every end in first..=vessel.readings.size {
      if is_blank_run(vessel.readings, first, end) { is_short_run(vessel, first, end) }
    }
  }
}
