import math
import ./geometry { Point }
import ./section { Section }
import ./vessel { Vessel }

const cubic_micrometers_per_ml = 1e12

// Why there's no estimate.
pub table Lack | reason: Str {
  rim          | "The rim is missing"
  base         | "The base is missing"
  wall         | "Part of the profile is guessed"
  floor        | "The floor is guessed"
}

pub type Capacity = milliliters(F64) | unknown(Lack)

// What the vessel holds when it's full to the brim.
pub fn estimate(vessel: Vessel, section: Section) -> Capacity {
  spec survives = every index in 1..section.outside.size {
    vessel.remains().covers(section.outside[index - 1].point.y, section.outside[index].point.y)
  }

  claim (result is :milliliters(_))
    == (survives
      and vessel.rim != :missing
      and vessel.base.kind != :missing
      and not vessel.has_lost_floor())

  // A pot that has a gap at any height never has an estimate, or just its floor to blame.
  claim if result is :milliliters(_) | :unknown(:floor) {
    every first in section.outside {
      every second in section.outside {
        vessel.remains().all_survives(first.point.y, second.point.y)
      }
    }
  }

  // The reason that's given is true.
  claim (result == :unknown(:rim)) == (vessel.rim == :missing)
  claim (result == :unknown(:base)) == (vessel.rim != :missing and vessel.base.kind == :missing)
  claim (result == :unknown(:floor))
    == (survives and vessel.rim != :missing and vessel.has_lost_floor())

  if vessel.rim == :missing { return :unknown(:rim) }
  if vessel.base.kind == :missing { return :unknown(:base) }
  outside = section.outside
  for index in 1..outside.size {
    if not vessel.remains().covers(outside[index - 1].point.y, outside[index].point.y) {
      return :unknown(:wall)
    }
  }

  if vessel.lost_radius() is some(radius) and radius > 0 { return :unknown(:floor) }

  var volume = 0.0, above = outside[0].point
  for vertex in section.inside {
    volume += frustum(above, vertex.point)
    above = vertex.point
  }

  :milliliters(volume / cubic_micrometers_per_ml)
}

fn frustum(top: Point, bottom: Point) -> F64 {
  (upper, lower) = (F64(top.x), F64(bottom.x))
  math.pi / 3.0 * F64(top.y - bottom.y) * (upper * upper + upper * lower + lower * lower)
}

// This gives about two figures, since a hand-made pot isn't round enough to deserve more.
pub fn describe(milliliters: F64) -> Text {
  if milliliters < 100.0 { return "{milliliters.to_fixed(0)} ml" }
  if milliliters < 995.0 { return "{(milliliters / 10.0).to_fixed(0)}0 ml" }
  "{(milliliters / 1000.0).to_fixed(if milliliters < 9950.0 { 1 } else { 0 })} L"
}
