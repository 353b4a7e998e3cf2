// A cut through one side of a vessel, which has been checked to be a wall that could exist.
import ./flaws { are_apart, is_open, is_simple }
import ./foot
import ./grooves
import ./hole { Hole }
import ./measurements { has_only_short_runs, is_in_order }
import ./outline { Vertex, has_no_repeat, is_split, passes_through, split_at, without_repeats }
import ./route { visits }
import ./vessel { Vessel, micrometers }
import ./wall { Faces }

// Both faces run from the top down, and have a vertex wherever the surviving extent ends.
pub type Section {
  pub readonly outside: List<Vertex>,
  pub readonly inside: List<Vertex>,
  pub readonly hole: Hole,
}
  // The inside never crosses the outside, or even touches it.
  claim are_apart(@outside, @inside)
  claim @outside.size >= 2 and @inside.size >= 2
  // Neither face runs into itself, or goes past the axis.
  claim is_simple(@outside) and is_simple(@inside) and has_no_repeat(@outside)
  claim every vertex in @outside + @inside { vertex.point.x >= 0 }
  claim is_open(@inside)

// Fails with a Fault if the measurements don't make a wall.
pub fn Section.new(vessel: Vessel) -> Section {
  claim if succeeds {
    every reading in vessel.readings { passes_through(result.outside, reading.point()) }
  }

  claim if succeeds {
    every edge in vessel.remains().edges() { is_split(result.outside, edge) }
  }

  // A hole is no wider than the base. It's as wide as she says, and goes right through the floor.
  claim if succeeds {
    result.hole.radius <= vessel.readings[vessel.readings.size - 1].point().x
  }

  claim if succeeds and vessel.has_lost_floor() {
    vessel.base.lost_within is some(radius)
      and result.hole.radius == radius.units * 100
      and vessel.floor_level() is some(top)
      and result.hole.top >= top
  }

  claim if succeeds and not vessel.has_lost_floor() and not vessel.has_guessed_floor() {
    result.hole.radius == 0
  }

  // No long stretch of the inside is made up.
  claim if succeeds { has_only_short_runs(vessel) }

  claim if succeeds { visits(result.outside, vessel.profile()) }
  claim if succeeds {
    vessel.readings.size >= 2
      and (every index in 0..vessel.readings.size { is_in_order(vessel, index) })
  }

  if measurements.fault_in(vessel) is some(fault) { fail fault }
  faces = wall.faces(vessel)
  edges = vessel.remains().edges()
  outside = without_repeats(split_at(grooves.cut_all(faces.outside, vessel.grooves), edges))
  inside = without_repeats(split_at(faces.inside, edges))
  if flaws.fault_in(vessel, outside, inside) is some(fault) { fail fault }
  Section { outside, inside, hole: hole_in(vessel, faces) }
}

fn hole_in(vessel: Vessel, faces: Faces) -> Hole {
  lowest = vessel.readings[vessel.readings.size - 1]
  top = micrometers(foot.floor_top(vessel.base, lowest) else return Hole {})
  if vessel.lost_radius() is some(radius) { return Hole(micrometers(radius), top, faces.inside) }
  if vessel.remains().guessed_floor is none { return Hole {} }

  // A dished floor rises above its own center, so heights alone would leave a guessed one solid.
  Hole(min(faces.dish_radius, lowest.point().x), top, faces.inside)
}
