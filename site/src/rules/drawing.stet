// From what was typed to what's drawn. The rules that a drawing keeps come together here.
import ./bands
import ./capacity { Capacity }
import ./conventions {
  has_base_line, has_rim_line, has_true_pen, is_guess_in, is_honest, is_solid_only_above,
  keeps_out_of, keeps_source, shows_side, starts_with_line_through, touches,
}
import ./fault { Fault }
import ./figure { Figure }
import ./geometry { Bounds }
import ./hole { Hole }
import ./section { Section }
import ./vessel { Vessel, micrometers }

pub data Drawing { figure: Figure, bounds: Bounds, capacity: Capacity }

// A drawing has hundreds of strokes, so it's shared and not copied.
pub type Outcome = drawn(Frozen<Drawing>) | rejected(Fault)

pub fn of(vessel: Vessel) -> Outcome {
  // The cut wall's outline passes through every reading.
  claim if result is :drawn(drawn) {
    every reading in vessel.readings { touches(drawn.figure.strokes, reading.point().mirrored()) }
  }

  // It does so as one unbroken line, in the table's order.
  claim if result is :drawn(drawn) {
    starts_with_line_through(drawn.figure.strokes, vessel.cut_profile())
  }

  // So does the outline on the right, except where the pot itself hides it.
  claim if result is :drawn(drawn) and Section(vessel.without_bands_or_plate()) returns wall {
    shows_side(drawn.figure.strokes, vessel, wall.outside)
  }

  // Outside a guessed floor, each point of the cut wall keeps the measurement that a click finds.
  claim if result is :drawn(drawn) and Section(vessel.without_bands_or_plate()) returns wall {
    every vertex in wall.inside + wall.outside {
      keeps_source(drawn.figure.strokes, vertex, wall.hole)
    }
  }

  // A rim of any kind has a line from the top reading on one side to that on the other.
  claim if result is :drawn(drawn) and vessel.rim != :missing {
    has_rim_line(drawn.figure.strokes, vessel)
  }

  // A base of any kind has a line from the last reading to the axis, unless it's round.
  claim if result is :drawn(drawn) and vessel.base.kind != :missing {
    has_base_line(drawn.figure.strokes, vessel)
  }

  // Nothing that's guessed is drawn solid.
  claim if result is :drawn(drawn) { is_honest(drawn.figure, vessel.remains()) }

  // A guessed floor isn't, even if a sherd of the wall is level with it.
  claim if result is :drawn(drawn)
      and vessel.has_guessed_floor()
      and vessel.floor_level() is some(top) {
    is_solid_only_above(drawn.figure, top)
  }

  // Nor is the floor within the radius that she says is lost, or any more of the section's hole.
  claim if result is :drawn(drawn) and vessel.has_lost_floor() {
    vessel.base.lost_within is some(radius)
      and vessel.floor_level() is some(top)
      and keeps_out_of(drawn.figure, Hole { radius: micrometers(radius), top })
  }

  claim if result is :drawn(drawn) and Section(vessel.without_bands_or_plate()) returns wall {
    keeps_out_of(drawn.figure, wall.hole)
  }

  // And nothing that survives is drawn as a guess.
  claim if result is :drawn(drawn) and Section(vessel.without_bands_or_plate()) returns wall {
    every stroke in drawn.figure.strokes {
      has_true_pen(stroke, vessel.remains()) or is_guess_in(stroke, wall.hole)
    }
  }

  // A reading is a corner of the black exactly if it survives.
  claim if result is :drawn(drawn) and Section(vessel.without_bands_or_plate()) returns wall {
    every reading in vessel.readings {
      drawn.figure.clay.any(shape => shape.has(reading.point().mirrored()))
        == (vessel.remains().survives_at(reading.point().y) and not wall.hole.has(reading.point()))
    }
  }

  // A whole pot has no dashes at all.
  spec is_whole =
    vessel.extent == :whole and vessel.rim != :missing and vessel.base.kind != :missing
  claim if result is :drawn(drawn) and is_whole {
    every stroke in drawn.figure.strokes { not stroke.pen.is_dashed }
  }

  // A capacity needs a rim, a base and every height between them. It needs the whole floor too.
  claim if result is :drawn(drawn) and drawn.capacity is :milliliters(_) | :unknown(:floor) {
    vessel.is_complete()
  }

  claim if result is :drawn(drawn) and drawn.capacity is :milliliters(_) {
    not vessel.has_lost_floor() and not vessel.has_guessed_floor()
  }

  // Only a lost floor keeps it from a pot that has both, if every height that's drawn survives.
  spec has_ends = vessel.rim != :missing and vessel.base.kind != :missing
  claim if result is :drawn(drawn)
      and has_ends
      and vessel.remains().all_survives(drawn.bounds.low, drawn.bounds.high) {
    if vessel.has_lost_floor() {
      drawn.capacity == :unknown(:floor)
    } else {
      drawn.capacity is :milliliters(_)
    }
  }

  // A vessel is drawn exactly if its wall and its bands are sound, and it's drawn from the wall
  // alone.
  claim if Section(vessel.without_bands_or_plate()) returns wall and bands.are_sound(vessel) {
    result is :drawn(drawn)
      and identical(drawn.figure, figure.draw(vessel, wall))
      and identical(drawn.capacity, capacity.estimate(vessel, wall))
  } else {
    result is :rejected(_)
  }

  // Its place on a plate is sized by these bounds.
  claim if result is :drawn(drawn) { drawn.bounds.just_holds(drawn.figure.points()) }

  cut = Section(vessel.without_bands_or_plate()) catch fault { return :rejected(fault) }

  // The section never sees the bands, so they're checked here, and only once the wall is sound.
  if bands.fault_in(vessel) is some(fault) { return :rejected(fault) }
  drawn = figure.draw(vessel, cut)
  prove every reading in vessel.readings {
    if vessel.remains().survives_at(reading.point().y) and not cut.hole.has(reading.point()) {
      drawn.clay.any(shape => shape.has(reading.point().mirrored()))
    }
  }

  bounds = Bounds.around(drawn.points())
  estimate = capacity.estimate(vessel, cut)
  prove if has_ends and vessel.remains().all_survives(bounds.low, bounds.high) {
    estimate is :milliliters(_) | :unknown(:floor)
  } by {
    prove every vertex in cut.outside { bounds.low <= vertex.point.y <= bounds.high }
    prove every index in 1..cut.outside.size {
      vessel.remains().has_no_edge(cut.outside[index - 1].point.y, cut.outside[index].point.y)
    }
  }

  :drawn(Frozen.of(Drawing { figure: drawn, bounds, capacity: estimate }))
}

// Sound bands change no line, size or capacity, and don't decide whether a vessel is drawn.
pub proof fn bands_change_nothing(vessel: Vessel) {
  require bands.are_sound(vessel)
  claim if of(vessel) returns outcome and of(Vessel { ..vessel, bands: [] }) returns bare {
    if outcome is :drawn(_) or bare is :drawn(_) { identical(outcome, bare) }
  }
}

// Beginning a plate, with any number, changes nothing that's drawn, or whether a vessel is drawn.
pub proof fn plate_starts_change_nothing(vessel: Vessel) {
  spec plain = Vessel { ..vessel, begins_plate: false, plate_number: none }
  claim if of(vessel) returns outcome and of(plain) returns other { identical(outcome, other) }
}
