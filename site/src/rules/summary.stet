// The figures that describe a vessel, beside its drawing and in the catalog.
import ./drawing { Outcome }
import ./vessel { Mm, Reading, Vessel }

pub data Dimension { size: Mm, is_guessed: Bool }

// Square brackets are the usual mark of something restored.
pub fn Dimension.text(self) -> Text {
  claim if @is_guessed {
    result == "[" + vessel.plain(@size) + "]"
  } else {
    result == vessel.plain(@size)
  }

  if @is_guessed { "[{vessel.plain(@size)}]" } else { vessel.plain(@size) }
}

// Each is none if the part that it needs is missing, or if the vessel was rejected.
pub data Summary {
  rim_diameter: Dimension? = none,
  base_diameter: Dimension? = none,
  height: Dimension? = none,
  milliliters: F64? = none,
}

// It's twice the reading's radius, and is a guess exactly if that height doesn't survive.
spec fn is_diameter_at(found: Dimension?, reading: Reading, pot: Vessel) -> Bool {
  found is some(diameter)
    and diameter.size.units == 2 * reading.radius.units
    and diameter.is_guessed != pot.remains().survives_at(reading.height.units * 100)
}

// The sizes are just those that the vessel has, as they were typed.
pub spec fn describes(sizes: Summary, pot: Vessel, outcome: Outcome) -> Bool {
  :drawn(drawn) = outcome else return identical(sizes, Summary {})
  top = pot.readings.first() else return false
  last = pot.readings.last() else return false
  rim_is_right = if pot.rim == :missing {
    sizes.rim_diameter is none
  } else {
    is_diameter_at(sizes.rim_diameter, top, pot)
  }

  base_is_right = if pot.base.kind == :missing or last.radius == 0 {
    sizes.base_diameter is none
  } else {
    is_diameter_at(sizes.base_diameter, last, pot)
  }

  height_is_right = if pot.rim == :missing or pot.base.kind == :missing {
    sizes.height is none
  } else {
    sizes.height is some(height)
      and height.size.units == top.height.units - last.height.units
      and height.is_guessed == (sizes.milliliters is none and drawn.capacity != :unknown(:floor))
  }

  capacity_is_right = match drawn.capacity {
    :milliliters(amount) => identical(sizes.milliliters, some(amount))
    :unknown(_) => sizes.milliliters is none
  }

  rim_is_right and base_is_right and height_is_right and capacity_is_right
}

// A reader never takes a restored height for a measured one, or finds brackets on a whole pot.
pub proof fn brackets_are_honest(sizes: Summary, pot: Vessel) {
  claim if drawing.of(pot) returns outcome and describes(sizes, pot, outcome) {
    (if sizes.height is some(height) and not height.is_guessed { pot.is_complete() })
      and (if sizes.milliliters is not none { pot.is_complete() and not pot.has_lost_floor() })
      and (if pot.extent == :whole {
        every size in [sizes.rim_diameter, sizes.base_diameter, sizes.height] {
          size?.is_guessed != true
        }
      })
  }
}

pub fn Summary.new(pot: Vessel, outcome: Outcome) -> Summary {
  claim describes(result, pot, outcome)

  :drawn(drawn) = outcome else return Summary {}
  (top, bottom) = (pot.readings[0], pot.readings[pot.readings.size - 1])
  (has_rim, has_base) = (pot.rim != :missing, pot.base.kind != :missing)

  var summary = Summary {}
  if has_rim {
    summary.rim_diameter = Dimension { size: top.radius * 2, is_guessed: pot.is_guessed(top) }
  }

  if has_base and bottom.radius > 0 {
    summary.base_diameter = Dimension {
      size: bottom.radius * 2,
      is_guessed: pot.is_guessed(bottom),
    }
  }

  if has_rim and has_base {
    // If the rim and the base don't join, the distance between them is a guess too. A hole in the
    // floor doesn't part them.
    is_guessed = drawn.capacity is :unknown(lack) and lack != :floor
    summary.height = Dimension { size: top.height - bottom.height, is_guessed }
  }

  if drawn.capacity is :milliliters(amount) { summary.milliliters = amount }
  summary
}
