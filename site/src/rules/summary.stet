// The figures that describe a vessel, beside its drawing and in the catalog.
import ./drawing { Outcome }
import ./vessel { Mm, Vessel }

pub data Dimension { size: Mm, is_guessed: Bool }

// Square brackets are the usual mark of something restored.
pub fn Dimension.text(self) -> Text {
  if @is_guessed { "[{vessel.plain(@size)}]" } else { vessel.plain(@size) }
}

// Each is none if the part that it needs is missing, or if the vessel was rejected.
pub data Summary {
  rim_diameter: Dimension? = none,
  base_diameter: Dimension? = none,
  height: Dimension? = none,
  milliliters: F64? = none,
}

pub fn Summary.new(pot: Vessel, outcome: Outcome) -> Summary {
  :drawn(drawn) = outcome else return Summary {}
  (top, bottom) = (pot.readings[0], pot.readings[pot.readings.size - 1])
  (has_rim, has_base) = (pot.rim != :missing, pot.base.kind != :missing)

  var summary = Summary {}
  if has_rim {
    summary.rim_diameter = Dimension { size: top.radius * 2, is_guessed: pot.is_guessed(top) }
  }

  if has_base and bottom.radius > 0 {
    summary.base_diameter = Dimension {
      size: bottom.radius * 2,
      is_guessed: pot.is_guessed(bottom),
    }
  }

  if has_rim and has_base {
    // If the rim and the base don't join, the distance between them is a guess too.
    is_guessed = drawn.capacity is :unknown(_)
    summary.height = Dimension { size: top.height - bottom.height, is_guessed }
  }

  if drawn.capacity is :milliliters(amount) { summary.milliliters = amount }
  summary
}
