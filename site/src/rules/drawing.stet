// From what was typed to what's drawn. The rules that a drawing keeps come together here.
import ./capacity { Capacity }
import ./fault { Fault }
import ./figure { Figure, has_level_line, is_honest, touches }
import ./geometry { Bounds }
import ./section { Section }
import ./vessel { Vessel }

pub data Drawing { figure: Figure, bounds: Bounds, capacity: Capacity }

// A drawing has hundreds of strokes, so it's shared and not copied.
pub type Outcome = drawn(Frozen<Drawing>) | rejected(Fault)

pub fn of(vessel: Vessel) -> Outcome {
  // The cut wall's outline passes through every reading.
  claim if result is :drawn(drawn) {
    every reading in vessel.readings { touches(drawn.figure.strokes, reading.point().mirrored()) }
  }

  // A rim of any kind has a line from the top reading on one side to that on the other.
  claim if result is :drawn(drawn) and vessel.rim != :missing {
    vessel.readings.first() is some(top)
      and has_level_line(drawn.figure, vessel.extent, top.point(), top.point().mirrored().x)
  }

  // A base of any kind has a line from the last reading to the axis, unless it's round.
  claim if result is :drawn(drawn) and vessel.base.kind != :missing {
    vessel.readings.last() is some(last)
      and (last.radius == 0 or has_level_line(drawn.figure, vessel.extent, last.point(), 0))
  }

  // Nothing that's guessed is drawn solid.
  claim if result is :drawn(drawn) { is_honest(drawn.figure, vessel.extent) }

  cut = Section(vessel) catch fault { return :rejected(fault) }
  drawn = figure.draw(vessel, cut)
  :drawn(Frozen.of(Drawing {
    figure: drawn,
    bounds: Bounds.around(drawn.points()),
    capacity: capacity.estimate(vessel, cut),
  }))
}
