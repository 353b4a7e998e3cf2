// Drawings that have been made already, so that a change to one vessel doesn't redraw the rest.
import ./drawing { Outcome }
import ./vessel { Vessel }

data Kept { vessel: Vessel, outcome: Outcome }

pub type Portfolio { kept: List<Kept> }
  claim every item in @kept { identical(item.outcome, drawing.of(item.vessel)) }

pub fn Portfolio.new() -> Portfolio { Portfolio { kept: [] } }

pub fn Portfolio.outcome_for(self, vessel: Vessel) -> Outcome {
  // A drawing is never out of date.
  claim identical(result, drawing.of(vessel))

  (@kept.first_where(item => item.vessel == vessel) else return drawing.of(vessel)).outcome
}

pub fn Portfolio.refreshed(self, vessels: [Vessel]) -> Portfolio {
  Portfolio { kept: vessels.map(vessel => Kept { vessel, outcome: @outcome_for(vessel) }) }
}
