// What's decided about a vessel's bands of decoration before any mark is drawn.
import ./assemblage { Scale }
import ./fault { Fault, Problem }
import ./geometry { micrometers_per_mm }
import ./vessel { Band, Vessel, micrometers, plain }

// No end of the band is above the top reading, or below all of the readings.
spec fn is_on_wall(band: Band, pot: Vessel) -> Bool {
  every end in [band.span.from, band.span.to] {
    pot.readings.first() is some(top)
      and end <= top.height
      and (any reading in pot.readings { reading.height <= end })
  }
}

// One is wholly below the other, though they may touch.
spec fn are_apart(first: Band, second: Band) -> Bool {
  max(first.span.from, first.span.to) <= min(second.span.from, second.span.to)
    or max(second.span.from, second.span.to) <= min(first.span.from, first.span.to)
}

// The band is ignored, or else is on the wall and clear of those before it that aren't.
pub spec fn is_sound(pot: Vessel, index: Int) -> Bool {
  band = pot.bands.get(index) else return false
  band.span.from == band.span.to
    or (is_on_wall(band, pot)
      and (every other in pot.bands[..index] {
        other.span.from == other.span.to or are_apart(band, other)
      }))
}

pub spec fn are_sound(pot: Vessel) -> Bool {
  every index in 0..pot.bands.size { is_sound(pot, index) }
}

// Why a band can't be where it's said to be, if one can't.
pub fn fault_in(pot: Vessel) -> Fault? {
  claim (result is none) == are_sound(pot)

  // It points to the first band that's at fault, and so to the later of two that overlap.
  claim if result is some(found) {
    found.source is some(:band(index))
      and 0 <= index < pot.bands.size
      and not is_sound(pot, index)
      and (every earlier in 0..index { is_sound(pot, earlier) })
  }

  for index in 0..pot.bands.size {
    if problem_with(pot, index) is some(problem) { return Fault { problem, source: :band(index) } }
  }

  none
}

fn problem_with(pot: Vessel, index: Int) -> Problem? {
  proved require 0 <= index < pot.bands.size
  claim (result is none) == is_sound(pot, index)

  band = pot.bands[index]
  if band.is_ignored() { return none }
  top = pot.readings[0].point().y
  bottom = micrometers(pot.lowest_height() else panic("there are readings"))
  if band.span.high() > top or band.span.low() < bottom { return :band_off_wall }
  if pot.bands[..index].any(other => overlap(band, other)) { return :bands_overlap }
  none
}

// This is never so of an ignored band.
fn overlap(first: Band, second: Band) -> Bool {
  max(first.span.low(), second.span.low()) < min(first.span.high(), second.span.high())
}

// At this many times its typed size, each size that the band uses is at least 1 mm on the paper.
pub spec fn prints_clearly(band: Band, times: Int, scale: Scale) -> Bool {
  times * band.width.units >= 10 * scale.reduction
    and (band.kind == :wavy or times * band.height.units >= 10 * scale.reduction)
}

// How many times its typed size a repeat is drawn, so that it doesn't print as a blot.
pub fn coarseness(band: Band, scale: Scale) -> Int {
  claim result >= 1 and prints_clearly(band, result, scale)
  claim every fewer in 1..result { not prints_clearly(band, fewer, scale) }

  finest = if band.kind == :wavy { band.width } else { min(band.width, band.height) }
  (micrometers_per_mm * scale.reduction).ceil_div(micrometers(finest))
}

// A repeat's sizes as they were typed.
pub fn sizes(band: Band) -> Text {
  if band.kind == :wavy { plain(band.width) } else { "{plain(band.width)} × {plain(band.height)}" }
}

// The bands of which some stretch survives, from the top down.
pub fn surviving(pot: Vessel) -> List<Band> {
  claim is_permutation(result, pot.bands.filter(band => pot.remains().reaches_into(band.span)))
  claim every index in 1..result.size { result[index - 1].span.high() >= result[index].span.high() }

  pot.bands
    .filter(band => pot.remains().reaches_into(band.span))
    .sorted_by(band => -band.span.high())
}

// What the catalog says of a band.
pub fn describe(band: Band, scale: Scale) -> Text {
  spec typed = band.kind.term
    + " "
    + plain(band.width)
    + if band.kind == :wavy { "" } else { " × " + plain(band.height) }
  claim result == if prints_clearly(band, 1, scale) { typed } else { typed + " (drawn coarser)" }

  note = if coarseness(band, scale) > 1 { " (drawn coarser)" } else { "" }
  "{band.kind.term} {sizes(band)}{note}"
}
