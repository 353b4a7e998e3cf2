// Numbers the vessels and gives each a place on a plate. The plates and the catalog are both read
// from these entries, so they have no numbers of their own to disagree about.
import ./assemblage { Assemblage, Paper, Scale, Settings }
import ./drawing { Outcome }
import ./geometry { micrometers_per_mm }
import ./packing { Area, Slot, comes_before, is_inside }
import ./portfolio { Portfolio }
import ./vessel { Vessel }

// These are millimeters on the paper.
pub const margin = 15
pub const footer_height = 20
pub const padding = 3
pub const number_height = 8
pub const placeholder_size = 24

// `number` and `plate` are the numbers that are printed, for the vessel and for its plate.
pub data Entry { key number: Int, vessel: Vessel, outcome: Outcome, plate: Int, slot: Slot }

// Whether its plate couldn't have the number that she'd like.
pub fn Entry.is_misnumbered(self) -> Bool {
  claim result == (@vessel.begins_plate and @vessel.plate_number is some(typed) and typed != @plate)

  @vessel.wanted_plate() is some(wanted) and wanted != @plate
}

pub data Report {
  settings: Settings,
  // This is smaller than the settings ask for, if a vessel wouldn't fit on a plate at theirs.
  scale: Scale,
  entries: List<Entry>,
}

// The margins, the caption and the vessel's number leave 36 mm less than the paper's width, and 64
// less than its height.
spec fn is_too_large(outcome: Outcome, scale: Scale, paper: Paper) -> Bool {
  :drawn(drawn) = outcome else return false
  2 * drawn.bounds.radius > (paper.width - 36) * 1000 * scale.reduction
    or drawn.bounds.high - drawn.bounds.low > (paper.height - 64) * 1000 * scale.reduction
}

pub fn Report.new(assemblage: Assemblage, portfolio: Portfolio = Portfolio()) -> Report {
  // Each vessel has one entry, and they're numbered in order.
  claim result.entries.size == assemblage.vessels.size
  claim every index, entry in result.entries {
    entry.vessel == assemblage.vessels[index] and entry.number == index + 1
  }

  claim every entry in result.entries { identical(entry.outcome, drawing.of(entry.vessel)) }

  // Each has room for its drawing at the shared scale, within the margins of the plate it names.
  claim every entry in result.entries {
    entry.slot.size == box_for(entry.outcome, result.scale)
      and is_inside(entry.slot, room_on(assemblage.settings.paper))
  }

  // No two overlap.
  claim every later in 0..result.entries.size {
    every earlier in 0..later {
      comes_before(result.entries[earlier].slot, result.entries[later].slot)
    }
  }

  // Two vessels have the same plate number exactly if they were packed on the same sheet, and the
  // numbers never go down. So no number that she types can print one drawing over another.
  claim every later, entry in result.entries {
    every earlier in 0..later {
      other = result.entries[earlier]
      other.plate <= entry.plate
        and (other.plate == entry.plate) == (other.slot.sheet_index == entry.slot.sheet_index)
    }
  }

  // A vessel that begins a plate is the first on it.
  claim every later, entry in result.entries {
    if entry.vessel.begins_plate {
      every earlier in 0..later { result.entries[earlier].plate < entry.plate }
    }
  }

  // The plates begin at the number that was asked for, by the first vessel or else by the settings.
  claim if result.entries.first() is some(first) {
    if first.vessel.begins_plate and first.vessel.plate_number is some(typed) {
      first.plate == typed
    } else {
      first.plate == assemblage.settings.first_plate
    }
  }

  // A plate gets the number that its vessel wants, if that's above the last. No other is skipped.
  claim every index in 1..result.entries.size {
    (previous, entry) = (result.entries[index - 1], result.entries[index])
    if entry.vessel.begins_plate
        and entry.vessel.plate_number is some(typed)
        and typed > previous.plate {
      entry.plate == typed
    } else if entry.slot.sheet_index == previous.slot.sheet_index {
      entry.plate == previous.plate
    } else {
      entry.slot.sheet_index == previous.slot.sheet_index + 1 and entry.plate == previous.plate + 1
    }
  }

  // The scale is the one that was asked for, or else the largest one below it at which all fit.
  spec asked = assemblage.settings
  claim result.settings == asked and result.scale.reduction >= asked.scale.reduction
  claim every entry in result.entries { not is_too_large(entry.outcome, result.scale, asked.paper) }
  claim every larger: Scale {
    if asked.scale.reduction <= larger.reduction < result.scale.reduction {
      any entry in result.entries { is_too_large(entry.outcome, larger, asked.paper) }
    }
  }

  (settings, vessels) = (assemblage.settings, assemblage.vessels)
  outcomes = vessels.map(vessel => portfolio.outcome_for(vessel))
  scale = shared_scale(outcomes, settings)
  boxes = outcomes.map(outcome => box_for(outcome, scale))
  slots = packing.pack(boxes, vessels.map(vessel => vessel.begins_plate), room_on(settings.paper))
  plates = plate_numbers(vessels, slots, settings.first_plate)
  entries = List.filled_by(vessels.size, index => Entry {
    number: index + 1,
    vessel: vessels[index],
    outcome: outcomes[index],
    plate: plates[index],
    slot: slots[index],
  })

  Report { settings, scale, entries }
}

// The number of each vessel's plate. One that's wanted gives way if it's no higher than the plate
// before, so that no two plates share a number.
fn plate_numbers(vessels: [Vessel], slots: [Slot], first_plate: Int) -> List<Int> {
  proved require slots.size == vessels.size
  proved require every index in 1..slots.size {
    step = slots[index].sheet_index - slots[index - 1].sheet_index
    step == 1 or (step == 0 and not vessels[index].begins_plate)
  }

  claim result.size == vessels.size
  claim if result.first() is some(first) { first == (vessels[0].wanted_plate() else first_plate) }
  claim every index in 1..result.size {
    if vessels[index].wanted_plate() is some(wanted) and wanted > result[index - 1] {
      result[index] == wanted
    } else if slots[index].sheet_index == slots[index - 1].sheet_index {
      result[index] == result[index - 1]
    } else {
      result[index] == result[index - 1] + 1
    }
  }

  claim every later in 0..result.size {
    every earlier in 0..later {
      result[earlier] <= result[later]
        and (result[earlier] == result[later])
          == (slots[earlier].sheet_index == slots[later].sheet_index)
    }
  }

  var numbers = List<Int>()
  for index, vessel in vessels {
    invariant every earlier in 0..index {
      numbers[earlier] <= numbers[index - 1]
        and slots[earlier].sheet_index <= slots[index - 1].sheet_index
        and (numbers[earlier] == numbers[index - 1])
          == (slots[earlier].sheet_index == slots[index - 1].sheet_index)
    }

    if numbers.last() is some(previous) {
      is_new_sheet = slots[index].sheet_index != slots[index - 1].sheet_index
      counted = if is_new_sheet { previous + 1 } else { previous }
      numbers.push(max(counted, vessel.wanted_plate() else counted))
    } else {
      numbers.push(vessel.wanted_plate() else first_plate)
    }
  }

  numbers
}

fn room_on(paper: Paper) -> Area {
  Area { width: paper.width - 2 * margin, height: paper.height - 2 * margin - footer_height }
}

// A rejected vessel keeps a marked place, so that it's missed before the plate goes to press.
fn box_for(outcome: Outcome, scale: Scale) -> Area {
  per_mm = micrometers_per_mm * scale.reduction
  (width, height) = match outcome {
    :drawn(drawn) => (drawn.bounds.width().ceil_div(per_mm), drawn.bounds.height().ceil_div(per_mm))
    :rejected(_) => (placeholder_size, placeholder_size)
  }

  Area { width: width + 2 * padding, height: height + number_height + 2 * padding }
}

fn fits(outcome: Outcome, scale: Scale, paper: Paper) -> Bool {
  claim result != is_too_large(outcome, scale, paper)

  box_for(outcome, scale).fits_in(room_on(paper))
}

fn shared_scale(outcomes: [Outcome], settings: Settings) -> Scale {
  claim result.reduction >= settings.scale.reduction
  claim every outcome in outcomes { not is_too_large(outcome, result, settings.paper) }
  claim every larger: Scale {
    if settings.scale.reduction <= larger.reduction < result.reduction {
      any outcome in outcomes { is_too_large(outcome, larger, settings.paper) }
    }
  }

  Scale.all[Int(settings.scale)..].first_where(
    scale => outcomes.all(outcome => fits(outcome, scale, settings.paper))
  ) else panic("the largest vessel that can be typed fits at the smallest scale")
}

// The entries that are too large for the scale that was asked for.
pub fn Report.oversized(self) -> List<Entry> {
  claim identical(
    result,
    @entries.filter(entry => is_too_large(entry.outcome, @settings.scale, @settings.paper)),
  )

  @entries.filter(entry => not fits(entry.outcome, @settings.scale, @settings.paper))
}

pub fn Report.plates(self) -> List<Int> {
  claim every entry in @entries { result.has(entry.plate) }

  // None is empty.
  claim every plate in result {
    any entry in @entries { entry.plate == plate }
  }

  claim every later in 0..result.size {
    every earlier in 0..later { result[earlier] != result[later] }
  }

  var plates = List<Int>()
  for entry in @entries {
    if not plates.has(entry.plate) { plates.push(entry.plate) }
  }

  plates
}

pub fn Report.on_plate(self, plate: Int) -> List<Entry> {
  claim every entry in @entries {
    result.any(listed => identical(listed, entry)) == (entry.plate == plate)
  }

  claim result.size == @entries.count(entry => entry.plate == plate)

  @entries.filter(entry => entry.plate == plate)
}
