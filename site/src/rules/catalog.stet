// A line for each vessel, which tells a reader where to find its drawing.
import csv
import fields
import ./assemblage { Scale }
import ./bands
import ./capacity
import ./report { Entry, Report }
import ./summary { Dimension, Summary, describes }

pub data Line {
  id: Int,
  number: Int,
  plate: Int,
  form: Text,
  fabric: Text,
  context: Text,
  notes: Text,
  rim_percent: Int?,
  sizes: Summary,
  decoration: Text,
  // Why it isn't drawn, if it isn't.
  problem: Text?,
}

pub Line is fields.Fields

pub fn lines(report: Report) -> List<Line> {
  claim result.size == report.entries.size
  claim every index, line in result {
    entry = report.entries[index]
    line.id == entry.vessel.id and line.number == entry.number and line.plate == entry.plate
  }

  // Each line has its own vessel's sizes, and says so if that isn't drawn.
  claim every index, line in result {
    entry = report.entries[index]
    describes(line.sizes, entry.vessel, entry.outcome)
      and (line.problem is none) == (entry.outcome is :drawn(_))
  }

  // A line has the percentage that was typed if its rim survives, and otherwise has none.
  claim every index, line in result {
    pot = report.entries[index].vessel
    if pot.rim_survives() {
      line.rim_percent == pot.rim_percent.map(percent => Int(percent))
    } else {
      line.rim_percent is none
    }
  }

  // A line describes its own vessel's bands at the scale that the plates use, unless it's rejected.
  claim every index, line in result {
    entry = report.entries[index]
    described = bands.surviving(entry.vessel).map(band => bands.describe(band, report.scale))
    line.decoration == if entry.outcome is :drawn(_) { described.join("; ") } else { "" }
  }

  report.entries.map(entry => line_for(entry, report.scale))
}

fn line_for(entry: Entry, scale: Scale) -> Line {
  vessel = entry.vessel
  Line {
    id: vessel.id,
    number: entry.number,
    plate: entry.plate,
    form: vessel.name(),
    fabric: vessel.fabric,
    context: vessel.context,
    notes: vessel.notes,
    rim_percent: if vessel.has_surviving_rim() {
      vessel.rim_percent.map(percent => Int(percent))
    } else {
      none
    },
    sizes: Summary(vessel, entry.outcome),
    decoration: if entry.outcome is :drawn(_) {
      bands.surviving(vessel).map(band => bands.describe(band, scale)).join("; ")
    } else {
      ""
    },
    problem: if entry.outcome is :rejected(fault) { fault.problem.title } else { none },
  }
}

// Estimated vessel equivalents, in which a whole rim counts as one pot.
pub fn rim_equivalents(catalog: [Line]) -> Text {
  (F64(catalog.sum(line => line.rim_percent else 0)) / 100.0).to_fixed(2)
}

const headings: List<Text> = [
  "No.", "Plate", "Form", "Fabric", "Context", "Rim diameter (mm)", "Rim surviving (%)",
  "Base diameter (mm)", "Height (mm)", "Capacity", "Decoration", "Notes", "Not drawn",
]

pub fn spreadsheet(catalog: [Line]) -> Text {
  var writer = csv.Writer.for_people(',')
  writer.write_row(headings)
  for line in catalog {
    writer.write_row([
      "{line.number}",
      "{line.plate}",
      line.form,
      line.fabric,
      line.context,
      cell(line.sizes.rim_diameter),
      line.rim_percent.map(percent => "{percent}") else "",
      cell(line.sizes.base_diameter),
      cell(line.sizes.height),
      line.capacity(),
      line.decoration,
      line.notes,
      line.problem else "",
    ])
  }

  // Without the byte-order mark, Excel garbles accented names.
  "\u{feff}{writer.take_text()}"
}

pub fn cell(dimension: Dimension?) -> Text { dimension?.text() else "" }
pub fn Line.capacity(self) -> Text { @sizes.milliliters.map(capacity.describe) else "" }
