// Reads readings that were copied from a spreadsheet or a notebook.
import ./vessel { Height, Mm, Radius, Reading, Thickness }

type Hundredths = Decimal(2)

pub type Pasted =
  | readings(List<Reading>)
  | unreadable(line_number: Int)
  | unclear(line_number: Int)
  | wrong_headings(line_number: Int)

// Each line has a height and a radius, and then perhaps a thickness and the word "angle". They may
// run from the top down or from the bottom up, and may have a line of headings.
pub fn parse(text: Str) -> Pasted {
  var readings = List<Reading>()
  for index, line in text.lines() {
    is_heading = readings.is_empty() and not line.bytes.any(byte => byte.is_digit())
    if line.is_blank() or (is_heading and names_the_columns(line)) { continue }
    if is_heading { return :wrong_headings(index + 1) }
    cells = cells_of(line)
    readings.push(reading_from(cells) else return :unreadable(index + 1))
    if cells[..2].any(cell => may_be_thousands(cell)) { return :unclear(index + 1) }
  }

  if readings.size > 1 and readings[0].height < readings[readings.size - 1].height {
    readings.reverse()
  }

  :readings(readings)
}

// Whether these headings say what the columns will be taken for.
fn names_the_columns(line: Str) -> Bool {
  // A unit is joined to its name, since spaces may be what divides the cells.
  words = line.lower_ascii().split(' ').list().filter(word => not word.is_empty())
  cells = cells_of(words.join(" ").replace(" (mm)", "(mm)"))
  names = cells.map(without_unit)
  if names is not ["height", "radius", ..] { return false }
  has_wall = names.get(2) is some("wall" | "thickness")
  names[if has_wall { 3 } else { 2 }..].filter(name => not name.is_empty()) is [] | ["angle"]
}

fn without_unit(heading: Text) -> Text {
  if heading.strip_suffix("(mm)") is some(name) and not name.is_empty() { name } else { heading }
}

// Where tabs or semicolons divide the cells, a comma is part of a number.
fn cells_of(line: Str) -> List<Text> {
  if line.has('\t') or line.has(';') { return trimmed(line.replace("\t", ";").split(';').list()) }

  trimmed(if line.has(',') { line.split(',').list() } else { line.words().list() })
}

fn trimmed(cells: [Str]) -> List<Text> { cells.map(cell => "{cell.trim()}") }

fn reading_from(cells: [Text]) -> Reading? {
  var rest = cells[min(cells.size, 2)..].filter(cell => not cell.is_empty())
  is_angle = rest.last()?.lower_ascii() == "angle"
  if is_angle { _ = rest.pop() }
  wall: Thickness? = match rest {
    [] => none
    [cell] if cell == cells[2] => try Thickness.of(try length(cell))
    else => return none
  }

  Reading {
    height: try Height.of(try length(try cells.get(0))),
    radius: try Radius.of(try length(try cells.get(1))),
    wall,
    is_angle,
  }
}

// Calipers give hundredths, and a formula gives many more digits, which can't change the rounding.
fn length(cell: Str) -> Mm? {
  number = cell.replace(",", ".")
  (whole, after_point) = number.cut('.')
  decimals = after_point else ""
  if not decimals.bytes.all(byte => byte.is_digit()) { return none }
  Mm.from_decimal(try Hundredths.read("{whole}.{decimals.first_bytes(2)}"), :half_up)
}

// "1,200" is 1.2 in some countries' spreadsheets and 1200 in others, and a pot could have either.
fn may_be_thousands(cell: Str) -> Bool {
  (_, after_comma) = cell.cut(',')
  after_comma?.size == 3 and cell.replace(",", "").to_int()?.abs() is some(1000..=2000)
}
