// Keeps the gaps in dashed lines clear. SVG dashes each line by itself, from its start, so where
// two run together on the paper, the dashes of one would fill the gaps of the other. Which lines do
// that depends on the scale, so all the lengths here are millimeters on the paper.
import ./vector { Vector }

// The pattern is the two lengths as SVG takes them.
pub const pattern: Literal = "1 0.8"
const dash_length = 1.0
const gap_length = 0.8
const period = dash_length + gap_length

pub const line_width = 0.22

// Two lines run together if they're this close, and within 30 degrees of parallel.
const reach = 2.0 * line_width
const parallel_cosine = 0.866

// No piece of a gap is longer than a dash, so two that start further apart than this can't clash.
const farthest_clash = 2.0 * dash_length + reach

// A dash that would be shorter than this is left out.
const speck_length = 0.1

// A length under this is only an error of rounding.
const slack = 0.001

pub data Piece { from: Vector, to: Vector }

fn Piece.offset(self) -> Vector { @to.minus(@from) }
fn Piece.length(self) -> F64 { @offset().length() }
fn Piece.at(self, distance: F64) -> Vector { @from.plus(@offset().with_length(distance)) }
fn Piece.ends_at(self, spot: Vector) -> Bool { @from == spot or @to == spot }

// A part of a piece or a line, by its distances from the start.
data Stretch { from: F64, to: F64 }

// The part in which a measure is from `low` to `high`, if it's `start` at 0 and grows by `rate`.
fn Stretch.keeping(self, start: F64, rate: F64, low: F64, high: F64) -> Stretch? {
  claim if result is some(kept) and not (@from < 0.0 or @to < 0.0) {
    not (kept.from < 0.0 or kept.to < 0.0)
  }

  if rate == 0.0 {
    return if low <= start <= high { self } else { none }
  }

  (first, second) = ((low - start) / rate, (high - start) / rate)
  kept = Stretch { from: max(@from, min(first, second)), to: min(@to, max(first, second)) }
  if kept.to - kept.from > slack { kept } else { none }
}

fn are_apart(a: F64, b: F64, c: F64, d: F64) -> Bool {
  min(a, b) - max(c, d) > reach or min(c, d) - max(a, b) > reach
}

// The part of this piece that runs together with the other.
fn Piece.beside(self, other: Piece) -> Stretch? {
  claim if result is some(part) { not (part.to < 0.0) }

  if are_apart(@from.y, @to.y, other.from.y, other.to.y) { return none }
  if are_apart(@from.x, @to.x, other.from.x, other.to.x) { return none }
  (heading, along) = (@offset().with_length(1.0), other.offset().with_length(1.0))
  if heading.dot(along).abs() < parallel_cosine { return none }
  (start, across) = (@from.minus(other.from), Vector { x: -along.y, y: along.x })
  whole = Stretch { from: 0.0, to: @length() }
  abreast = try whole.keeping(start.dot(along), heading.dot(along), 0.0, other.length())
  abreast.keeping(start.dot(across), heading.dot(across), -reach, reach)
}

// Pieces that share one run of dashes, and how far along it each of them ends.
data Line { pieces: List<Piece> = [], ends: List<F64> = [] }

fn Line.length(self) -> F64 { @ends.last() else 0.0 }

fn Line.push(edit self, piece: Piece) {
  @ends.push(@length() + piece.length())
  @pieces.push(piece)
}

fn Line.between(self, from: F64, to: F64) -> List<Piece> {
  var part = List<Piece>()
  for index in @ends.partition_point(end => end <= from + slack)..@pieces.size {
    (piece, end) = (@pieces[index], @ends[index])
    start = end - piece.length()
    if max(start, from) >= to - slack { break }
    part.push(Piece {
      from: if from > start + slack { piece.at(from - start) } else { piece.from },
      to: if to < end - slack { piece.at(to - start) } else { piece.to },
    })
  }

  part
}

// The right end of a level line, and how much of the gap after its last dash is still to come.
data OpenEnd { spot: Vector, gap: F64 }

fn OpenEnd.runs_past(self, other: Vector) -> Bool {
  @spot.x > other.x and (@spot.y - other.y).abs() <= reach
}

// The lines of one drawing so far.
pub type Sheet {
  solid: List<Piece>,
  // Each is listed under every square from which a dash could reach it.
  gaps: Map<Int, List<Piece>>,
  open_ends: List<OpenEnd>,
}

pub fn Sheet.new() -> Sheet { Sheet { solid: [], gaps: Map(), open_ends: [] } }

// Solid lines have to be added first. They're drawn as they are.
pub fn Sheet.add_solid(edit self, take pieces: List<Piece>) -> List<Piece> {
  @solid.extend(pieces)
  pieces
}

// Returns the pieces to draw with `pattern`, which has to begin again at each break between them.
// A line is broken where it would fill a gap of an earlier one, and so falls into step with it.
pub fn Sheet.add_dashed(edit self, pieces: [Piece]) -> List<Piece> {
  var drawn = List<Piece>()
  for line in @lines_of(pieces) {
    @carry_gaps_into(line)
    dashes = @place_dashes(line)
    if line.open_end(dashes) is some(end) { @open_ends.push(end) }
    drawn.append(line.parts_for(dashes))
  }

  drawn
}

fn Line.open_end(self, dashes: [Stretch]) -> OpenEnd? {
  last = try @pieces.last()
  if last.from.y != last.to.y or last.from.x > last.to.x { return none }
  OpenEnd { spot: last.to, gap: (try dashes.last()).to + gap_length - @length() }
}

// Where a contour curves smoothly into the end of a level line, as it does round a flange, the two
// look like one line. So the last gap of the level one carries on along the contour, unless a
// longer line runs beside them and sets the step.
fn Sheet.carry_gaps_into(edit self, line: Line) {
  for index, piece in line.pieces {
    rightward = piece.offset().with_length(1.0).x
    if rightward.abs() < parallel_cosine { continue }
    left_end = if rightward > 0.0 { piece.from } else { piece.to }
    gap = @open_ends.first_where(end => end.spot == left_end)?.gap else continue
    if @open_ends.any(end => end.runs_past(left_end)) { continue }
    start = line.ends[index] - (if rightward > 0.0 { piece.length() } else { gap })
    @keep_clear(line.between(start, start + gap))
  }
}

fn Sheet.lines_of(self, pieces: [Piece]) -> List<Line> {
  var lines = List<Line>()
  for index, piece in pieces {
    if index == 0 or not @carries_on(pieces[index - 1].to, piece.from) { lines.push(Line {}) }
    if piece.from != piece.to { lines[lines.size - 1].push(piece) }
  }

  lines
}

// A contour skips a little where the lip of a groove hides it. If its dashes began again each
// time, a row of grooves would have no gaps.
fn Sheet.carries_on(self, end: Vector, start: Vector) -> Bool {
  end == start or (start.minus(end).length() < gap_length and not @is_solid_at(end))
}

fn Sheet.is_solid_at(self, spot: Vector) -> Bool { @solid.any(piece => piece.ends_at(spot)) }

// Each dash stops where it would enter a gap, and a whole gap of its own follows it.
fn Sheet.place_dashes(edit self, line: Line) -> List<Stretch> {
  // Whatever else is on the sheet, a line has at most 1 mm of ink, and then at least 0.8 of none.
  claim every dash in result { dash.to <= dash.from + 1.0 }
  claim every index in 1..result.size { result[index - 1].to + 0.8 <= result[index].from }

  length = @length_to_draw(line)
  var dashes = List<Stretch>(), start = 0.0
  while start < length {
    invariant if dashes.last() is some(last) { start.is_nan() or last.to + 0.8 <= start }

    clash = @first_clash(line.between(start, start + dash_length))
    if clash is some(stretch) and stretch.from < speck_length {
      next = @past_gaps(line, start + stretch.to)
      @keep_clear(line.between(start, next))
      start = next
    } else {
      end = dash_end(start, clash)
      prove min(end, length) <= end
      prove min(end, length) + 0.8 <= end + gap_length
      dashes.push(Stretch { from: start, to: min(end, length) })
      @keep_clear(line.between(end, end + gap_length))
      start = end + gap_length
    }
  }

  dashes
}

fn dash_end(start: F64, clash: Stretch?) -> F64 {
  claim start.is_nan() or start > F64.max_value() or result <= start + 1.0

  if clash is some(stretch) and stretch.from < dash_length { return start + stretch.from }
  start + dash_length
}

// Where a dash can next begin. Gaps that follow on are passed as one, or each line that ran beside
// another would cut them into more slivers for the next to step over.
fn Sheet.past_gaps(self, line: Line, from: F64) -> F64 {
  claim result.is_nan() or from <= result

  var start = from
  while @first_clash(line.between(start, start + dash_length)) is some(clash)
      and clash.from < speck_length {
    start += clash.to
  }

  start
}

// The parts of the line on which `pattern` makes these dashes. Dashes that keep to the pattern are
// left as one line, so that it can still be edited as one in a saved plate.
fn Line.parts_for(self, dashes: [Stretch]) -> List<Piece> {
  var parts = List<Piece>(), first = 0
  for index, dash in dashes {
    next = dashes.get(index + 1)?.from else @length()
    runs_on = dash.to - dash.from > dash_length - slack
      and next - dash.to < gap_length + slack
      and not has_skip(@between(dash.from, next))
    if runs_on and index + 1 < dashes.size { continue }
    parts.append(@between(dashes[first].from, if runs_on { next } else { dash.to }))
    first = index + 1
  }

  parts
}

// A line that would run into a solid one before its first gap was over stops short of it.
fn Sheet.length_to_draw(self, line: Line) -> F64 {
  length = line.length()
  if length < period and line.pieces.last() is some(last) and @is_solid_at(last.to) {
    return max(length - gap_length, length / 2.0)
  }

  length
}

// The paper is ruled into 8 mm squares, so that a dash is only compared with the gaps near it.
fn strip(distance: F64) -> Int { vector.rounded(distance / 8.0) }
fn square(column: Int, row: Int) -> Int { row * 1000 + column }

fn Sheet.keep_clear(edit self, gap: [Piece]) {
  for piece in gap {
    for column in strip(piece.from.x - farthest_clash)..=strip(piece.from.x + farthest_clash) {
      for row in strip(piece.from.y - farthest_clash)..=strip(piece.from.y + farthest_clash) {
        @gaps.get_or_insert(square(column, row), []).push(piece)
      }
    }
  }
}

// The first part of a dash that would be in a gap.
fn Sheet.first_clash(self, dash: [Piece]) -> Stretch? {
  claim if result is some(clash) { not (clash.to < 0.0) }

  origin = (try dash.first()).from
  near = try @gaps.get(square(strip(origin.x), strip(origin.y)))
  var passed = 0.0
  for piece in dash {
    invariant not (passed < 0.0)

    if near.filter_map(gap => piece.beside(gap)).min_by(part => part.from.ordered_bits())
        is some(part) {
      return Stretch { from: passed + part.from, to: passed + part.to }
    }

    passed += piece.length()
  }

  none
}

fn has_skip(pieces: [Piece]) -> Bool {
  for index in 1..pieces.size {
    if pieces[index - 1].to != pieces[index].from { return true }
  }

  false
}
