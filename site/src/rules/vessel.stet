// What the specialist types about one vessel. Nothing here is known to be drawable yet.
import json { Json }
import ./foot
import ./geometry { Point }
import ./remains { Remains }

pub type Mm = Decimal(1)

// The limits leave room for a dolium, the largest Roman pot. Heights can be measured from any
// level, so a rim sherd may have its rim at 0 and the rest below that.
pub type Height = Mm where -2000 <= it <= 2000, "must be from -2000 to 2000 mm"
pub type Radius = Mm where 0 <= it <= 1000, "must be from 0 to 1000 mm"
pub type Thickness = Mm where 0.1 <= it <= 200, "must be from 0.1 to 200 mm"
pub type Repeat = Mm where 1 <= it <= 200, "must be from 1 to 200 mm"
pub type Percent = Int where 1 <= it <= 100, "must be from 1 to 100"
pub type PlateNumber = Int where 1 <= it <= 9999, "must be from 1 to 9999"

pub fn micrometers(length: Mm) -> Int { length.units * 100 }

// A whole number is written without its ".0".
pub fn plain(length: Mm) -> Text { "{length}".replace(".0", "") }

// A point on the outside of the vessel.
pub data Reading {
  height: Height,
  radius: Radius,
  // This is measured square to the surface, as calipers do. It's none on a flange, a cordon or a
  // foot, where the inside doesn't follow the outside.
  wall: Thickness?,
  // Whether the profile turns sharply here, as at a carination.
  is_angle: Bool = false,
}

pub fn Reading.point(self) -> Point {
  claim result.x == @radius.units * 100 and result.y == @height.units * 100

  Point { x: micrometers(@radius), y: micrometers(@height) }
}

// The wall in micrometers, for a reading that's known to have one.
pub fn Reading.thickness(self) -> Int { micrometers(@wall else panic("the wall isn't blank")) }

pub table Rim | label: Str {
  rounded     | "Rounded"
  beaded      | "Beaded"
  flat        | "Flat"
  beveled     | "Beveled"
  missing     | "Missing"
}

pub table BaseKind | label: Str {
  flat             | "Flat"
  domed            | "Domed"
  foot_ring        | "Foot-ring"
  missing          | "Missing"
}

// Each size is kept while the kind doesn't use it, so that trying another kind loses nothing.
pub data Base {
  kind: BaseKind = :missing,
  floor: Thickness = 6,
  // How far the middle of the underside is above the lowest reading.
  recess: Thickness = 4,
  ring_width: Thickness = 5,
  // The floor is a guess from the axis out to this radius. If it's none, that depends on whether
  // the last reading's height survives.
  lost_within: Radius? = none,
}

// A groove round the outside, which runs from `top` down by `width`.
pub data Groove { top: Height, width: Thickness = 2, depth: Thickness = 1 }

pub fn Groove.upper_edge(self) -> Int { micrometers(@top) }
pub fn Groove.lower_edge(self) -> Int { micrometers(@top) - micrometers(@width) }

// The heights between `from` and `to`, which can be in either order. If they're equal it's empty.
pub data Span { from: Height, to: Height }

pub fn Span.low(self) -> Int { micrometers(min(@from, @to)) }
pub fn Span.high(self) -> Int { micrometers(max(@from, @to)) }

pub fn Span.has(self, level: Int) -> Bool {
  spec from = @from.units * 100
  spec to = @to.units * 100
  claim result == (from != to and (from <= level <= to or to <= level <= from))

  @from != @to and @low() <= level <= @high()
}

// The catalog uses the term, which doesn't say which way diagonals fall.
pub table Motif | label: Str                | term: Str {
  lattice       | "Lattice"                 | "Lattice"
  falling_right | "Diagonals falling right" | "Diagonals"
  falling_left  | "Diagonals falling left"  | "Diagonals"
  rouletting    | "Rouletting"              | "Rouletting"
  wavy          | "Wavy line"               | "Wavy line"
}

// Decoration round the outside. It's ignored while its span is empty.
pub data Band {
  kind: Motif = :lattice,
  span: Span,
  // One repeat is this far round the pot, and this far straight down.
  width: Repeat = 10,
  // A wavy line doesn't use this, but keeps it, so that trying another kind loses nothing.
  height: Repeat = 10,
}

pub fn Band.is_ignored(self) -> Bool { @span.from == @span.to }

// How much of the profile survives. The rest is the specialist's guess.
pub type Extent = whole | parts(List<Span>)

// Whether any sherd is at this level, in micrometers. A sherd with no height has no clay in it.
// This uses none of the code that it judges.
pub spec fn Extent.survives_at(self, level: Int) -> Bool {
  match self {
    :whole => true
    :parts(spans) => any span in spans {
      (from, to) = (span.from.units * 100, span.to.units * 100)
      from != to and (from <= level <= to or to <= level <= from)
    }
  }
}

pub spec fn is_between(first: Int, level: Int, second: Int) -> Bool {
  first < level < second or second < level < first
}

pub data Vessel {
  key id: Int,
  form: Text = "",
  fabric: Text = "",
  context: Text = "",
  notes: Text = "",
  // These follow the outside from the top to the bottom, and climb again under an overhang.
  readings: List<Reading> = [],
  rim: Rim = :rounded,
  // How much of the rim's circle survives.
  rim_percent: Percent? = none,
  base: Base = Base {},
  grooves: List<Groove> = [],
  extent: Extent = :whole,
  bands: List<Band> = [],
  // Whether it goes first on a plate, as the first vessel of a phase does.
  begins_plate: Bool = false,
  // The number that she'd like that plate to have. It's kept while the vessel begins no plate.
  plate_number: PlateNumber? = none,
}

pub Vessel is Json

pub fn Vessel.name(self) -> Text {
  if @form.is_blank() { "Unnamed vessel" } else { @form.trim() }
}

// The wall is cut from this, so that it can't depend on the bands, or on where the plates begin.
pub fn Vessel.without_bands_or_plate(self) -> Vessel {
  Vessel { ..self, bands: [], begins_plate: false, plate_number: none }
}

// A duplicate is the same pot, without its say in where the plates begin.
pub fn Vessel.duplicate(self) -> Vessel {
  Vessel { ..self, begins_plate: false, plate_number: none }
}

// This is none if it's blank, or if its field is hidden.
pub fn Vessel.wanted_plate(self) -> PlateNumber? {
  if @begins_plate { @plate_number } else { none }
}

// The measured points in the table's order, as they are on the right and on the left.
pub spec fn Vessel.profile(self) -> [Point] { @readings.map(reading => reading.point()) }

pub spec fn Vessel.cut_profile(self) -> [Point] {
  @readings.map(reading => Point { x: -reading.point().x, y: reading.point().y })
}

// The height of the floor's top at the center line, in micrometers. This uses none of the code that
// it judges.
pub spec fn Vessel.floor_level(self) -> Int? {
  last = try @readings.last()
  floor = if last.radius == 0 { last.wall else @base.floor } else { @base.floor }
  match @base.kind {
    :flat => 100 * (last.height.units + floor.units)
    :domed | :foot_ring => 100 * (last.height.units + @base.recess.units + floor.units)
    :missing => none
  }
}

// This is none if it's blank, or if its field is hidden.
pub fn Vessel.lost_radius(self) -> Radius? {
  if @extent == :whole or @base.kind == :missing { none } else { @base.lost_within }
}

// A radius above 0 has been typed, and its field is showing.
pub spec fn Vessel.has_lost_floor(self) -> Bool {
  @extent != :whole and @base.kind != :missing and @base.lost_within is some(radius) and radius > 0
}

// Unless she says otherwise, a wall sherd that stops short of the last reading has no floor on it.
pub spec fn Vessel.has_guessed_floor(self) -> Bool {
  @base.kind != :missing
    and @base.lost_within is none
    and @readings.last() is some(last)
    and not @extent.survives_at(last.height.units * 100)
}

pub fn Vessel.remains(self) -> Remains {
  claim result.sherds == @extent
  claim if @has_guessed_floor() {
    result.guessed_floor is some(top) and @floor_level() == some(top.units * 100)
  } else {
    result.guessed_floor is none
  }

  typed = Remains { sherds: @extent }
  last = @readings.last() else return typed
  level = micrometers(last.height)
  if @base.lost_within is not none or typed.covers(level, level) { return typed }
  Remains { ..typed, guessed_floor: foot.floor_top(@base, last) }
}

pub spec fn Vessel.is_complete(self) -> Bool {
  @rim != :missing
    and @base.kind != :missing
    and @readings.first() is some(top)
    and @readings.last() is some(last)
    and @remains().all_survives(top.height.units * 100, last.height.units * 100)
}

// With no readings yet, that's only known if nothing is reconstructed.
pub spec fn Vessel.rim_survives(self) -> Bool {
  @rim != :missing
    and (@extent == :whole
      or (@readings.first() is some(top) and @remains().survives_at(top.height.units * 100)))
}

pub fn Vessel.has_surviving_rim(self) -> Bool {
  claim result == @rim_survives()

  if @rim == :missing { return false }
  top = @readings.first() else return @extent == :whole
  not @is_guessed(top)
}

pub fn Vessel.is_guessed(self, reading: Reading) -> Bool {
  claim result != @remains().survives_at(reading.height.units * 100)

  level = micrometers(reading.height)
  not @remains().covers(level, level)
}

// An overhang can't be told from a forgotten reading, so none is ever put between two others.
pub fn Vessel.add_reading(edit self, reading: Reading) {
  spec is_highest = every other in old @readings { other.height < reading.height }
  claim if is_highest { @readings == [reading] + old @readings }
  claim if not is_highest { @readings == old @readings + [reading] }

  // However a profile winds below its rim, typing it from the rim down gives that same profile.
  claim if (old @readings).first() is some(rim) and reading.height <= rim.height {
    @readings == old @readings + [reading]
  }

  goes_last = @readings.any(other => other.height >= reading.height)
  @readings.insert(if goes_last { @readings.size } else { 0 }, reading)
}

pub fn Vessel.sort_by_height(edit self) {
  claim is_permutation(@readings, old @readings)
  claim every index in 1..@readings.size { @readings[index - 1].height >= @readings[index].height }

  // This keeps ties in their order.
  @readings.sort_by(reading => -reading.height.units)
}

// This is below the last reading, if a flange hangs lower than the break.
pub fn Vessel.lowest_height(self) -> Height? {
  @readings.min_by(reading => reading.height.units)?.height
}

// Where a surviving extent starts out, since most drawn sherds are rims.
pub fn Vessel.upper_half(self) -> Span {
  (top, bottom) = (@readings.first()?.height else 0, @lowest_height() else 0)
  Span { from: Mm.units((top.units + bottom.units) / 2), to: top }
}
