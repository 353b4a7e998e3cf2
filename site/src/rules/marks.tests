// The marks on generated pots, against a plain model that works out each height by itself.
import math
import random
import ./assemblage { Scale }
import ./builders { band }
import ./calipers { distance_to_piece, outermost }
import ./decoration
import ./drawing
import ./figure { Stroke }
import ./generators { bold_pot, crowded_bowl, ledged_pot, odd_pot }
import ./outline { Vertex }
import ./pots { broken_mortarium, undercut_jar }
import ./section { Section }
import ./vector { Vector }
import ./vessel { Band, Mm, Motif, Vessel }

// The model's lengths are micrometers too.
fn um(length: Mm) -> F64 { F64(length.units) * 100.0 }

const limit = math.pi * 5.0 / 12.0

fn repeat_of(typed: Band, scale: Scale) -> (F64, F64) {
  var times = 1.0
  least = 1000.0 * F64(scale.reduction)
  while times * um(typed.width) < least
      or (typed.kind != :wavy and times * um(typed.height) < least) {
    times += 1.0
  }

  (times * um(typed.width), times * um(typed.height))
}

// How far round the band's lines are at this height, in widths. Whole widths may be added to each.
fn phases(typed: Band, repeat_height: F64, height: F64) -> List<F64> {
  (top, bottom) = (um(max(typed.span.from, typed.span.to)), um(min(typed.span.from, typed.span.to)))
  if not (bottom < height < top) { return [] }
  rows = (top - height) / repeat_height
  turn = (1.0 - 2.0 * (top - height) / (top - bottom)).acos() / (2.0 * math.pi)
  match typed.kind {
    :lattice => [rows, -rows]
    :falling_right => [rows]
    :falling_left => [-rows]
    :wavy => [turn, -turn]
    :rouletting if rows.floor_mod(1.0) > 2.0 / 3.0 => []
    :rouletting => [if rows.floor_mod(2.0) < 1.0 { 0.5 } else { 0.0 }]
  }
}

// How far from the center line a mark should be at this height.
fn model(pot: Vessel, outside: [Vertex], scale: Scale, height: F64) -> List<F64> {
  below = vector.rounded(height.floor())
  in_groove = pot.grooves.any(groove => um(groove.top - groove.width) < height < um(groove.top))
  if in_groove or not pot.remains().covers(below, below + 1) { return [] }
  radius = outermost(outside, height)
  var found = List<F64>()
  for typed in pot.bands {
    (width, repeat_height) = repeat_of(typed, scale)
    for phase in phases(typed, repeat_height, height) {
      var round = width * phase.floor_mod(1.0)
      while round < limit * radius {
        if round > 0.0 { found.push(radius * (round / radius).sin()) }
        round += width
      }
    }
  }

  found
}

fn is_beside(mark: Stroke, x: F64, height: F64) -> Bool {
  distance_to_piece(mark.from.point, mark.to.point, Vector { x, y: height }) < 50.0
}

// It has up to three bands, which touch, and may take in its whole height.
fn decorated(pot: Vessel, seed: u64) -> Vessel {
  var dice = random.new(seed)
  (top, bottom) = (pot.readings[0].height.units, (pot.lowest_height() else 0).units)
  cuts = List.filled_by(2, _ => bottom + dice.below(max(top - bottom, 0) + 1))
  levels = (cuts + [top, bottom]).sorted().map(tenths => Mm.units(tenths))
  bands = List.filled_by(3, index => {
    sizes = List.filled_by(2, _ => Mm.units(10 + dice.below([40, 300, 1991][dice.below(3)])))
    band(
      Motif.all[dice.below(5)],
      levels[index],
      levels[index + 1],
      width: sizes[0],
      height: sizes[1],
    )
  })

  Vessel { ..pot, bands: bands[dice.below(2)..] }
}

fn decorated_pot(seed: u64) -> Vessel {
  pot = match seed % 8 {
    0 | 1 => crowded_bowl(seed)
    2 | 3 => bold_pot(seed)
    4 => if seed % 16 == 4 { broken_mortarium() } else { undercut_jar(0) }
    else => ledged_pot(seed)
  }

  decorated(pot, seed)
}

test "marks are where the model has them, and nowhere else" {
  seed = u64(each(0..200))
  (pot, scale) = (decorated_pot(seed), Scale.all[Int(seed % 7)])
  outcome = drawing.of(pot)
  expect (outcome is :drawn(_)) == (drawing.of(pot.without_bands_or_plate()) is :drawn(_))
  :drawn(drawn) = outcome else return
  (outside, marks) = (Section(pot).outside, decoration.of(pot, outcome, scale).strokes)
  var dice = random.new(seed)
  for _ in 0..40 {
    height = F64(drawn.bounds.low + dice.below(drawn.bounds.height())) + 0.5
    near = marks.filter(mark => {
      (from, to) = (F64(mark.from.point.y), F64(mark.to.point.y))
      min(from, to) - 50.0 < height < max(from, to) + 50.0
    })

    for x in model(pot, outside, scale, height) {
      expect near.any(mark => is_beside(mark, x, height))
    }
  }

  for _ in 0..min(marks.size, 40) {
    mark = marks[dice.below(marks.size)]
    expect is_in_model(pot, outside, scale, mark)
  }
}

// Whether the model has a line within a twentieth of a millimeter of the middle of the mark.
fn is_in_model(pot: Vessel, outside: [Vertex], scale: Scale, mark: Stroke) -> Bool {
  middle = Vector.between(mark.from.point, mark.to.point).times(0.5).from(mark.from.point)
  for step in 0..100 {
    height = F64(middle.y) + (F64(step / 2) + 0.5) * if step % 2 == 0 { 1.0 } else { -1.0 }
    if model(pot, outside, scale, height).any(x => is_beside(mark, x, height)) { return true }
  }

  false
}

test "bands on an odd pot never stop the page" {
  counts = List.filled_by(4000, seed => {
    pot = decorated(odd_pot(u64(seed)), u64(seed))
    decoration.of(pot, drawing.of(pot), :half).strokes.size
  })

  expect counts.count(count => count > 0) > 100
}
