// A band's lines, as if the pot were unrolled. In them x is the distance round from the center line
// and y is the height, in micrometers. They may run past the band, and are cut off later.
import math
import ./vector { Vector, rounded }
import ./vessel { Band, micrometers }

// How far a straight piece may stray from the curve that it stands for.
pub const tolerance = 20.0

pub data Run { from: Vector, to: Vector }

// The band, as far round as anything could be seen, and the size of a repeat.
data Field { top: F64, bottom: F64, reach: F64, width: F64, height: F64 }

// The runs of one line follow each other. Every line that comes within `reach` is there.
pub fn runs(band: Band, coarseness: Int, reach: F64) -> List<Run> {
  field = Field {
    top: F64(band.span.high()),
    bottom: F64(band.span.low()),
    reach,
    width: F64(coarseness * micrometers(band.width)),
    height: F64(coarseness * micrometers(band.height)),
  }

  match band.kind {
    :lattice => field.diagonals(1.0) + field.diagonals(-1.0)
    :falling_right => field.diagonals(1.0)
    :falling_left => field.diagonals(-1.0)
    :rouletting => field.rouletting()
    :wavy => field.wave()
  }
}

// How many steps it takes to cover a length.
fn steps(length: F64, step: F64) -> Int { rounded((length / step).ceil()) }

// Each line goes one width to the right for each height that it falls, or to the left with -1.
fn Field.diagonals(self, direction: F64) -> List<Run> {
  shift = direction * @width * (@top - @bottom) / @height
  first = -steps(max(shift, 0.0), @width)
  List.filled_by(steps(@reach - min(shift, 0.0), @width) - first, index => {
    start = F64(first + index) * @width
    Run { from: Vector { x: start, y: @top }, to: Vector { x: start + shift, y: @bottom } }
  })
}

fn Field.rouletting(self) -> List<Run> {
  var marks = List<Run>()
  for row in 0..steps(@top - @bottom, @height) {
    top = @top - F64(row) * @height
    indent = if row % 2 == 0 { 0.5 } else { 1.0 }
    for column in 0..steps(@reach, @width) {
      x = (F64(column) + indent) * @width
      marks.push(Run { from: Vector { x, y: top }, to: Vector { x, y: top - @height * 2.0 / 3.0 } })
    }
  }

  marks
}

// A run ends at each crest and each trough, so the wave reaches both edges of the band.
fn Field.wave(self) -> List<Run> {
  swing = (@top - @bottom) / 2.0
  per_wave = 2 * steps(math.pi, (8.0 * tolerance / swing).sqrt())
  spots = List.filled_by(per_wave * steps(@reach, @width) + 1, step => {
    turns = F64(step) / F64(per_wave)
    Vector { x: turns * @width, y: @bottom + swing * (1.0 + (2.0 * math.pi * turns).cos()) }
  })

  List.filled_by(spots.size - 1, index => Run { from: spots[index], to: spots[index + 1] })
}
