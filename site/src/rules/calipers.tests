// Ways for the other tests to measure what's drawn. Lengths are in micrometers.
import ./figure { Figure }
import ./geometry { Point }
import ./outline { Vertex, segments }
import ./section { Section }
import ./vector { Vector }
import ./vessel { Mm, Vessel }

pub fn distance_to(line: [Vertex], point: Point) -> F64 {
  segments(line)
      .map(segment => {
        along = Vector.between(segment.from.point, segment.to.point)
        offset = Vector.between(segment.from.point, point)
        offset.minus(along.times((offset.dot(along) / along.dot(along)).clamp(0.0, 1.0))).length()
      })
      .min()
    else panic("a face has a segment")
}

pub fn figure_of(pot: Vessel) -> Figure { figure.draw(pot, Section(pot)) }

// A level line that reaches from the center line, or beyond it, to `end` on the right.
pub data Across { end: Point, is_dashed: Bool }

// These are from the top down.
pub fn lines_across(pot: Vessel) -> List<Across> {
  figure_of(pot).strokes.filter_map(stroke => {
    (from, to) = (stroke.from.point, stroke.to.point)
    if from.y == to.y and from.x <= 0 < to.x {
      Across { end: to, is_dashed: stroke.pen.is_dashed }
    } else {
      none
    }
  })
}

// The heights of those lines, to the nearest tenth of a millimeter.
pub fn levels_of(pot: Vessel, is_dashed: Bool = false) -> List<Mm> {
  lines_across(pot)
    .filter(line => line.is_dashed == is_dashed)
    .map(line => Mm.units((line.end.y + 50).floor_div(100)))
}

// The radii at which the edge of a black shape crosses a level, from the axis outward. The level
// must be between two whole micrometers, so that no corner is on it.
pub fn black_at(shape: [Point], level: F64) -> List<F64> {
  var radii = List<F64>()
  for index, to in shape {
    from = shape[(index + 1) % shape.size]
    if (F64(from.y) < level) != (F64(to.y) < level) {
      radii.push(-F64(from.x) - F64(to.x - from.x) * (level - F64(from.y)) / F64(to.y - from.y))
    }
  }

  radii.sorted_by(radius => radius.to_int_clamped())
}
