// Ways for the other tests to measure what's drawn. Lengths are in micrometers.
import ./drawing
import ./fault { Problem }
import ./figure { Figure }
import ./geometry { Point }
import ./outline { Source, Vertex, segments }
import ./vector { Vector }
import ./vessel { Mm, Vessel }

// From a place to the nearest part of the straight line between two points.
pub fn distance_to_piece(from: Point, to: Point, place: Vector) -> F64 {
  along = Vector.between(from, to)
  offset = place.minus(Vector { x: F64(from.x), y: F64(from.y) })
  offset.minus(along.times((offset.dot(along) / along.dot(along)).clamp(0.0, 1.0))).length()
}

pub fn distance_to(line: [Vertex], point: Point) -> F64 {
  place = Vector { x: F64(point.x), y: F64(point.y) }
  distances =
    segments(line).map(piece => distance_to_piece(piece.from.point, piece.to.point, place))
  distances.min() else panic("a face has a segment")
}

pub fn figure_of(pot: Vessel) -> Figure {
  :drawn(drawn) = drawing.of(pot) else panic("it was rejected")
  drawn.figure
}

// Why a vessel isn't drawn, and which measurement that points to.
pub fn rejection_of(pot: Vessel) -> (Problem, Source?)? {
  :rejected(fault) = drawing.of(pot) else return none
  (fault.problem, fault.source)
}

// A level line that reaches from the center line, or beyond it, to `end` on the right.
pub data Across { end: Point, is_dashed: Bool }

// These are from the top down. Every stroke that leaves the center line has to be one.
pub fn lines_across(pot: Vessel) -> List<Across> {
  figure_of(pot).strokes.filter_map(stroke => {
    (from, to) = (stroke.from.point, stroke.to.point)
    if not (from.x <= 0 < to.x) { return none }
    expect from.y == to.y and stroke.pen is :detail | :guess
    Across { end: to, is_dashed: stroke.pen.is_dashed }
  })
}

// The heights of those lines, to the nearest tenth of a millimeter.
pub fn levels_of(pot: Vessel, is_dashed: Bool = false) -> List<Mm> {
  lines_across(pot)
    .filter(line => line.is_dashed == is_dashed)
    .map(line => Mm.units((line.end.y + 50).floor_div(100)))
}

// How far across the straight line between two points is at a level, if it crosses that. Here and
// below, the level must be between two whole micrometers, so that no corner is on it.
pub fn crossing_at(from: Point, to: Point, level: F64) -> F64? {
  if (F64(from.y) < level) == (F64(to.y) < level) { return none }
  F64(from.x) + F64(to.x - from.x) * (level - F64(from.y)) / F64(to.y - from.y)
}

// How far from the axis the outside reaches at a level, or 0 if it doesn't come to that.
pub fn outermost(outside: [Vertex], level: F64) -> F64 {
  var furthest = 0.0
  for index in 1..outside.size {
    if crossing_at(outside[index - 1].point, outside[index].point, level) is some(x) {
      furthest = max(furthest, x)
    }
  }

  furthest
}

// The radii at which the edge of a black shape crosses a level, from the axis outward.
pub fn black_at(shape: [Point], level: F64) -> List<F64> {
  var radii = List<F64>()
  for index, to in shape {
    if crossing_at(shape[(index + 1) % shape.size], to, level) is some(x) { radii.push(-x) }
  }

  radii.sorted_by(radius => radius.to_int_clamped())
}
