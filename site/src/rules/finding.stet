// Goes from a place on a drawing to the measurement that it comes from, and back.
import ./bands
import ./figure { Figure, Stroke }
import ./foot
import ./geometry { Point }
import ./outline { Source, Vertex }
import ./vector { Vector }
import ./vessel { Vessel, plain }

// The center line is a convention, and comes from no measurement.
fn contours(figure: Figure) -> List<Stroke> {
  figure.strokes.filter(stroke => stroke.from.point.x != 0 or stroke.to.point.x != 0)
}

// The source of the nearest contour, if one is within `reach` micrometers.
pub fn source_near(figure: Figure, point: Point, reach: F64) -> Source? {
  strokes = contours(figure)
  nearest = try strokes.min_by(stroke => distance(stroke, point).to_int_clamped())
  if distance(nearest, point) > reach { return none }
  if share_along(nearest, point) < 0.5 { nearest.from.source } else { nearest.to.source }
}

// A band is only found where no contour is, even if one of its marks is nearer.
pub fn source_at(figure: Figure, marks: Figure, point: Point, reach: F64) -> Source? {
  claim if source_near(figure, point, reach) is some(source) { result == source }

  source_near(figure, point, reach) else source_near(marks, point, reach)
}

// How far along the stroke it comes nearest to the point, from 0 to 1.
fn share_along(stroke: Stroke, point: Point) -> F64 {
  along = Vector.between(stroke.from.point, stroke.to.point)
  (Vector.between(stroke.from.point, point).dot(along) / max(along.dot(along), 1.0)).clamp(0.0, 1.0)
}

fn distance(stroke: Stroke, point: Point) -> F64 {
  along = Vector.between(stroke.from.point, stroke.to.point)
  Vector.between(stroke.from.point, point).minus(along.times(share_along(stroke, point))).length()
}

// The contours that lead to this source. Of a stroke between two sources, each has its own half.
pub fn stretch_of(figure: Figure, source: Source) -> List<Stroke> {
  contours(figure).filter_map(stroke => {
    (from, to) = (stroke.from, stroke.to)
    if from.source != source and to.source != source { return none }
    middle = Vertex {
      point: Vector.between(from.point, to.point).times(0.5).from(from.point),
      source,
    }

    Stroke {
      from: if from.source == source { from } else { middle },
      to: if to.source == source { to } else { middle },
      pen: stroke.pen,
    }
  })
}

pub fn name(source: Source) -> Text {
  match source {
    :reading(index) => "Reading {index + 1}"
    :groove(index) => "Groove {index + 1}"
    :band(index) => "Band {index + 1}"
    :base => "Base"
  }
}

// This is none if the vessel has no such measurement.
pub fn describe(vessel: Vessel, source: Source) -> Text? {
  sizes = match source {
    :reading(index) => {
      reading = try vessel.readings.get(index)
      wall = reading.wall.map(thickness => ", wall {plain(thickness)}") else ""
      guess = if vessel.is_guessed(reading) { " (guessed)" } else { "" }
      "height {plain(reading.height)}, radius {plain(reading.radius)}{wall}{guess}"
    }
    :groove(index) => {
      groove = try vessel.grooves.get(index)
      "top {plain(groove.top)}, width {plain(groove.width)}, depth {plain(groove.depth)}"
    }
    :band(index) => {
      band = try vessel.bands.get(index)
      "{band.kind.label.lower_ascii()} {bands.sizes(band)}, from {plain(band.span.from)} to {plain(band.span.to)}"
    }
    :base => "{vessel.base.kind.label.lower_ascii()}, floor {plain(foot.floor_thickness(vessel.base, try vessel.readings.last()))}"
  }

  "{name(source)}: {sizes}"
}
