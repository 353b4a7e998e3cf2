// Turns a figure into SVG paths on paper, where lengths are millimeters and y runs down.
import ./dashing { Piece }
import ./figure { Figure, Pen, Stroke }
import ./geometry { Bounds, Point, micrometers_per_mm }
import ./vector { Vector, rounded }

// Where a vessel's origin is on the paper, and how many times smaller than life it's drawn.
pub data Projection { x: F64, y: F64, reduction: F64 }

// Centers a drawing on a sheet, as large as leaves a border round it.
pub fn Projection.fitted(bounds: Bounds, width: F64, height: F64, border: F64) -> Projection {
  life_size = Projection { x: 0.0, y: 0.0, reduction: 1.0 }
  across = life_size.length(bounds.width()) / (width - 2.0 * border)
  down = life_size.length(max(bounds.height(), micrometers_per_mm)) / (height - 2.0 * border)
  reduction = max(across, down)
  middle = life_size.length(bounds.low + bounds.high) / 2.0
  Projection { x: width / 2.0, y: height / 2.0 + middle / reduction, reduction }
}

pub fn Projection.length(self, micrometers: Int) -> F64 {
  F64(micrometers) / F64(micrometers_per_mm) / @reduction
}

pub fn Projection.on_paper(self, point: Point) -> (F64, F64) {
  (@x + @length(point.x), @y - @length(point.y))
}

pub fn Projection.on_vessel(self, x: F64, y: F64) -> Point {
  Point { x: rounded((x - @x) / @length(1)), y: rounded((@y - y) / @length(1)) }
}

// These are attributes and not classes, so that a saved plate needs no style sheet.
pub data Shape {
  path: Text,
  is_filled: Bool = false,
  line_width: F64 = 0.0,
  is_dashed: Bool = false,
}

pub fn Shape.fill(self) -> Literal {
  claim (result == "none") != @is_filled

  if @is_filled { "#000" } else { "none" }
}

pub fn Shape.dashes(self) -> Literal {
  claim result == if @is_dashed { "1 0.8" } else { "none" }

  if @is_dashed { dashing.pattern } else { "none" }
}

// The cut has a hairline, since a thicker edge would make its wall look thicker.
table line_width(pen: Pen) -> F64 {
  :cut                    => 0.08
  :mark                   => 0.12
  :detail                 => 0.18
  :guess or :continuation => dashing.line_width
  :contour                => 0.32
}

// It's one of the figure's black shapes, or just the strokes of one solid pen.
spec fn may_be_solid(shape: Shape, figure: Figure, projection: Projection) -> Bool {
  if shape.is_filled {
    shape.line_width == 0.0
      and (any clay in figure.clay { shape.path == path_through(clay, projection) })
  } else {
    any pen: Pen {
      not pen.is_dashed and is_path_of(shape.path, figure, pen, projection)
    }
  }
}

spec fn is_path_of(path: Str, figure: Figure, pen: Pen, projection: Projection) -> Bool {
  path == path_of(pieces_of(strokes_of(figure, pen), projection))
}

pub fn shapes(figure: Figure, projection: Projection) -> List<Shape> {
  // No guess gets into a solid path, and a dashed one is never filled.
  claim every shape in result {
    if shape.is_dashed { not shape.is_filled } else { may_be_solid(shape, figure, projection) }
  }

  // Each solid pen has its path, unless there's nothing in that.
  claim every pen: Pen {
    pen.is_dashed
      or is_path_of("", figure, pen, projection)
      or (any shape in result {
        not shape.is_dashed
          and shape.line_width > 0.0
          and is_path_of(shape.path, figure, pen, projection)
      })
  }

  var drawn =
    figure.clay.map(clay => Shape { path: path_through(clay, projection), is_filled: true })
  var sheet = dashing.Sheet()
  for pen in Pen.all {
    strokes = strokes_of(figure, pen)
    pieces = if pen.is_dashed {
      sheet.add_dashed(pieces_of(lines_across_first(strokes), projection))
    } else {
      sheet.add_solid(pieces_of(strokes, projection))
    }

    drawn.push(Shape {
      path: path_of(pieces),
      line_width: line_width(pen),
      is_dashed: pen.is_dashed,
    })
  }

  drawn.filter(shape => not shape.path.is_empty())
}

fn strokes_of(figure: Figure, pen: Pen) -> List<Stroke> {
  claim every stroke: Stroke {
    result.has(stroke) == (figure.strokes.has(stroke) and stroke.pen == pen)
  }

  figure.strokes.filter(stroke => stroke.pen == pen)
}

// The stroke is level, and the point is on it.
spec fn runs_through(stroke: Stroke, point: Point) -> Bool {
  (from, to) = (stroke.from.point, stroke.to.point)
  from.y == point.y and to.y == point.y and min(from.x, to.x) <= point.x <= max(from.x, to.x)
}

// Each level stroke lies wholly on one of the lines.
spec fn lose_nothing(lines: [Stroke], strokes: [Stroke]) -> Bool {
  every stroke in strokes {
    (from, to) = (stroke.from.point, stroke.to.point)
    from.y != to.y or (any line in lines { runs_through(line, from) and runs_through(line, to) })
  }
}

// Each point of a level line is on one of the strokes, so no line bridges a space between two.
spec fn add_nothing(lines: [Stroke], strokes: [Stroke]) -> Bool {
  every line in lines {
    every point: Point {
      if runs_through(line, point) {
        any stroke in strokes { runs_through(stroke, point) }
      }
    }
  }
}

// A line across the pot keeps even dashes, and a contour that runs into it gives way. A base line
// is both, and is inked just once, since two coats look heavier on a screen.
fn lines_across_first(strokes: [Stroke]) -> List<Stroke> {
  claim lose_nothing(result, strokes) and add_nothing(result, strokes)
  claim every stroke: Stroke {
    if stroke.from.point.y != stroke.to.point.y { result.has(stroke) == strokes.has(stroke) }
  }

  level_lines(strokes).filter(is_line_across) + strokes.filter(stroke => not is_line_across(stroke))
}

// Level strokes that meet are one line to the eye, as an angle's is with the flange beyond it. The
// two halves of a base are kept apart, so that the dashes on the right begin at the axis.
fn level_lines(strokes: [Stroke]) -> List<Stroke> {
  claim lose_nothing(result, strokes) and add_nothing(result, strokes)

  level = strokes.filter(is_level).map(rightward)
  sorted = level.sorted_by(stroke => (-stroke.from.point.y, stroke.from.point.x))
  prove lose_nothing(sorted, strokes) and add_nothing(sorted, strokes)
  prove every line in sorted { is_level(line) and line.from.point.x <= line.to.point.x }
  var lines = List<Stroke>()
  for index, next in sorted {
    invariant every line in lines { is_level(line) and line.from.point.x <= line.to.point.x }
    invariant if lines.last() is some(line) { sorted[..index].any(done => done.from == line.from) }
    invariant lose_nothing(lines, sorted[..index]) and add_nothing(lines, strokes)

    start = next.from.point
    if lines.last()?.to.point is some(end)
        and end.y == start.y
        and end.x >= start.x
        and end.x != 0 {
      if next.to.point.x > end.x { lines[lines.size - 1].to = next.to }
    } else {
      lines.push(next)
    }
  }

  lines
}

fn rightward(stroke: Stroke) -> Stroke {
  if stroke.from.point.x <= stroke.to.point.x { return stroke }
  Stroke { ..stroke, from: stroke.to, to: stroke.from }
}

fn is_level(stroke: Stroke) -> Bool { stroke.from.point.y == stroke.to.point.y }

fn is_line_across(stroke: Stroke) -> Bool {
  (from, to) = (stroke.from.point.x, stroke.to.point.x)
  is_level(stroke) and min(from, to) <= 0 < max(from, to)
}

pub fn path_through(points: [Point], projection: Projection) -> Text {
  if points.is_empty() { return "" }
  "M" + points.map(point => coordinates(spot_of(point, projection))).join("L")
}

pub fn path_along(strokes: [Stroke], projection: Projection) -> Text {
  path_of(pieces_of(strokes, projection))
}

// Pieces that follow on are joined. Otherwise the dashes would begin again at each, and a run of
// short pieces would look solid.
fn path_of(pieces: [Piece]) -> Text {
  var path = "", end: Vector? = none
  for piece in pieces {
    if end != piece.from { path.add("M{coordinates(piece.from)}") }
    path.add("L{coordinates(piece.to)}")
    end = piece.to
  }

  path
}

fn pieces_of(strokes: [Stroke], projection: Projection) -> List<Piece> {
  strokes.map(stroke => Piece {
    from: spot_of(stroke.from.point, projection),
    to: spot_of(stroke.to.point, projection),
  })
}

// This is rounded as it will be written, so that dashes are measured along the line that's printed.
fn spot_of(point: Point, projection: Projection) -> Vector {
  (x, y) = projection.on_paper(point)
  Vector { x: (x * 100.0).round() / 100.0, y: (y * 100.0).round() / 100.0 }
}

type Hundredths = Decimal(2)

fn coordinates(spot: Vector) -> Text {
  "{Hundredths.units(rounded(spot.x * 100.0))} {Hundredths.units(rounded(spot.y * 100.0))}"
}
