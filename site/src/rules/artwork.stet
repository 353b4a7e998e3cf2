// Turns a figure into SVG paths on paper, where lengths are millimeters and y runs down.
import ./figure { Figure, Pen, Stroke }
import ./geometry { Bounds, Point, micrometers_per_mm }
import ./vector { rounded }

// Where a vessel's origin is on the paper, and how many times smaller than life it's drawn.
pub data Projection { x: F64, y: F64, reduction: F64 }

// Centers a drawing on a sheet, as large as leaves a border round it.
pub fn Projection.fitted(bounds: Bounds, width: F64, height: F64, border: F64) -> Projection {
  life_size = Projection { x: 0.0, y: 0.0, reduction: 1.0 }
  across = life_size.length(bounds.width()) / (width - 2.0 * border)
  down = life_size.length(max(bounds.height(), micrometers_per_mm)) / (height - 2.0 * border)
  reduction = max(across, down)
  middle = life_size.length(bounds.low + bounds.high) / 2.0
  Projection { x: width / 2.0, y: height / 2.0 + middle / reduction, reduction }
}

pub fn Projection.length(self, micrometers: Int) -> F64 {
  F64(micrometers) / F64(micrometers_per_mm) / @reduction
}

pub fn Projection.on_paper(self, point: Point) -> (F64, F64) {
  (@x + @length(point.x), @y - @length(point.y))
}

pub fn Projection.on_vessel(self, x: F64, y: F64) -> Point {
  Point { x: rounded((x - @x) / @length(1)), y: rounded((@y - y) / @length(1)) }
}

// These are attributes and not classes, so that a saved plate needs no style sheet.
pub data Shape {
  path: Text,
  is_filled: Bool = false,
  line_width: F64 = 0.0,
  is_dashed: Bool = false,
}

pub fn Shape.fill(self) -> Literal {
  if @is_filled { "#000" } else { "none" }
}

pub fn Shape.dashes(self) -> Literal {
  if @is_dashed { "1 0.8" } else { "none" }
}

// The cut has a hairline, since a thicker edge would make its wall look thicker.
table line_width(pen: Pen) -> F64 {
  :cut                    => 0.08
  :detail                 => 0.18
  :guess or :continuation => 0.22
  :contour                => 0.32
}

pub fn shapes(figure: Figure, projection: Projection) -> List<Shape> {
  var drawn =
    figure.clay.map(clay => Shape { path: path_through(clay, projection), is_filled: true })
  for pen in Pen.all {
    path = path_along(figure.strokes.filter(stroke => stroke.pen == pen), projection)
    drawn.push(Shape { path, line_width: line_width(pen), is_dashed: pen.is_dashed })
  }

  drawn.filter(shape => not shape.path.is_empty())
}

pub fn path_through(points: [Point], projection: Projection) -> Text {
  if points.is_empty() { return "" }
  "M" + points.map(point => coordinates(point, projection)).join("L")
}

// Strokes that follow on are joined. Otherwise the dashes would begin again at each, and a run of
// short strokes would look solid.
pub fn path_along(strokes: [Stroke], projection: Projection) -> Text {
  var path = "", end: Point? = none
  for stroke in strokes {
    if end != stroke.from.point { path.add("M{coordinates(stroke.from.point, projection)}") }
    path.add("L{coordinates(stroke.to.point, projection)}")
    end = stroke.to.point
  }

  path
}

fn coordinates(point: Point, projection: Projection) -> Text {
  (x, y) = projection.on_paper(point)
  "{x.to_fixed(2)} {y.to_fixed(2)}"
}
