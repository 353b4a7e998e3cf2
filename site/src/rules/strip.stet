// Wraps a pattern round the pot, one straight stretch of the outline at a time.
import math
import ./geometry { Point }
import ./pattern { Run, tolerance }
import ./vector { Vector, rounded }

// Marks stop this many radians round, which is 75 degrees.
pub const widest_angle = 75.0 * math.pi / 180.0

// A length under this many micrometers is only an error of rounding.
const slack = 0.001

// The part of the right half from `low` up to `high`, where the outline runs straight down from
// `upper` to `lower`.
pub data Strip { upper: Point, lower: Point, high: Int, low: Int }
  where lower.y <= low < high <= upper.y

// The point is level with a stretch of the outline, and between it and the center line.
pub spec fn is_inside(point: Point, upper: Point, lower: Point) -> Bool {
  lower.y < upper.y
    and lower.y <= point.y <= upper.y
    and point.x >= 0
    and (point.x - lower.x) * (upper.y - lower.y) <= (upper.x - lower.x) * (point.y - lower.y)
}

pub spec fn Strip.has(self, point: Point) -> Bool {
  @low <= point.y <= @high and is_inside(point, @upper, @lower)
}

// The corners of the part of a run that shows in this strip.
pub fn Strip.wrap(self, run: Run) -> List<Point> {
  claim every point in result { @has(point) }

  Run { from, to } = @clip(run) else return []
  (near, far) = (@radius_at(from.y), @radius_at(to.y))
  turn = angle_of(to.x, far) - angle_of(from.x, near)
  count = rounded((turn.abs() * (max(near, far) / (8.0 * tolerance)).sqrt()).ceil())

  // Each step turns through the same angle, so they're shorter where the pot is narrower.
  var spots: List<Vector> = [from]
  for step in 1..count {
    (done, left) = (F64(step) * near, F64(count - step) * far)
    spots.push(from.plus(to.minus(from).times(done / (done + left))))
  }

  spots.push(to)
  spots.map(spot => @place(spot))
}

fn Strip.clip(self, run: Run) -> Run? {
  below_top = try keeping(run, spot => F64(@high) - spot.y)
  level = try keeping(below_top, spot => spot.y - F64(@low))
  on_right = try keeping(level, spot => spot.x)
  keeping(on_right, spot => widest_angle * @radius_at(spot.y) - spot.x)
}

// The part of a run in which a margin that changes evenly along it isn't negative.
fn keeping(run: Run, margin: fn(Vector) -> F64) -> Run? {
  (first, last) = (margin(run.from), margin(run.to))
  if first >= 0.0 and last >= 0.0 { return run }
  if first < 0.0 and last < 0.0 { return none }
  edge = run.from.plus(run.to.minus(run.from).times(first / (first - last)))
  if first < 0.0 { Run { ..run, from: edge } } else { Run { ..run, to: edge } }
}

fn Strip.radius_at(self, height: F64) -> F64 {
  share = (height - F64(@lower.y)) / F64(@upper.y - @lower.y)
  F64(@lower.x) + F64(@upper.x - @lower.x) * share
}

// At the tip of a round base there's no way round. Near it, a micrometer's rounding is a wide
// angle.
fn angle_of(distance: F64, radius: F64) -> F64 {
  if radius < 1.0 { 0.0 } else { min(distance / radius, widest_angle) }
}

// Where a spot on the pot is drawn. Whatever the sums before this gave, no point leaves the strip.
fn Strip.place(self, spot: Vector) -> Point {
  claim @has(result)

  // On a nearly level stretch, a micrometer the other way could be far more than 75 degrees round.
  level = if @upper.x > @lower.x { (spot.y - slack).ceil() } else { (spot.y + slack).floor() }
  y = level.to_int(@low, @high) else panic("the run was clipped to the strip")
  radius = @lower.x + ((@upper.x - @lower.x) * (y - @lower.y)).floor_div(@upper.y - @lower.y)
  across = F64(radius) * angle_of(spot.x, F64(radius)).sin()
  Point { x: across.round().to_int(0, radius) else panic("it's at most 75 degrees round"), y }
}
