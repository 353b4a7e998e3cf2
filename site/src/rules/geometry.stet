// Points are whole micrometers, so that whether two lines meet has an exact answer.

pub const micrometers_per_mm = 1000

// On a vessel, x is the distance from its axis and y is the height.
pub data Point { x: Int, y: Int }

// The same point on the other side of the axis.
pub fn Point.mirrored(self) -> Point { Point { x: -@x, y: @y } }

// The box round a drawing, which reaches equally far on each side of the axis.
pub data Bounds { radius: Int, low: Int, high: Int }

// It holds all the points, and no smaller one would.
pub spec fn Bounds.just_holds(self, points: [Point]) -> Bool {
  if points.is_empty() { return true }
  (every point in points { point.x.abs() <= @radius and @low <= point.y <= @high })
    and (any point in points { point.x.abs() == @radius })
    and (any point in points { point.y == @low })
    and (any point in points { point.y == @high })
}

pub fn Bounds.around(points: [Point]) -> Bounds {
  claim result.just_holds(points)

  heights = points.map(point => point.y)
  Bounds {
    radius: points.map(point => point.x.abs()).max() else 0,
    low: heights.min() else 0,
    high: heights.max() else 0,
  }
}

pub fn Bounds.width(self) -> Int { 2 * @radius }
pub fn Bounds.height(self) -> Int { @high - @low }

// This is positive if `point` is to the left of the line from `from` to `to`, and zero if it's on
// that line.
pub fn turn(from: Point, to: Point, point: Point) -> Int {
  (to.x - from.x) * (point.y - from.y) - (to.y - from.y) * (point.x - from.x)
}

fn ranges_overlap(a: Int, b: Int, c: Int, d: Int) -> Bool {
  min(a, b) <= max(c, d) and min(c, d) <= max(a, b)
}

fn are_on_one_side(first_turn: Int, second_turn: Int) -> Bool {
  (first_turn > 0 and second_turn > 0) or (first_turn < 0 and second_turn < 0)
}

// Whether the segment from a to b crosses or touches the one from c to d.
pub fn segments_meet(a: Point, b: Point, c: Point, d: Point) -> Bool {
  ranges_overlap(a.y, b.y, c.y, d.y)
    and ranges_overlap(a.x, b.x, c.x, d.x)
    and not are_on_one_side(turn(a, b, c), turn(a, b, d))
    and not are_on_one_side(turn(c, d, a), turn(c, d, b))
}

// Whether the point s/n of the way from a to b is also t/n of the way from c to d.
spec fn is_shared(a: Point, b: Point, c: Point, d: Point, s: Int, t: Int, n: Int) -> Bool {
  n > 0
    and 0 <= s <= n
    and 0 <= t <= n
    and (n - s) * a.x + s * b.x == (n - t) * c.x + t * d.x
    and (n - s) * a.y + s * b.y == (n - t) * c.y + t * d.y
}

// No crossing is missed: two segments that have a point in common are said to meet.
pub proof fn shared_points_are_found(
  a: Point,
  b: Point,
  c: Point,
  d: Point,
  s: Int,
  t: Int,
  n: Int,
) {
  require is_shared(a, b, c, d, s, t, n)
  claim segments_meet(a, b, c, d)

  ends_straddle(a, b, c, d, s, t, n)
  ends_straddle(c, d, a, b, t, s, n)
}

proof fn ends_straddle(a: Point, b: Point, c: Point, d: Point, s: Int, t: Int, n: Int) {
  require is_shared(a, b, c, d, s, t, n)
  claim not are_on_one_side(turn(a, b, c), turn(a, b, d))

  // The shared point is on the line, and its turn is a weighted mean of those of c and d.
  prove (n - t) * turn(a, b, c) + t * turn(a, b, d) == 0
}
