// The middle of a pot's bottom, where the cut wall is a guess whatever heights survive.
import ./geometry { Point }
import ./outline { Vertex, is_on_right, is_split, split_at }
import ./route { visits }

// It's all that's nearer the axis than `radius` and no higher than `top`. By default that's
// nothing.
pub data Hole { radius: Int = 0, top: Int = 0 }

// An inside that rises more than this for each 1 outward has turned up into the wall.
const steepest_bottom = 4

// `inside` ends at the middle of the floor. The hole rises with it as far as the radius, but never
// up the wall, so a neck that's as narrow isn't in it.
pub fn Hole.new(radius: Int, floor_top: Int, inside: [Vertex]) -> Hole {
  claim result.radius == radius and result.top >= floor_top

  var top = floor_top
  for index in reverse 1..inside.size {
    (inner, outer) = (inside[index].point, inside[index - 1].point)
    if inner.x >= radius or outer.y - inner.y > steepest_bottom * (outer.x - inner.x) { break }
    top = max(top, (crossing(inner, outer, radius) else outer).y)
  }

  Hole { radius, top }
}

// Where a segment crosses the radius, if it does so between its ends.
fn crossing(from: Point, to: Point, radius: Int) -> Point? {
  claim if result is some(found) {
    min(from.y, to.y) <= found.y <= max(from.y, to.y) and found.x > min(from.x, to.x)
  }

  if not (min(from.x, to.x) < radius < max(from.x, to.x)) { return none }
  Point { x: radius, y: from.y + (to.y - from.y) * (radius - from.x) / (to.x - from.x) }
}

pub fn Hole.has(self, point: Point) -> Bool { point.x.abs() < @radius and point.y <= @top }

// Whether any of the box between two points on one side of the axis is in the hole.
pub fn Hole.meets(self, first: Point, second: Point) -> Bool {
  min(first.x.abs(), second.x.abs()) < @radius and min(first.y, second.y) <= @top
}

// The point is in the hole or on its edge.
pub spec fn Hole.bounds(self, point: Point) -> Bool {
  @radius > 0 and point.x.abs() <= @radius and point.y <= @top + 1
}

// No segment of the line is partly in the hole and partly beyond it.
pub spec fn Hole.splits(self, line: [Vertex]) -> Bool {
  every index in 1..line.size {
    (from, to) = (line[index - 1].point, line[index].point)
    if @meets(from, to) { @bounds(from) and @bounds(to) }
  }
}

// Adds a vertex wherever a line on the right goes into the hole or comes out of it.
pub fn Hole.split(self, line: [Vertex]) -> List<Vertex> {
  claim every vertex in line { result.has(vertex) }
  claim result.size >= line.size
  claim if is_on_right(line) { is_on_right(result) and @splits(result) }
  claim every level: Int {
    if is_split(line, level) { is_split(result, level) }
  }

  claim every points: List<Point> {
    if visits(line, points) { visits(result, points) }
  }

  if @radius == 0 { return line }

  // With a vertex on each side of its top, the black can turn the hole's corner and not cut it.
  leveled = split_at(line, [@top + 1, @top])
  var split = List<Vertex>()
  for index, vertex in leveled {
    invariant split.last() == leveled[..index].last()

    invariant every points: List<Point> {
      if visits(leveled[..index], points) { visits(split, points) }
    }

    if split.last()?.point is some(previous)
        and @meets(previous, vertex.point)
        and crossing(previous, vertex.point, @radius) is some(point) {
      split.push(Vertex { ..vertex, point })
    }

    split.push(vertex)
  }

  split
}

// A click on the hole's outline finds the base.
pub fn Hole.labeled(self, vertex: Vertex) -> Vertex {
  is_on_outline = @radius > 0 and vertex.point.x <= @radius and vertex.point.y <= @top
  if is_on_outline { Vertex { ..vertex, source: :base } } else { vertex }
}

// Moves a corner of the black out to the side of the hole, which gives it an upright edge there.
pub fn Hole.pushed_out(self, point: Point) -> Point {
  if @has(point) { Point { x: -@radius, y: point.y } } else { point }
}
