// An outline is a list of vertices that are joined by straight lines.
import ./geometry { Point, turn }
import ./route { visits }

// The measurement that a part of a drawing comes from. Those in a list go by their positions.
pub type Source = reading(Int) | groove(Int) | band(Int) | base

pub data Vertex { point: Point, source: Source }

pub fn Vertex.mirrored(self) -> Vertex { Vertex { point: @point.mirrored(), source: @source } }

pub data Segment { from: Vertex, to: Vertex }

pub fn Segment.mirrored(self) -> Segment { Segment { from: @from.mirrored(), to: @to.mirrored() } }

pub fn segments(line: [Vertex]) -> List<Segment> {
  claim if line.size >= 2 {
    every vertex in line {
      result.any(segment => segment.from == vertex or segment.to == vertex)
    }
  }

  List.filled_by(max(line.size - 1, 0), index => Segment { from: line[index], to: line[index + 1] })
}

pub fn passes_through(line: [Vertex], point: Point) -> Bool {
  line.any(vertex => vertex.point == point)
}

// The line only gets from one side of this level to the other by way of a vertex that's on it.
pub spec fn is_split(line: [Vertex], level: Int) -> Bool {
  every index in 1..line.size {
    (from, to) = (line[index - 1].point.y, line[index].point.y)
    not (from < level < to or to < level < from)
  }
}

pub spec fn is_on_right(line: [Vertex]) -> Bool {
  every vertex in line { vertex.point.x >= 0 }
}

// Adds a vertex wherever the line crosses one of these levels.
pub fn split_at(line: [Vertex], levels: [Int]) -> List<Vertex> {
  claim every vertex in line { result.has(vertex) }
  claim result.size >= line.size
  claim if is_on_right(line) { is_on_right(result) }
  claim if levels.is_empty() { result == line }
  claim every level in levels { is_split(result, level) }
  claim every level: Int {
    if is_split(line, level) { is_split(result, level) }
  }

  claim every points: List<Point> {
    if visits(line, points) { visits(result, points) }
  }

  var split: List<Vertex> = line
  for level in levels { split = split_at_level(split, level) }
  split
}

fn split_at_level(line: [Vertex], level: Int) -> List<Vertex> {
  claim every vertex in line { result.has(vertex) }
  claim result.size >= line.size
  claim if is_on_right(line) { is_on_right(result) }
  claim is_split(result, level)
  claim every other: Int {
    if is_split(line, other) { is_split(result, other) }
  }

  claim every points: List<Point> {
    if visits(line, points) { visits(result, points) }
  }

  var split = List<Vertex>()
  for index, vertex in line {
    invariant split.last() == line[..index].last()

    invariant every points: List<Point> {
      if visits(line[..index], points) { visits(split, points) }
    }

    if index > 0 and crossing(line[index - 1], vertex, level) is some(found) { split.push(found) }
    split.push(vertex)
  }

  split
}

// Where a segment crosses the level, if it does so between its ends.
pub fn crossing(from: Vertex, to: Vertex, level: Int) -> Vertex? {
  // It's on the segment, to within a micrometer across.
  claim if result is some(found) {
    turn(from.point, to.point, found.point).abs() < (to.point.y - from.point.y).abs()
  }

  claim if result is some(found) { found.point.x >= min(from.point.x, to.point.x) }

  (start, end) = (from.point, to.point)
  if not (min(start.y, end.y) < level < max(start.y, end.y)) { return none }
  x = start.x + (end.x - start.x) * (level - start.y) / (end.y - start.y)
  nearer = if (level - start.y).abs() <= (level - end.y).abs() { from } else { to }
  Vertex { point: Point { x, y: level }, source: nearer.source }
}

pub spec fn always_moves(points: [Point]) -> Bool {
  every index in 1..points.size { points[index - 1] != points[index] }
}

pub spec fn has_no_repeat(line: [Vertex]) -> Bool {
  every later in 0..line.size {
    every earlier in 0..later { line[earlier].point != line[later].point }
  }
}

// Leaves out each vertex that's at the same point as the one before it.
pub fn without_repeats(line: [Vertex]) -> List<Vertex> {
  claim every vertex in line { passes_through(result, vertex.point) }
  claim every level: Int {
    if is_split(line, level) { is_split(result, level) }
  }

  claim every points: List<Point> {
    if visits(line, points) and always_moves(points) { visits(result, points) }
  }

  var kept = List<Vertex>()
  for index, vertex in line {
    invariant every points: List<Point> {
      if visits(line[..index], points) and always_moves(points) { visits(kept, points) }
    }

    if kept.last()?.point != vertex.point { kept.push(vertex) }
  }

  kept
}
