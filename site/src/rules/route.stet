// What it means for an outline to go through points in order. None of this is built into the page.
import ./geometry { Point }
import ./outline { Vertex }

// Going along the line, you come to each of the points in turn, with any others in between.
pub spec fn visits(line: [Vertex], points: [Point]) -> Bool {
  goal = points.last() else return true
  end = line.last() else return false
  rest = line[..line.size - 1]
  visits(rest, points) or (end.point == goal and visits(rest, points[..points.size - 1]))
}

// The definition does tell one order from another, and does notice a point that's missed.
pub proof fn order_counts(first: Vertex, second: Vertex) {
  require first.point != second.point
  claim visits([first, second], [first.point, second.point])
  claim not visits([second, first], [first.point, second.point])
  claim not visits([second, second], [first.point, second.point])
}

pub proof fn visits_both(first: [Vertex], early: [Point], second: [Vertex], late: [Point]) {
  require visits(first, early) and visits(second, late)
  claim visits(first + second, early + late)

  if second.size > 0 {
    rest = second[..second.size - 1]
    if visits(rest, late) {
      visits_both(first, early, rest, late)
    } else {
      visits_both(first, early, rest, late[..late.size - 1])
    }
  }
}

// A stretch that has none of the points can be swapped for any other.
pub proof fn visits_by_detour(
  before: [Vertex],
  dropped: [Vertex],
  detour: [Vertex],
  after: [Vertex],
  points: [Point],
) {
  require visits(before + dropped + after, points)
  require every vertex in dropped { not points.has(vertex.point) }
  claim visits(before + detour + after, points)

  if points.size == 0 { return }
  if after.size > 0 {
    rest = after[..after.size - 1]
    if visits(before + dropped + rest, points) {
      visits_by_detour(before, dropped, detour, rest, points)
    } else {
      visits_by_detour(before, dropped, detour, rest, points[..points.size - 1])
    }
  } else {
    visits_without_tail(before, dropped, points)
    visits_both(before, points, detour, [])
  }
}

pub proof fn visits_without_tail(line: [Vertex], tail: [Vertex], points: [Point]) {
  require visits(line + tail, points)
  require every vertex in tail { points.last() != vertex.point }
  claim visits(line, points)

  if tail.size > 0 { visits_without_tail(line, tail[..tail.size - 1], points) }
}

pub proof fn visits_within(before: [Vertex], line: [Vertex], after: [Vertex], points: [Point]) {
  require visits(line, points)
  claim visits(before + line + after, points)

  visits_both(before, [], line, points)
  visits_both(before + line, points, after, [])
}

pub proof fn visits_later(line: [Vertex], points: [Point]) {
  require visits(line, points) and points.size > 0
  claim visits(line, points[1..])

  rest = line[..line.size - 1]
  if visits(rest, points) {
    visits_later(rest, points)
  } else if points.size > 1 {
    visits_later(rest, points[..points.size - 1])
  }
}

pub proof fn visits_in_mirror(line: [Vertex], points: [Point], image: [Vertex], images: [Point]) {
  require visits(line, points) and image.size == line.size and images.size == points.size
  require every index, vertex in line { is_mirrored(vertex.point, image[index].point) }
  require every index, point in points { is_mirrored(point, images[index]) }
  claim visits(image, images)

  if points.size == 0 { return }
  last = line.size - 1
  count = if visits(line[..last], points) { points.size } else { points.size - 1 }
  visits_in_mirror(line[..last], points[..count], image[..last], images[..count])
}

pub spec fn is_mirrored(point: Point, image: Point) -> Bool {
  image.x == -point.x and image.y == point.y
}
