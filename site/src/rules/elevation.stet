// What can be seen of a vessel from outside, which is the right half of its drawing.
import ./geometry { Point }
import ./grooves
import ./lip { Lip }
import ./outline {
  Segment, Vertex, crossing, has_no_repeat, is_split, segments, split_at, without_repeats,
}
import ./route { visits }
import ./vector { Vector }
import ./vessel { Vessel, is_between, micrometers }
import ./wall { Faces, vertex_of }

// The cosine of 35 degrees. A sharper bend than that shows as a line round the pot.
const sharp_bend = 0.82

// The stretch from `upper` down to `lower` passes further from the axis than the spot does. The
// spot's coordinates are doubled, so that it can be halfway between two points.
spec fn passes_outside(upper: Point, lower: Point, twice_x: Int, twice_y: Int) -> Bool {
  upper.y > lower.y
    and 2 * lower.y <= twice_y <= 2 * upper.y
    and (upper.x - lower.x) * (twice_y - 2 * lower.y)
      > (twice_x - 2 * lower.x) * (upper.y - lower.y)
}

// The pot is wider than the spot halfway between two points, both just above it and just below.
pub spec fn is_hidden(outside: [Vertex], first: Point, second: Point) -> Bool {
  (twice_x, twice_y) = (first.x + second.x, first.y + second.y)
  (any index in 1..outside.size {
    passes_outside(outside[index - 1].point, outside[index].point, twice_x, twice_y)
      and 2 * outside[index - 1].point.y > twice_y
  })
    and (any index in 1..outside.size {
      passes_outside(outside[index - 1].point, outside[index].point, twice_x, twice_y)
        and 2 * outside[index].point.y < twice_y
    })
}

// Whatever is beyond the last reading is under the pot, where it can't be seen from the side.
pub fn without_underside(vessel: Vessel, outside: [Vertex]) -> List<Vertex> {
  claim result.size <= outside.size and result == outside[..result.size]
  claim if visits(outside, vessel.profile()) and has_no_repeat(outside) {
    visits(result, vessel.profile())
  }

  last = vessel.readings[vessel.readings.size - 1].point()
  end = outside.find_where(vertex => vertex.point == last) else panic("it has every reading")
  prove if visits(outside, vessel.profile()) and has_no_repeat(outside) {
    visits(outside[..end + 1], vessel.profile())
  } by {
    route.visits_without_tail(outside[..end + 1], outside[end + 1..], vessel.profile())
  }

  outside[..end + 1]
}

// This alone crosses to the left, where it ties the section to the rest of the drawing.
pub fn rim_line(vessel: Vessel) -> List<Segment> {
  if vessel.rim == :missing { return [] }
  crown = vertex_of(vessel, 0)
  [Segment { from: crown.mirrored(), to: crown }]
}

// From the side, every kind of base ends in a level line, unless it's round.
pub fn base_line(vessel: Vessel) -> List<Segment> {
  last = vessel.readings.size - 1
  edge = vertex_of(vessel, last)
  if vessel.base.kind == :missing or edge.point.x == 0 { return [] }

  // Under a hollow base, all of the line is the edge that the last reading measures.
  source: outline.Source = if vessel.base.kind == :flat { :base } else { edge.source }
  [Segment { from: edge, to: Vertex { point: Point { x: 0, y: edge.point.y }, source } }]
}

// The parts of the outside that no overhang hides.
pub fn silhouette(outside: [Vertex]) -> List<Segment> {
  claim every level: Int {
    if is_split(outside, level) {
      every segment in result {
        not is_between(segment.from.point.y, level, segment.to.point.y)
      }
    }
  }

  // A stretch is only left out if it's hidden.
  spec line = split_at(outside, turning_levels(outside))
  claim every index in 1..line.size {
    (from, to) = (line[index - 1], line[index])
    result.has(Segment { from, to }) or is_hidden(outside, from.point, to.point)
  }

  levels = turning_levels(outside)
  stretches = segments(split_at(outside, levels))
  if levels.is_empty() { return stretches }
  stretches.filter(segment => is_in_sight(outside, segment.from.point, segment.to.point))
}

pub fn turning_levels(outside: [Vertex]) -> List<Int> {
  var levels = List<Int>()
  for index in 1..outside.size - 1 {
    if turns_back(outside, index) { levels.push(outside[index].point.y) }
  }

  levels
}

// The part of a line beyond the break that shows, if a flange hangs down in front of it.
pub fn past_flange(vessel: Vessel, line: Segment) -> Segment? {
  (end, hem) = ((try vessel.readings.last()).point(), micrometers(try vessel.lowest_height()))
  if line.from.point != end or hem == end.y { return line }
  Segment { from: try crossing(line.from, line.to, hem), to: line.to }
}

// The level lines that the base and each angle and groove make across the pot.
pub fn lines_from_axis(vessel: Vessel) -> List<Segment> {
  claim every line in result {
    line.from.point.y == line.to.point.y and line.from.point.x == 0
  }

  // The angles are found before the wall is cut up, since the edge of a sherd or a groove may leave
  // a step that's too short to have a true direction.
  Faces { outside: plain, lip: rim, .. } = wall.faces(vessel)
  angles = angles_of(vessel, rim, without_underside(vessel, without_repeats(plain)))
  outside = without_underside(vessel, without_repeats(grooves.cut_all(plain, vessel.grooves)))

  var lines = List<Segment>()
  for index, vertex in outside {
    groove = groove_with_edge(outside, index)
    is_edge = groove is not none or angles.has(vertex.point)
    is_on_rim_line = index == 0 and vessel.rim != :missing
    if is_edge
        and not is_on_rim_line
        and vertex.point.x > 0
        and is_in_sight(outside, vertex.point, vertex.point) {
      to = Vertex { ..vertex, source: groove else vertex.source }
      lines.push(Segment { from: Vertex { ..to, point: Point { x: 0, y: to.point.y } }, to })
    }
  }

  // A click finds the first of the lines that share a level.
  lines.sorted_by(
    line => (-line.to.point.y, not is_ticked_angle(vessel, line.to.point), line.to.point.x)
  )
}

// The edges of a groove belong to the wall, but the lines that they make belong to the groove.
fn groove_with_edge(outside: [Vertex], index: Int) -> outline.Source? {
  if outside[index].source is :groove(_) { return none }
  neighbors = outside[max(index - 1, 0)..min(index + 2, outside.size)]
  neighbors.first_where(vertex => vertex.source is :groove(_))?.source
}

fn angles_of(vessel: Vessel, rim: Lip, outside: [Vertex]) -> List<Point> {
  var angles = List<Point>()
  for index in 1..outside.size {
    if is_angle(vessel, rim, outside, index) { angles.push(outside[index].point) }
  }

  angles
}

fn is_angle(vessel: Vessel, rim: Lip, outside: [Vertex], index: Int) -> Bool {
  if index == outside.size - 1 { return not base_line(vessel).is_empty() }
  point = outside[index].point
  arriving = Vector.between(outside[index - 1].point, point).with_length(1.0)
  leaving = Vector.between(point, outside[index + 1].point).with_length(1.0)
  is_sharp = arriving.dot(leaving) < sharp_bend
    and not (outside[index].source is :reading(near) and rim.is_smooth_at(vessel, near))
  is_sharp or turns_back(outside, index) or is_ticked_angle(vessel, point)
}

fn is_ticked_angle(vessel: Vessel, point: Point) -> Bool {
  vessel.readings.any(reading => reading.is_angle and reading.point() == point)
}

// Whether the outside begins or stops climbing here.
fn turns_back(outside: [Vertex], index: Int) -> Bool {
  level = outside[index].point.y
  (outside[index - 1].point.y < level) != (level < outside[index + 1].point.y)
}

// Whether the spot that's halfway between two points can be seen. It's hidden only if the pot is
// wider both just above it and just below, so what's level with the edge of a flange still shows.
fn is_in_sight(outside: [Vertex], first: Point, second: Point) -> Bool {
  claim result or is_hidden(outside, first, second)

  (twice_x, twice_y) = (first.x + second.x, first.y + second.y)
  var is_wider_above = false, is_wider_below = false
  for index in 1..outside.size {
    (from, to) = (outside[index - 1].point, outside[index].point)
    if from.y > to.y and 2 * to.y <= twice_y <= 2 * from.y {
      twice_reach = 2 * to.x + (from.x - to.x) * (twice_y - 2 * to.y) / (from.y - to.y)

      // A vertex that was added at a level may have been rounded by a micrometer.
      if twice_reach > twice_x + 4 {
        if 2 * from.y > twice_y { is_wider_above = true }
        if 2 * to.y < twice_y { is_wider_below = true }
      }
    }
  }

  not (is_wider_above and is_wider_below)
}
