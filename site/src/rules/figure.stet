// The conventional drawing of a vessel: its cut wall on the left, and its outside on the right.
import ./elevation { is_hidden }
import ./geometry { Point, micrometers_per_mm }
import ./hole { Hole }
import ./outline { Segment, Vertex, is_split, passes_through, segments, split_at }
import ./remains { Remains }
import ./route { visits }
import ./section { Section }
import ./vector { Vector }
import ./vessel { Vessel, is_between }

// They're used in this order, and the dashed ones have to come last.
pub table Pen  | is_dashed: Bool {
  cut          | false
  contour      | false
  detail       | false
  // This is for decoration, which is a figure of its own.
  mark         | false
  guess        | true
  // This shows that the wall went on beyond a break.
  continuation | true
}

claim every pen: Pen { pen.is_dashed == (pen is :guess | :continuation) }

const continuation_length = 10 * micrometers_per_mm

pub data Stroke { from: Vertex, to: Vertex, pen: Pen }

pub data Figure {
  strokes: List<Stroke>,
  // The shapes that are filled with black.
  clay: List<List<Point>>,
}

pub spec fn touches(strokes: [Stroke], point: Point) -> Bool {
  strokes.any(stroke => stroke.from.point == point or stroke.to.point == point)
}

// A stroke ends at this vertex of the wall, on the left, and has the measurement that it came from.
// On a guessed floor, or at its very edge, that's the base.
pub spec fn keeps_source(strokes: [Stroke], vertex: Vertex, hole: Hole) -> Bool {
  strokes.any(stroke => is_image(stroke.from, vertex, hole) or is_image(stroke.to, vertex, hole))
}

spec fn is_image(image: Vertex, vertex: Vertex, hole: Hole) -> Bool {
  is_on_floor = hole.radius > 0 and vertex.point.x <= hole.radius and vertex.point.y <= hole.top
  route.is_mirrored(vertex.point, image.point)
    and image.source == if is_on_floor { outline.Source.base } else { vertex.source }
}

// The first strokes make one line, in which each begins where the last ended, and it goes through
// the points in order. None of them is a line beyond a break.
pub spec fn starts_with_line_through(strokes: [Stroke], points: [Point]) -> Bool {
  any count in 1..=strokes.size { is_line_through(strokes[..count], points) }
}

pub spec fn is_line_through(strokes: [Stroke], points: [Point]) -> Bool {
  strokes.first() is some(first)
    and (every index in 1..strokes.size { strokes[index - 1].to == strokes[index].from })
    and (every stroke in strokes { stroke.pen != :continuation })
    and visits([first.from] + strokes.map(stroke => stroke.to), points)
}

// The outside, as far as the last reading, goes through the readings in order and is drawn.
pub spec fn shows_side(strokes: [Stroke], vessel: Vessel, outside: [Vertex]) -> Bool {
  side = elevation.without_underside(vessel, outside)
  line = split_at(side, elevation.turning_levels(side))
  visits(line, vessel.profile()) and shows(strokes, line, side)
}

// Each stretch of the line has a stroke of the outline, unless the outside hides it.
spec fn shows(strokes: [Stroke], line: [Vertex], outside: [Vertex]) -> Bool {
  every index in 1..line.size {
    (from, to) = (line[index - 1], line[index])
    strokes.any(
      stroke => stroke.from == from and stroke.to == to and stroke.pen is :contour | :guess
    ) or is_hidden(outside, from.point, to.point)
  }
}

// One level stroke joins `end` to `other_x`, and it's solid exactly if its height survives.
pub spec fn has_level_line(strokes: [Stroke], remains: Remains, end: Point, other_x: Int) -> Bool {
  strokes.any(stroke => {
    (from, to) = (stroke.from.point, stroke.to.point)
    from.y == to.y
      and ((from == end and to.x == other_x) or (to == end and from.x == other_x))
      and stroke.pen.is_dashed != remains.covers(end.y, end.y)
  })
}

// Each solid line, and each black shape, lies within the heights of one part that survives.
pub spec fn is_honest(figure: Figure, remains: Remains) -> Bool {
  (every stroke in figure.strokes {
    stroke.pen.is_dashed or remains.covers(stroke.from.point.y, stroke.to.point.y)
  })
    and (every shape in figure.clay {
      every first in shape {
        every second in shape { remains.covers(first.y, second.y) }
      }
    })
}

// Each solid line, and each black shape, is wholly above this level.
pub spec fn is_solid_only_above(figure: Figure, level: Int) -> Bool {
  (every stroke in figure.strokes {
    stroke.pen.is_dashed or (stroke.from.point.y > level and stroke.to.point.y > level)
  })
    and (every shape in figure.clay {
      every point in shape { point.y > level }
    })
}

// Apart from the lines beyond a break, a stroke is solid if all of its heights survive, and
// otherwise it's a guess and none of them do.
pub spec fn has_true_pen(stroke: Stroke, remains: Remains) -> Bool {
  (from, to) = (stroke.from.point.y, stroke.to.point.y)
  match stroke.pen {
    :cut | :contour | :detail | :mark => remains.all_survives(from, to)
    :guess => remains.none_survives(from, to)
    :continuation => true
  }
}

// It's a guess on the left, which goes no further than the edges of the hole.
pub spec fn is_guess_in(stroke: Stroke, hole: Hole) -> Bool {
  (from, to) = (stroke.from.point, stroke.to.point)
  stroke.pen == :guess and from.x <= 0 and to.x <= 0 and hole.bounds(from) and hole.bounds(to)
}

// No corner of the black is in the hole, and no solid line of the cut goes into it.
pub spec fn keeps_out_of(figure: Figure, hole: Hole) -> Bool {
  (every stroke in figure.strokes {
    stroke.pen != :cut or not hole.meets(stroke.from.point, stroke.to.point)
  })
    and (every shape in figure.clay {
      every point in shape { not hole.has(point) }
    })
}

pub spec fn has_rim_line(strokes: [Stroke], vessel: Vessel) -> Bool {
  vessel.readings.first() is some(top)
    and has_level_line(strokes, vessel.remains(), top.point(), -top.point().x)
}

pub spec fn has_base_line(strokes: [Stroke], vessel: Vessel) -> Bool {
  vessel.readings.last() is some(last)
    and (last.radius == 0 or has_level_line(strokes, vessel.remains(), last.point(), 0))
}

pub spec fn is_split_at_edges(line: [Vertex], remains: Remains) -> Bool {
  every edge in remains.edges() { is_split(line, edge) }
}

spec fn cross_no_level(lines: [Segment], level: Int) -> Bool {
  every line in lines { not is_between(line.from.point.y, level, line.to.point.y) }
}

pub fn draw(vessel: Vessel, section: Section) -> Figure {
  claim is_honest(result, vessel.remains()) and keeps_out_of(result, section.hole)
  claim every shape in result.clay {
    every point in shape { vessel.remains().survives_at(point.y) }
  }

  claim if is_split_at_edges(section.outside, vessel.remains()) {
    every stroke in result.strokes {
      has_true_pen(stroke, vessel.remains()) or is_guess_in(stroke, section.hole)
    }
  }

  claim if vessel.rim != :missing and vessel.base.kind != :missing {
    every stroke in result.strokes { stroke.pen != :continuation }
  }

  claim every vertex in section.outside {
    if vessel.remains().survives_at(vertex.point.y) and not section.hole.has(vertex.point) {
      result.clay.any(shape => shape.has(vertex.point.mirrored()))
    }
  }

  claim every vertex in section.inside { touches(result.strokes, vertex.point.mirrored()) }
  claim every vertex in section.outside { touches(result.strokes, vertex.point.mirrored()) }
  claim every vertex in section.inside + section.outside {
    keeps_source(result.strokes, vertex, section.hole)
  }

  claim if visits(section.outside, vessel.profile()) {
    starts_with_line_through(result.strokes, vessel.cut_profile())
  }

  claim if visits(section.outside, vessel.profile()) {
    shows_side(result.strokes, vessel, section.outside)
  }

  claim if vessel.rim != :missing { has_rim_line(result.strokes, vessel) }
  claim if vessel.base.kind != :missing { has_base_line(result.strokes, vessel) }

  Figure { strokes: cut, clay } = cut_wall(vessel, section)
  side = elevation.without_underside(vessel, section.outside)
  spec left = cut
  strokes = cut + contours(vessel, side) + details(vessel, section) + breaks(vessel, section)
  prove strokes[..left.size] == left

  spec line = split_at(side, elevation.turning_levels(side))
  prove if visits(side, vessel.profile()) { visits(line, vessel.profile()) }
  Figure { strokes, clay }
}

fn cut_wall(vessel: Vessel, section: Section) -> Figure {
  claim is_honest(result, vessel.remains()) and is_inked(result.strokes, vessel.remains())
  claim keeps_out_of(result, section.hole)
  claim every stroke in result.strokes {
    has_true_pen(stroke, vessel.remains()) or is_guess_in(stroke, section.hole)
  }

  claim every vertex in section.outside {
    if vessel.remains().survives_at(vertex.point.y) and not section.hole.has(vertex.point) {
      result.clay.any(shape => shape.has(vertex.point.mirrored()))
    }
  }

  claim every vertex in section.inside + section.outside {
    touches(result.strokes, vertex.point.mirrored())
  }

  claim every vertex in section.inside + section.outside {
    keeps_source(result.strokes, vertex, section.hole)
  }

  claim if visits(section.outside, vessel.profile()) {
    is_line_through(result.strokes, vessel.cut_profile())
  }

  edge = cut_edge(vessel, section)
  strokes = cut_strokes(edge, vessel.remains(), section.hole)
  prove every vertex in edge { touches(strokes, vertex.point) }
  prove [strokes[0].from] + strokes.map(stroke => stroke.to) == edge
  Figure { strokes, clay: clay_within(edge, vessel.remains(), section.hole) }
}

// In the hole, the cut is a guess even at a height that survives.
fn cut_strokes(edge: [Vertex], remains: Remains, hole: Hole) -> List<Stroke> {
  proved require edge.size >= 2 and hole.splits(edge)
  proved require every vertex in edge { vertex.point.x <= 0 }
  claim is_inked(result, remains) and result.size == edge.size - 1
  claim every index, stroke in result {
    stroke.from == edge[index] and stroke.to == edge[index + 1]
  }

  claim every stroke in result {
    if hole.meets(stroke.from.point, stroke.to.point) { is_guess_in(stroke, hole) }
  }

  claim if (every level in remains.edges() { is_split(edge, level) }) {
    every stroke in result { has_true_pen(stroke, remains) or is_guess_in(stroke, hole) }
  }

  inked(segments(edge), :cut, remains).map(stroke => {
    if hole.meets(stroke.from.point, stroke.to.point) {
      Stroke { ..stroke, pen: :guess }
    } else {
      stroke
    }
  })
}

fn contours(vessel: Vessel, side: [Vertex]) -> List<Stroke> {
  claim is_inked(result, vessel.remains()) and (every stroke in result { stroke.pen != :cut })
  claim if is_split_at_edges(side, vessel.remains()) {
    every stroke in result { has_true_pen(stroke, vessel.remains()) }
  }

  claim if vessel.base.kind != :missing { has_base_line(result, vessel) }
  claim shows(result, split_at(side, elevation.turning_levels(side)), side)

  inked(elevation.silhouette(side) + elevation.base_line(vessel), :contour, vessel.remains())
}

fn details(vessel: Vessel, section: Section) -> List<Stroke> {
  claim is_inked(result, vessel.remains()) and (every stroke in result { stroke.pen != :cut })
  claim every stroke in result { has_true_pen(stroke, vessel.remains()) }
  claim if vessel.rim != :missing { has_rim_line(result, vessel) }

  // What survives has no say in which lines there are, and only chooses their pens.
  whole = Vessel { ..vessel.undecorated(), extent: :whole }
  level = elevation.rim_line(vessel) + elevation.bands(whole)
  inked(level + center_line(section, vessel.remains()), :detail, vessel.remains())
}

spec fn is_inked(strokes: [Stroke], remains: Remains) -> Bool {
  every stroke in strokes {
    stroke.pen == :guess
      or (stroke.pen != :continuation and remains.covers(stroke.from.point.y, stroke.to.point.y))
  }
}

// What survives is drawn with the pen, and all else as a guess.
fn inked(lines: [Segment], pen: Pen, remains: Remains) -> List<Stroke> {
  proved require pen is :cut | :contour | :detail
  claim is_inked(result, remains)
  claim if (every edge in remains.edges() { cross_no_level(lines, edge) }) {
    every stroke in result { has_true_pen(stroke, remains) }
  }

  claim every line in lines {
    touches(result, line.from.point) and touches(result, line.to.point)
  }

  lines.map(line => {
    survives = remains.covers(line.from.point.y, line.to.point.y)
    Stroke { from: line.from, to: line.to, pen: if survives { pen } else { :guess } }
  })
}

// This goes up the inside and down the outside. It's open at the axis, but closed across a break.
fn cut_edge(vessel: Vessel, section: Section) -> List<Vertex> {
  claim every vertex in section.inside { passes_through(result, vertex.point.mirrored()) }
  claim every vertex in section.outside { passes_through(result, vertex.point.mirrored()) }
  claim every vertex in section.inside + section.outside {
    result.any(image => is_image(image, vertex, section.hole))
  }

  claim result.size >= 2 and (every vertex in result { vertex.point.x <= 0 })
  claim is_split_at_edges(result, vessel.remains()) and section.hole.splits(result)
  claim if visits(section.outside, vessel.profile()) { visits(result, vessel.cut_profile()) }

  var edge = section.inside.reversed() + section.outside
  if vessel.base.kind == :missing { edge.push(edge[0]) }
  right = section.hole.split(split_at(edge, vessel.remains().edges()))
  left = right.map(vertex => section.hole.labeled(vertex).mirrored())
  prove every index, vertex in right { is_image(left[index], vertex, section.hole) }
  prove if visits(section.outside, vessel.profile()) { visits(left, vessel.cut_profile()) } by {
    closing = edge[section.inside.size + section.outside.size..]
    route.visits_within(edge[..section.inside.size], section.outside, closing, vessel.profile())
    route.visits_in_mirror(right, vessel.profile(), left, vessel.cut_profile())
  }

  left
}

fn center_line(section: Section, remains: Remains) -> List<Segment> {
  claim every edge in remains.edges() { cross_no_level(result, edge) }

  top = section.outside[0]
  bottom = section.outside.min_by(vertex => vertex.point.y) else top
  ends = [top, bottom].map(end => Vertex { ..end, point: Point { x: 0, y: end.point.y } })
  segments(split_at(ends, remains.edges()))
}

// The ring gets a vertex wherever it leaves a span, so dropping those beyond it trims the shape.
fn clay_within(edge: [Vertex], remains: Remains, hole: Hole) -> List<List<Point>> {
  claim every shape in result {
    every first in shape {
      not hole.has(first) and (every second in shape { remains.covers(first.y, second.y) })
    }
  }

  claim every vertex in edge {
    if remains.survives_at(vertex.point.y) and not hole.has(vertex.point) {
      result.any(shape => shape.has(vertex.point))
    }
  }

  ring = split_at(edge + edge[..1], remains.edges()).map(vertex => hole.pushed_out(vertex.point))
  match remains.sherds {
    :whole => [ring]
    :parts(spans) => spans.map(span => ring.filter(point => remains.is_on(span, point.y)))
  }
}

fn breaks(vessel: Vessel, section: Section) -> List<Stroke> {
  claim every stroke in result { stroke.pen == :continuation }
  claim if vessel.rim != :missing and vessel.base.kind != :missing { result.is_empty() }

  outer = carried_on(vessel, section, section.outside)
  left = (outer + carried_on(vessel, section, section.inside)).map(line => line.mirrored())
  right = outer.filter_map(line => elevation.past_flange(vessel, line))
  (left + right).map(line => Stroke { from: line.from, to: line.to, pen: :continuation })
}

// A short line beyond each end of a face that's broken off. It's square to the broken edge, since
// the face's own last step may be the side of a groove, a cordon or a flange.
fn carried_on(vessel: Vessel, section: Section, face: [Vertex]) -> List<Segment> {
  (outside, inside) = (section.outside, section.inside)
  var lines = List<Segment>()
  if vessel.rim == :missing { lines.push(beyond(face[0], inside[0], outside[0])) }
  if vessel.base.kind == :missing {
    lines.push(beyond(face[face.size - 1], outside[outside.size - 1], inside[inside.size - 1]))
  }

  lines
}

// The broken edge runs from one corner to the other with the clay on its right.
fn beyond(end: Vertex, corner: Vertex, other_corner: Vertex) -> Segment {
  edge = Vector.between(corner.point, other_corner.point)
  tip = Vector { x: -edge.y, y: edge.x }.with_length(F64(continuation_length)).from(end.point)
  Segment { from: end, to: Vertex { ..end, point: Point { x: max(tip.x, 0), y: tip.y } } }
}

pub fn Figure.points(self) -> List<Point> {
  claim every point: Point { result.has(point) == touches(@strokes, point) }

  @strokes.map(stroke => stroke.from.point) + @strokes.map(stroke => stroke.to.point)
}
