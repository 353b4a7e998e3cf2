// The cut wall, which is the left half of a figure.
import ./conventions {
  has_true_pen, is_guess_in, is_honest, is_image, is_line_through, is_split_at_edges, keeps_out_of,
  keeps_source,
}
import ./figure { Figure, Stroke }
import ./geometry { Point }
import ./hole { Hole }
import ./inking { inked, is_inked }
import ./outline { Vertex, is_split, segments, split_at }
import ./remains { Remains }
import ./route { visits }
import ./section { Section }
import ./vessel { Vessel }

pub fn cut_wall(vessel: Vessel, section: Section) -> Figure {
  claim is_honest(result, vessel.remains()) and is_inked(result.strokes, vessel.remains())
  claim keeps_out_of(result, section.hole)
  claim every stroke in result.strokes {
    has_true_pen(stroke, vessel.remains()) or is_guess_in(stroke, section.hole)
  }

  claim every vertex in section.outside {
    if vessel.remains().survives_at(vertex.point.y) and not section.hole.has(vertex.point) {
      result.clay.any(shape => shape.has(vertex.point.mirrored()))
    }
  }

  claim every vertex in section.inside + section.outside {
    keeps_source(result.strokes, vertex, section.hole)
  }

  claim if visits(section.outside, vessel.profile()) {
    is_line_through(result.strokes, vessel.cut_profile())
  }

  edge = cut_edge(vessel, section)
  strokes = cut_strokes(edge, vessel.remains(), section.hole)
  prove [strokes[0].from] + strokes.map(stroke => stroke.to) == edge
  Figure { strokes, clay: clay_within(edge, vessel.remains(), section.hole) }
}

// This goes up the inside and down the outside. It's open at the axis, but closed across a break.
fn cut_edge(vessel: Vessel, section: Section) -> List<Vertex> {
  claim every vertex in section.inside + section.outside {
    result.any(image => is_image(image, vertex, section.hole))
  }

  claim result.size >= 2 and (every vertex in result { vertex.point.x <= 0 })
  claim is_split_at_edges(result, vessel.remains()) and section.hole.splits(result)
  claim if visits(section.outside, vessel.profile()) { visits(result, vessel.cut_profile()) }

  var edge = section.inside.reversed() + section.outside
  if vessel.base.kind == :missing { edge.push(edge[0]) }
  right = section.hole.split(split_at(edge, vessel.remains().edges()))
  left = right.map(vertex => section.hole.labeled(vertex).mirrored())
  prove every index, vertex in right { is_image(left[index], vertex, section.hole) }
  prove if visits(section.outside, vessel.profile()) { visits(left, vessel.cut_profile()) } by {
    closing = edge[section.inside.size + section.outside.size..]
    route.visits_within(edge[..section.inside.size], section.outside, closing, vessel.profile())
    route.visits_in_mirror(right, vessel.profile(), left, vessel.cut_profile())
  }

  left
}

// In the hole, the cut is a guess even at a height that survives.
fn cut_strokes(edge: [Vertex], remains: Remains, hole: Hole) -> List<Stroke> {
  proved require edge.size >= 2 and hole.splits(edge)
  proved require every vertex in edge { vertex.point.x <= 0 }
  claim is_inked(result, remains) and result.size == edge.size - 1
  claim every index, stroke in result {
    stroke.from == edge[index] and stroke.to == edge[index + 1]
  }

  claim every stroke in result {
    if hole.meets(stroke.from.point, stroke.to.point) { is_guess_in(stroke, hole) }
  }

  claim if (every level in remains.edges() { is_split(edge, level) }) {
    every stroke in result { has_true_pen(stroke, remains) or is_guess_in(stroke, hole) }
  }

  inked(segments(edge), :cut, remains).map(stroke => {
    if hole.meets(stroke.from.point, stroke.to.point) {
      Stroke { ..stroke, pen: :guess }
    } else {
      stroke
    }
  })
}

// The ring gets a vertex wherever it leaves a span, so dropping those beyond it trims the shape.
fn clay_within(edge: [Vertex], remains: Remains, hole: Hole) -> List<List<Point>> {
  claim every shape in result {
    every first in shape {
      not hole.has(first) and (every second in shape { remains.covers(first.y, second.y) })
    }
  }

  claim every vertex in edge {
    if remains.survives_at(vertex.point.y) and not hole.has(vertex.point) {
      result.any(shape => shape.has(vertex.point))
    }
  }

  ring = split_at(edge + edge[..1], remains.edges()).map(vertex => hole.pushed_out(vertex.point))
  match remains.sherds {
    :whole => [ring]
    :parts(spans) => spans.map(span => ring.filter(point => remains.is_on(span, point.y)))
  }
}
