// The conventional drawing of a vessel: its cut wall on the left, and its outside on the right.
import ./breaks { continuations }
import ./conventions {
  has_base_line, has_rim_line, has_true_pen, is_guess_in, is_honest, is_split_at_edges,
  keeps_out_of, keeps_source, shows_side, starts_with_line_through, touches,
}
import ./elevation
import ./geometry { Point }
import ./left_half { cut_wall }
import ./outline { Vertex, split_at }
import ./right_half { contours, details }
import ./route { visits }
import ./section { Section }
import ./vessel { Vessel }

// They're used in this order, and the dashed ones have to come last.
pub table Pen  | is_dashed: Bool {
  cut          | false
  contour      | false
  detail       | false
  // This is for decoration, which is a figure of its own.
  mark         | false
  guess        | true
  // This shows that the wall went on beyond a break.
  continuation | true
}

claim every pen: Pen { pen.is_dashed == (pen is :guess | :continuation) }

pub data Stroke { from: Vertex, to: Vertex, pen: Pen }

pub data Figure {
  strokes: List<Stroke>,
  // The shapes that are filled with black.
  clay: List<List<Point>>,
}

pub fn draw(vessel: Vessel, section: Section) -> Figure {
  claim is_honest(result, vessel.remains()) and keeps_out_of(result, section.hole)
  claim every shape in result.clay {
    every point in shape { vessel.remains().survives_at(point.y) }
  }

  claim if is_split_at_edges(section.outside, vessel.remains()) {
    every stroke in result.strokes {
      has_true_pen(stroke, vessel.remains()) or is_guess_in(stroke, section.hole)
    }
  }

  claim if vessel.rim != :missing and vessel.base.kind != :missing {
    every stroke in result.strokes { stroke.pen != :continuation }
  }

  claim every vertex in section.outside {
    if vessel.remains().survives_at(vertex.point.y) and not section.hole.has(vertex.point) {
      result.clay.any(shape => shape.has(vertex.point.mirrored()))
    }
  }

  claim every vertex in section.inside + section.outside {
    keeps_source(result.strokes, vertex, section.hole)
  }

  // The claim above covers this, but drawing.of's first claim takes a long search without it.
  claim every vertex in section.outside { touches(result.strokes, vertex.point.mirrored()) }

  claim if visits(section.outside, vessel.profile()) {
    starts_with_line_through(result.strokes, vessel.cut_profile())
  }

  claim if visits(section.outside, vessel.profile()) {
    shows_side(result.strokes, vessel, section.outside)
  }

  claim if vessel.rim != :missing { has_rim_line(result.strokes, vessel) }
  claim if vessel.base.kind != :missing { has_base_line(result.strokes, vessel) }

  Figure { strokes: cut, clay } = cut_wall(vessel, section)
  side = elevation.without_underside(vessel, section.outside)
  spec left = cut
  strokes = cut + contours(vessel, side) + details(vessel, section) + continuations(vessel, section)
  prove strokes[..left.size] == left

  spec line = split_at(side, elevation.turning_levels(side))
  prove if visits(side, vessel.profile()) { visits(line, vessel.profile()) }
  Figure { strokes, clay }
}

pub fn Figure.points(self) -> List<Point> {
  claim every point: Point { result.has(point) == touches(@strokes, point) }

  @strokes.map(stroke => stroke.from.point) + @strokes.map(stroke => stroke.to.point)
}
