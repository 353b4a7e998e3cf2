// The strokes of the outside, and of the rim line and the center line that tie it to the cut.
import ./conventions { has_base_line, has_rim_line, has_true_pen, is_split_at_edges, shows }
import ./elevation
import ./figure { Stroke }
import ./geometry { Point }
import ./inking { cross_no_level, inked, is_inked }
import ./outline { Segment, Vertex, segments, split_at }
import ./remains { Remains }
import ./section { Section }
import ./vessel { Vessel }

pub fn contours(vessel: Vessel, side: [Vertex]) -> List<Stroke> {
  claim is_inked(result, vessel.remains()) and (every stroke in result { stroke.pen != :cut })
  claim if is_split_at_edges(side, vessel.remains()) {
    every stroke in result { has_true_pen(stroke, vessel.remains()) }
  }

  claim if vessel.base.kind != :missing { has_base_line(result, vessel) }
  claim shows(result, split_at(side, elevation.turning_levels(side)), side)

  inked(elevation.silhouette(side) + elevation.base_line(vessel), :contour, vessel.remains())
}

pub fn details(vessel: Vessel, section: Section) -> List<Stroke> {
  claim is_inked(result, vessel.remains()) and (every stroke in result { stroke.pen != :cut })
  claim every stroke in result { has_true_pen(stroke, vessel.remains()) }
  claim if vessel.rim != :missing { has_rim_line(result, vessel) }

  // What survives has no say in which lines there are, and only chooses their pens.
  whole = Vessel { ..vessel.without_bands_or_plate(), extent: :whole }
  level = elevation.rim_line(vessel) + elevation.lines_from_axis(whole)
  inked(level + center_line(section, vessel.remains()), :detail, vessel.remains())
}

fn center_line(section: Section, remains: Remains) -> List<Segment> {
  claim every edge in remains.edges() { cross_no_level(result, edge) }

  top = section.outside[0]
  bottom = section.outside.min_by(vertex => vertex.point.y) else top
  ends = [top, bottom].map(end => Vertex { ..end, point: Point { x: 0, y: end.point.y } })
  segments(split_at(ends, remains.edges()))
}
