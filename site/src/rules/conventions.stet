// What it means for a figure to keep the rules, in the words that the claims use. None of this is
// built into the page.
import ./elevation { is_hidden }
import ./figure { Figure, Stroke }
import ./geometry { Point }
import ./hole { Hole }
import ./outline { Vertex, is_split, split_at }
import ./remains { Remains }
import ./route { visits }
import ./vessel { Vessel }

pub spec fn touches(strokes: [Stroke], point: Point) -> Bool {
  strokes.any(stroke => stroke.from.point == point or stroke.to.point == point)
}

// A stroke ends at this vertex of the wall, on the left, and has the measurement that it came from.
// On a guessed floor, or at its very edge, that's the base.
pub spec fn keeps_source(strokes: [Stroke], vertex: Vertex, hole: Hole) -> Bool {
  strokes.any(stroke => is_image(stroke.from, vertex, hole) or is_image(stroke.to, vertex, hole))
}

pub spec fn is_image(image: Vertex, vertex: Vertex, hole: Hole) -> Bool {
  is_on_floor = hole.radius > 0 and vertex.point.x <= hole.radius and vertex.point.y <= hole.top
  route.is_mirrored(vertex.point, image.point)
    and image.source == if is_on_floor { outline.Source.base } else { vertex.source }
}

// The first strokes make one line, in which each begins where the last ended, and it goes through
// the points in order. None of them is a line beyond a break.
pub spec fn starts_with_line_through(strokes: [Stroke], points: [Point]) -> Bool {
  any count in 1..=strokes.size { is_line_through(strokes[..count], points) }
}

pub spec fn is_line_through(strokes: [Stroke], points: [Point]) -> Bool {
  strokes.first() is some(first)
    and (every index in 1..strokes.size { strokes[index - 1].to == strokes[index].from })
    and (every stroke in strokes { stroke.pen != :continuation })
    and visits([first.from] + strokes.map(stroke => stroke.to), points)
}

// The outside, as far as the last reading, goes through the readings in order and is drawn.
pub spec fn shows_side(strokes: [Stroke], vessel: Vessel, outside: [Vertex]) -> Bool {
  side = elevation.without_underside(vessel, outside)
  line = split_at(side, elevation.turning_levels(side))
  visits(line, vessel.profile()) and shows(strokes, line, side)
}

// Each stretch of the line has a stroke of the outline, unless the outside hides it.
pub spec fn shows(strokes: [Stroke], line: [Vertex], outside: [Vertex]) -> Bool {
  every index in 1..line.size {
    (from, to) = (line[index - 1], line[index])
    strokes.any(
      stroke => stroke.from == from and stroke.to == to and stroke.pen is :contour | :guess
    ) or is_hidden(outside, from.point, to.point)
  }
}

// One level stroke joins `end` to `other_x`, and it's solid exactly if its height survives.
pub spec fn has_level_line(strokes: [Stroke], remains: Remains, end: Point, other_x: Int) -> Bool {
  strokes.any(stroke => {
    (from, to) = (stroke.from.point, stroke.to.point)
    from.y == to.y
      and ((from == end and to.x == other_x) or (to == end and from.x == other_x))
      and stroke.pen.is_dashed != remains.covers(end.y, end.y)
  })
}

// Each solid line, and each black shape, lies within the heights of one part that survives.
pub spec fn is_honest(figure: Figure, remains: Remains) -> Bool {
  (every stroke in figure.strokes {
    stroke.pen.is_dashed or remains.covers(stroke.from.point.y, stroke.to.point.y)
  })
    and (every shape in figure.clay {
      every first in shape {
        every second in shape { remains.covers(first.y, second.y) }
      }
    })
}

// Each solid line, and each black shape, is wholly above this level.
pub spec fn is_solid_only_above(figure: Figure, level: Int) -> Bool {
  (every stroke in figure.strokes {
    stroke.pen.is_dashed or (stroke.from.point.y > level and stroke.to.point.y > level)
  })
    and (every shape in figure.clay {
      every point in shape { point.y > level }
    })
}

// Apart from the lines beyond a break, a stroke is solid if all of its heights survive, and
// otherwise it's a guess and none of them do.
pub spec fn has_true_pen(stroke: Stroke, remains: Remains) -> Bool {
  (from, to) = (stroke.from.point.y, stroke.to.point.y)
  match stroke.pen {
    :cut | :contour | :detail | :mark => remains.all_survives(from, to)
    :guess => remains.none_survives(from, to)
    :continuation => true
  }
}

// It's a guess on the left, which goes no further than the edges of the hole.
pub spec fn is_guess_in(stroke: Stroke, hole: Hole) -> Bool {
  (from, to) = (stroke.from.point, stroke.to.point)
  stroke.pen == :guess and from.x <= 0 and to.x <= 0 and hole.bounds(from) and hole.bounds(to)
}

// No corner of the black is in the hole, and no solid line of the cut goes into it.
pub spec fn keeps_out_of(figure: Figure, hole: Hole) -> Bool {
  (every stroke in figure.strokes {
    stroke.pen != :cut or not hole.meets(stroke.from.point, stroke.to.point)
  })
    and (every shape in figure.clay {
      every point in shape { not hole.has(point) }
    })
}

pub spec fn has_rim_line(strokes: [Stroke], vessel: Vessel) -> Bool {
  vessel.readings.first() is some(top)
    and has_level_line(strokes, vessel.remains(), top.point(), -top.point().x)
}

pub spec fn has_base_line(strokes: [Stroke], vessel: Vessel) -> Bool {
  vessel.readings.last() is some(last)
    and (last.radius == 0 or has_level_line(strokes, vessel.remains(), last.point(), 0))
}

pub spec fn is_split_at_edges(line: [Vertex], remains: Remains) -> Bool {
  every edge in remains.edges() { is_split(line, edge) }
}
