// The marks of a vessel's bands. They're a figure of their own, which is laid over the drawing, so
// they have no say in its size, its dashes or what a click on it finds.
import ./assemblage { Scale }
import ./bands
import ./drawing { Outcome }
import ./figure { Figure, Stroke }
import ./geometry { Point }
import ./outline { Source, Vertex }
import ./pattern { Run }
import ./strip { Strip, is_inside, widest_angle }
import ./vessel { Band, Groove, Vessel }

// Both points, and so all that's between them, are within one solid stretch of the outline.
spec fn is_in_outline(from: Point, to: Point, drawn: Figure) -> Bool {
  any stroke in drawn.strokes {
    (upper, lower) = (stroke.from.point, stroke.to.point)
    stroke.pen == :contour and is_inside(from, upper, lower) and is_inside(to, upper, lower)
  }
}

// No height from `low` to `high` is between the edges of a groove.
spec fn is_clear_of(grooves: [Groove], low: Int, high: Int) -> Bool {
  every groove in grooves {
    low >= 100 * groove.top.units or high <= 100 * (groove.top.units - groove.width.units)
  }
}

spec fn is_open(band: Band, grooves: [Groove], low: Int, high: Int) -> Bool {
  band.span.low() <= low and high <= band.span.high() and is_clear_of(grooves, low, high)
}

// The mark is solid, in the outline, within the band that a click on it finds, and in no groove.
spec fn is_in_place(mark: Stroke, pot: Vessel, drawn: Figure) -> Bool {
  (from, to) = (mark.from.point, mark.to.point)
  mark.pen == :mark
    and is_in_outline(from, to, drawn)
    and mark.from.source is :band(index)
    and mark.to.source == mark.from.source
    and pot.bands.get(index) is some(band)
    and band.span.has(from.y)
    and band.span.has(to.y)
    and is_clear_of(pot.grooves, min(from.y, to.y), max(from.y, to.y))
}

// `scale` is the one that the plates really use, wherever the marks are shown.
pub fn of(pot: Vessel, outcome: Outcome, scale: Scale) -> Figure {
  claim result.clay.is_empty()
  claim every mark in result.strokes {
    outcome is :drawn(drawn) and is_in_place(mark, pot, drawn.figure)
  }

  // Nothing is put on the cut wall's side.
  claim every mark in result.strokes { mark.from.point.x >= 0 and mark.to.point.x >= 0 }

  // No pattern is finer than will print, or coarser than it has to be.
  claim before pattern.runs(band: laid, coarseness: times) {
    times == bands.coarseness(laid, scale)
  }

  var marks = List<Stroke>()
  if outcome is :drawn(drawn) {
    for index, band in pot.bands {
      strips = strips_of(band, pot.grooves, drawn.figure)
      widest = strips.map(strip => max(strip.upper.x, strip.lower.x)).max() else continue
      for run in pattern.runs(band, bands.coarseness(band, scale), widest_angle * F64(widest)) {
        for strip in strips_along(run, strips) { marks.append(marks_in(strip, run, :band(index))) }
      }
    }
  }

  Figure { strokes: marks, clay: [] }
}

// Every height that a mark passes through survives.
pub proof fn nothing_is_restored(pot: Vessel, scale: Scale) {
  claim if drawing.of(pot) returns outcome and of(pot, outcome, scale) returns marks {
    every mark in marks.strokes {
      pot.remains().all_survives(mark.from.point.y, mark.to.point.y)
    }
  }

  // Each mark is level with a solid stretch of the outline.
  prove if drawing.of(pot) returns outcome and outcome is :drawn(drawn) {
    every stroke in drawn.figure.strokes {
      if stroke.pen == :contour {
        pot.remains().all_survives(stroke.from.point.y, stroke.to.point.y)
      }
    }
  }
}

// Where the band shows, from the top down. The outline on the right is the outermost radius, and is
// solid just where it survives. A level stretch is where that radius jumps, and has no strip.
fn strips_of(band: Band, grooves: [Groove], drawn: Figure) -> List<Strip> {
  claim every strip in result {
    is_open(band, grooves, strip.low, strip.high)
      and (any stroke in drawn.strokes {
        stroke.pen == :contour
          and stroke.from.point == strip.upper
          and stroke.to.point == strip.lower
      })
  }

  var strips = List<Strip>()
  for (bottom, top) in between_grooves(band, grooves) {
    for stroke in drawn.strokes {
      (upper, lower) = (stroke.from.point, stroke.to.point)
      (low, high) = (max(bottom, lower.y), min(top, upper.y))
      if stroke.pen == :contour and low < high { strips.push(Strip { upper, lower, high, low }) }
    }
  }

  strips.sorted_by(strip => -strip.high)
}

// The lowest and the highest level of each part of the band that the grooves leave.
fn between_grooves(band: Band, grooves: [Groove]) -> List<(Int, Int)> {
  claim every part in result { is_open(band, grooves, part.0, part.1) }

  var parts: List<(Int, Int)> = [(band.span.low(), band.span.high())]
  for groove in grooves {
    above = parts.map(((low, high)) => (max(low, groove.upper_edge()), high))
    below = parts.map(((low, high)) => (low, min(high, groove.lower_edge())))
    parts = (above + below).filter(((low, high)) => low < high)
  }

  parts
}

// The strips at a run's heights, in the order that it comes to them.
fn strips_along(run: Run, strips: [Strip]) -> List<Strip> {
  claim every strip in result { strips.has(strip) }

  rest = strips[strips.partition_point(strip => F64(strip.low) >= max(run.from.y, run.to.y))..]
  crossed = rest[..rest.partition_point(strip => F64(strip.high) > min(run.from.y, run.to.y))]
  if run.from.y < run.to.y { crossed.reversed() } else { crossed }
}

fn marks_in(strip: Strip, run: Run, source: Source) -> List<Stroke> {
  claim every mark in result {
    mark.pen == :mark
      and (every end in [mark.from, mark.to] { end.source == source and strip.has(end.point) })
  }

  outline.segments(strip.wrap(run).map(point => Vertex { point, source }))
    .filter(piece => piece.from != piece.to)
    .map(piece => Stroke { from: piece.from, to: piece.to, pen: :mark })
}

// Beginning a plate, with any number, changes no mark.
pub proof fn plate_starts_change_no_mark(pot: Vessel, outcome: Outcome, scale: Scale) {
  spec plain = Vessel { ..pot, begins_plate: false, plate_number: none }
  claim if of(pot, outcome, scale) returns marks and of(plain, outcome, scale) returns other {
    identical(marks, other)
  }
}
