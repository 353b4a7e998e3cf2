// A plain model of a printer, so that tests can judge SVG by the ink that it puts on the paper.
import ./vector { Vector }

// A straight bit of ink with square ends, in millimeters on the paper.
pub data Dab {
  from: Vector,
  direction: Vector,
  length: F64,
  width: F64,
  // If it carries on from another dab, this is that one's direction, and the corner is rounded.
  arriving: Vector?,
}

pub fn Dab.covers(self, spot: Vector) -> Bool {
  offset = spot.minus(@from)
  along = offset.dot(@direction)
  is_in_corner = @arriving is some(before) and offset.dot(before) >= 0.0
  (along >= 0.0 or is_in_corner) and along <= @length and @distance_to(spot) <= @width / 2.0
}

pub fn Dab.distance_to(self, spot: Vector) -> F64 {
  offset = spot.minus(@from)
  offset.minus(@direction.times(offset.dot(@direction).clamp(0.0, @length))).length()
}

fn pair_in(text: Str) -> Vector? {
  (x, y) = text.cut(' ')
  Vector { x: try x.to_float(), y: try (try y).to_float() }
}

// As in SVG, the dashes begin again at each "M", and run on round corners.
pub fn dabs_along(path: Str, dashes: Str, width: F64) -> List<Dab> {
  (dash, gap) = pair_in(dashes).map(pair => (pair.x, pair.y)) else (F64.max_value(), 0.0)
  var dabs = List<Dab>()
  for line in path.split('M') {
    corners = line.split('L').list().filter_map(pair_in)
    var is_down = true, left = dash, arriving: Vector? = none
    for index in 1..corners.size {
      var from = corners[index - 1]
      direction = corners[index].minus(from).with_length(1.0)
      var remaining = corners[index].minus(from).length()
      while remaining > 0.0 {
        length = min(left, remaining)
        if is_down { dabs.push(Dab { from, direction, length, width, arriving }) }

        arriving = if is_down { direction } else { none }
        from = from.plus(direction.times(length))
        (left, remaining) = (left - length, remaining - length)
        if left == 0.0 {
          (is_down, left) = (not is_down, if is_down { gap } else { dash })
        }
      }
    }
  }

  dabs
}

pub fn attribute(tag: Str, name: Str) -> Text {
  (tag.cut_text(" {name}=\"").1 else panic("the tag has it")).cut('"').0
}

// All the lines of a saved plate.
pub fn dabs_in(svg: Str) -> List<Dab> {
  svg.split('<').list().filter(tag => tag.starts_with("path")).flat_map(tag => {
    width = attribute(tag, "stroke-width").to_float() else panic("a width is a number")
    dabs_along(attribute(tag, "d"), attribute(tag, "stroke-dasharray"), width)
  })
}

// The lengths of the ink and of the clear paper along a line, in hundredths of a millimeter.
pub data Spacing { dashes: List<Int> = [], gaps: List<Int> = [], ends_inked: Bool? = none }

pub fn Spacing.add(edit self, length: Int, is_inked: Bool) {
  edit runs = if is_inked { @dashes } else { @gaps }
  if @ends_inked == is_inked { runs[runs.size - 1] += length } else { runs.push(length) }
  @ends_inked = is_inked
}

pub fn spacing_across(dabs: [Dab], left: F64, right: F64, y: F64) -> Spacing {
  near = dabs.filter(dab => (dab.from.y - y).abs() <= dab.length + dab.width)
  var spacing = Spacing {}
  for step in 0..vector.rounded((right - left) * 100.0) {
    spot = Vector { x: left + (F64(step) + 0.5) / 100.0, y }
    spacing.add(1, near.any(dab => dab.covers(spot)))
  }

  spacing
}

// Whether it has 1 mm of ink and then 0.8 mm of paper, but for being cut short at its two ends.
pub fn Spacing.is_dashed(self) -> Bool {
  [(@dashes, 100), (@gaps, 80)].all(((runs, full)) => {
    runs.size >= 2
      and runs.all(run => run <= full)
      and runs[1..runs.size - 1].all(run => run == full)
  })
}
