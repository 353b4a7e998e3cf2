// A plain model of a printer, so that tests can judge SVG by the ink that it puts on the paper.
import ./vector { Vector }

// A straight bit of ink with square ends, in millimeters on the paper.
pub data Mark { from: Vector, direction: Vector, length: F64, width: F64 }

pub fn Mark.covers(self, spot: Vector) -> Bool {
  offset = spot.minus(@from)
  0.0 <= offset.dot(@direction) <= @length
    and (offset.x * @direction.y - offset.y * @direction.x).abs() <= @width / 2.0
}

fn pair_in(text: Str) -> Vector? {
  (x, y) = text.cut(' ')
  Vector { x: try x.to_float(), y: try (try y).to_float() }
}

// As in SVG, the dashes begin again at each "M", and run on round corners.
pub fn marks_along(path: Str, dashes: Str, width: F64) -> List<Mark> {
  (dash, gap) = pair_in(dashes).map(pair => (pair.x, pair.y)) else (F64.max_value(), 0.0)
  var marks = List<Mark>()
  for line in path.split('M') {
    corners = line.split('L').list().filter_map(pair_in)
    var is_down = true, left = dash
    for index in 1..corners.size {
      var from = corners[index - 1]
      direction = corners[index].minus(from).with_length(1.0)
      var remaining = corners[index].minus(from).length()
      while remaining > 0.0 {
        length = min(left, remaining)
        if is_down { marks.push(Mark { from, direction, length, width }) }
        from = from.plus(direction.times(length))
        (left, remaining) = (left - length, remaining - length)
        if left == 0.0 {
          (is_down, left) = (not is_down, if is_down { gap } else { dash })
        }
      }
    }
  }

  marks
}

fn attribute(tag: Str, name: Str) -> Text {
  (tag.cut_text(" {name}=\"").1 else panic("each path has it")).cut('"').0
}

// All the lines of a saved plate.
pub fn marks_in(svg: Str) -> List<Mark> {
  svg.split('<').list().filter(tag => tag.starts_with("path")).flat_map(tag => {
    width = attribute(tag, "stroke-width").to_float() else panic("a width is a number")
    marks_along(attribute(tag, "d"), attribute(tag, "stroke-dasharray"), width)
  })
}

// The lengths of the ink and of the clear paper along a line, in hundredths of a millimeter.
pub data Pattern { dashes: List<Int> = [], gaps: List<Int> = [] }

pub fn pattern_across(marks: [Mark], left: F64, right: F64, y: F64) -> Pattern {
  near = marks.filter(mark => (mark.from.y - y).abs() <= mark.length + mark.width)
  var pattern = Pattern {}, was_inked: Bool? = none
  for step in 0..vector.rounded((right - left) * 100.0) {
    spot = Vector { x: left + (F64(step) + 0.5) / 100.0, y }
    is_inked = near.any(mark => mark.covers(spot))
    edit runs = if is_inked { pattern.dashes } else { pattern.gaps }
    if was_inked == is_inked { runs[runs.size - 1] += 1 } else { runs.push(1) }
    was_inked = is_inked
  }

  pattern
}

// Whether it has 1 mm of ink and then 0.8 mm of paper, but for being cut short at its two ends.
pub fn Pattern.is_dashed(self) -> Bool {
  [(@dashes, 100), (@gaps, 80)].all(((runs, full)) => {
    runs.size >= 2
      and runs.all(run => run <= full)
      and runs[1..runs.size - 1].all(run => run == full)
  })
}
