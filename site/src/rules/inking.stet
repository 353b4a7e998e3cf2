// Chooses the pen for each line, by whether its heights survive.
import ./conventions { has_true_pen, touches }
import ./figure { Pen, Stroke }
import ./outline { Segment }
import ./remains { Remains }
import ./vessel { is_between }

pub spec fn cross_no_level(lines: [Segment], level: Int) -> Bool {
  every line in lines { not is_between(line.from.point.y, level, line.to.point.y) }
}

pub spec fn is_inked(strokes: [Stroke], remains: Remains) -> Bool {
  every stroke in strokes {
    stroke.pen == :guess
      or (stroke.pen != :continuation and remains.covers(stroke.from.point.y, stroke.to.point.y))
  }
}

// What survives is drawn with the pen, and all else as a guess.
pub fn inked(lines: [Segment], pen: Pen, remains: Remains) -> List<Stroke> {
  proved require pen is :cut | :contour | :detail
  claim is_inked(result, remains)
  claim if (every edge in remains.edges() { cross_no_level(lines, edge) }) {
    every stroke in result { has_true_pen(stroke, remains) }
  }

  claim every line in lines {
    touches(result, line.from.point) and touches(result, line.to.point)
  }

  lines.map(line => {
    survives = remains.covers(line.from.point.y, line.to.point.y)
    Stroke { from: line.from, to: line.to, pen: if survives { pen } else { :guess } }
  })
}
