// The inside of a wall, which follows the outside at the measured thickness. A curve of its own
// through the inner points won't do, since on a thin wall that strays across the outside.
import ./curve { Step }
import ./geometry { Point }
import ./outline { Vertex }
import ./vector { Vector }

// A thickness, and the point on the inside that it reaches to.
data Gauge { thickness: F64, inner: Point }

// The spans join end to end, and there's a thickness for each knot where one begins or ends. The
// inside has a stretch for each of those knots, and begins at `start`, if that's given.
pub fn stretches(spans: [List<Step>], thicknesses: [F64], start: Point?) -> List<List<Vertex>> {
  knots = [spans[0][0].vertex] + spans.map(span => span[span.size - 1].vertex)
  var gauges = List.filled_by(knots.size, index => {
    (point, thickness) = (knots[index].point, thicknesses[index])

    // The tip of a round or pointed base faces straight down.
    direction = if point.x == 0 { Vector { x: 0.0, y: 1.0 } } else { inward_at_knot(spans, index) }
    Gauge { thickness, inner: direction.with_length(thickness).from(point) }
  })

  if start is some(point) { gauges[0].inner = point }

  List.filled_by(knots.size, index => {
    var stretch: List<Vertex> = [Vertex { ..knots[index], point: gauges[index].inner }]
    if index < spans.size {
      stretch.append(alongside(spans[index], gauges[index], gauges[index + 1]))
    }

    stretch
  })
}

// The direction into the clay, square to a line that runs downward.
fn inward(step: Step) -> Vector { Vector { x: step.direction.y, y: -step.direction.x } }

// At a corner, this is halfway between the directions of its two sides.
fn inward_at_knot(spans: [List<Step>], index: Int) -> Vector {
  if index == 0 { return inward(spans[0][0]) }
  above = spans[index - 1]
  arriving = inward(above[above.size - 1])
  if index == spans.size { arriving } else { arriving.plus(inward(spans[index][0])) }
}

// How far a gauge's inner point is from being square to the wall, as it is at a corner or a lip.
fn Gauge.shift(self, step: Step) -> Vector {
  Vector.between(step.vertex.point, @inner).minus(inward(step).times(@thickness))
}

// The inside between one gauge and the next. Each gauge's shift fades out along the span.
fn alongside(span: [Step], from: Gauge, to: Gauge) -> List<Vertex> {
  last = span.size - 1
  (from_shift, to_shift) = (from.shift(span[0]), to.shift(span[last]))
  chord = Vector.between(from.inner, to.inner)

  var line = List<Vertex>(), previous = from.inner
  for index in 1..last {
    (step, done) = (span[index], F64(index) / F64(last))
    thickness = from.thickness + (to.thickness - from.thickness) * done
    shift = from_shift.times(1.0 - done).plus(to_shift.times(done))
    point = inward(step).times(thickness).plus(shift).from(step.vertex.point)

    // Inside a bend that's tighter than the wall is thick, some points would double back.
    if is_ahead(previous, point, chord) and is_ahead(point, to.inner, chord) {
      line.push(Vertex { ..step.vertex, point })
      previous = point
    }
  }

  line
}

fn is_ahead(from: Point, to: Point, direction: Vector) -> Bool {
  Vector.between(from, to).dot(direction) > 0.0
}
