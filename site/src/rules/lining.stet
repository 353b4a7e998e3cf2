// The inside of a wall, which follows the outside at the measured thickness. A curve of its own
// through the inner points won't do, since on a thin wall that strays across the outside.
import ./curve { Step }
import ./geometry { Point }
import ./outline { Vertex }
import ./vector { Vector }

// A reading whose thickness the inside keeps to. `guide` is the line that the inside follows from
// there to the next gauge, and is empty for the last.
pub data Gauge { position: Int, thickness: F64, guide: List<Step> }

// A thickness, and the point on the inside that it reaches to.
data Reach { thickness: F64, inner: Point }

// The inside has a stretch for each gauge, and begins at `start`, if that's given.
pub fn stretches(gauges: [Gauge], start: Point?) -> List<List<Vertex>> {
  last = gauges.size - 1
  knots = [gauges[0].guide[0].vertex] + gauges[..last].map(gauge => gauge.last_step().vertex)
  var reaches = List.filled_by(gauges.size, index => {
    (point, thickness) = (knots[index].point, gauges[index].thickness)

    // The tip of a round or pointed base faces straight down.
    direction = if point.x == 0 { Vector { x: 0.0, y: 1.0 } } else { inward_at_knot(gauges, index) }
    Reach { thickness, inner: direction.with_length(thickness).from(point) }
  })

  if start is some(point) { reaches[0].inner = point }

  List.filled_by(gauges.size, index => {
    var stretch: List<Vertex> = [Vertex { ..knots[index], point: reaches[index].inner }]
    if index < last {
      stretch.append(alongside(gauges[index].guide, reaches[index], reaches[index + 1]))
    }

    stretch
  })
}

fn Gauge.last_step(self) -> Step { @guide[@guide.size - 1] }

// The direction into the clay, square to a line that runs downward.
fn inward(step: Step) -> Vector { Vector { x: step.direction.y, y: -step.direction.x } }

// At a corner, this is halfway between the directions of its two sides.
fn inward_at_knot(gauges: [Gauge], index: Int) -> Vector {
  if index == 0 { return inward(gauges[0].guide[0]) }
  arriving = inward(gauges[index - 1].last_step())
  if index == gauges.size - 1 { arriving } else { arriving.plus(inward(gauges[index].guide[0])) }
}

// How far its inner point is from being square to the wall, as it is at a corner or a lip.
fn Reach.shift(self, step: Step) -> Vector {
  Vector.between(step.vertex.point, @inner).minus(inward(step).times(@thickness))
}

// The inside between one gauge and the next. The shift at each end fades out along the span.
fn alongside(span: [Step], from: Reach, to: Reach) -> List<Vertex> {
  last = span.size - 1
  (from_shift, to_shift) = (from.shift(span[0]), to.shift(span[last]))
  chord = Vector.between(from.inner, to.inner)

  var line = List<Vertex>(), previous = from.inner
  for index in 1..last {
    (step, done) = (span[index], F64(index) / F64(last))
    thickness = from.thickness + (to.thickness - from.thickness) * done
    shift = from_shift.times(1.0 - done).plus(to_shift.times(done))
    point = inward(step).times(thickness).plus(shift).from(step.vertex.point)

    // Inside a bend that's tighter than the wall is thick, some points would double back.
    if is_ahead(previous, point, chord) and is_ahead(point, to.inner, chord) {
      line.push(Vertex { ..step.vertex, point })
      previous = point
    }
  }

  line
}

fn is_ahead(from: Point, to: Point, direction: Vector) -> Bool {
  Vector.between(from, to).dot(direction) > 0.0
}
