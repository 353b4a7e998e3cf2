// A smooth line through given points, which never swings wider or higher than they do. So the
// widest reading is the vessel's girth, as someone with calipers would expect.
import ./geometry { Point, micrometers_per_mm }
import ./outline { Vertex }
import ./route { visits }
import ./vector { Vector }

// A point for the line to pass through. At a corner it may turn sharply.
pub data Knot { vertex: Vertex, is_corner: Bool }

pub fn Knot.point(self) -> Point { @vertex.point }

const step_length = 2 * micrometers_per_mm
const fewest_steps = 6
const most_steps = 16

pub fn through(knots: [Knot]) -> List<Vertex> {
  claim every knot in knots { result.has(knot.vertex) }
  claim visits(result, knots.map(knot => knot.vertex.point))

  var line = List<Vertex>()
  for index, knot in knots {
    invariant visits(line, knots[..index].map(done => done.vertex.point))

    line.push(knot.vertex)
    if index + 1 < knots.size {
      steps = span(knots, index)
      line.append(steps[1..steps.size - 1].map(step => step.vertex))
    }
  }

  line
}

// A vertex on the line, and the way that the line runs there.
pub data Step { vertex: Vertex, direction: Vector }

// The part of the line from one knot to the next, with both of them. Each vertex has the source of
// the nearer knot.
pub fn span(knots: [Knot], index: Int) -> List<Step> {
  (from, to) = (knots[index].vertex, knots[index + 1].vertex)
  bezier = bezier_after(knots, index)
  count = (bezier.end.length() / F64(step_length)).to_int_clamped(fewest_steps, most_steps)
  List.filled_by(count + 1, step => {
    done = F64(step) / F64(count)
    nearer = if done < 0.5 { from } else { to }
    vertex = Vertex { point: bezier.offset(done).from(from.point), source: nearer.source }
    Step { vertex, direction: bezier.direction(done) }
  })
}

// The way that the line runs at a knot, as a vector of length 1. The nearer neighbor has more say,
// which makes this exact for points on a circle.
fn heading(knots: [Knot], index: Int) -> Vector {
  here = knots[index].point()
  arriving = Vector.between(knots[max(index - 1, 0)].point(), here)
  leaving = Vector.between(here, knots[min(index + 1, knots.size - 1)].point())
  if knots[index].is_corner or arriving.length() == 0.0 or leaving.length() == 0.0 {
    return arriving.with_length(1.0).plus(leaving.with_length(1.0)).with_length(1.0)
  }

  arriving.with_length(leaving.length())
    .plus(leaving.with_length(arriving.length()))
    .with_length(1.0)
}

// The way that a smooth line has to run at this knot, or none if it's free to choose.
fn tangent(knots: [Knot], index: Int) -> Vector? {
  here = knots[index].point()
  if knots[index].is_corner or index == 0 { return none }
  if index == knots.size - 1 {
    // A line that ends on the axis joins its mirror image there.
    return if here.x == 0 { Vector { x: -1.0, y: 0.0 } } else { none }
  }

  (before, after) = (knots[index - 1].point(), knots[index + 1].point())
  along = heading(knots, index)
  Vector {
    x: if is_between(before.x, here.x, after.x) { along.x } else { 0.0 },
    y: if is_between(before.y, here.y, after.y) { along.y } else { 0.0 },
  }.with_length(1.0)
}

fn is_between(first: Int, middle: Int, last: Int) -> Bool {
  first < middle < last or last < middle < first
}

// A Bezier handle along the tangent, which is cut short where it would leave the chord's box.
fn handle(along: Vector, chord: Vector) -> Vector {
  var length = chord.length() * 0.35
  if along.x != 0.0 { length = min(length, (chord.x / along.x).abs()) }
  if along.y != 0.0 { length = min(length, (chord.y / along.y).abs()) }
  along.times(length)
}

// A cubic curve's two control points and its end, as offsets from its start.
data Bezier { first: Vector, second: Vector, end: Vector }

// A free end aims at the other's control point, which carries the bend on without reversing it.
fn bezier_after(knots: [Knot], index: Int) -> Bezier {
  end = Vector.between(knots[index].point(), knots[index + 1].point())
  first = tangent(knots, index).map(along => handle(along, end))
  second = tangent(knots, index + 1).map(along => end.minus(handle(along, end)))
  middle = end.times(0.5)
  Bezier {
    first: first else (second else middle).times(0.5),
    second: second else (first else middle).plus(end).times(0.5),
    end,
  }
}

fn Bezier.offset(self, done: F64) -> Vector {
  left = 1.0 - done
  @first.times(3.0 * left * left * done)
    .plus(@second.times(3.0 * left * done * done))
    .plus(@end.times(done * done * done))
}

fn Bezier.direction(self, done: F64) -> Vector {
  left = 1.0 - done
  @first.times(left * left)
    .plus(@second.minus(@first).times(2.0 * left * done))
    .plus(@end.minus(@second).times(done * done))
    .with_length(1.0)
}
