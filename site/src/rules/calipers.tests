// Ways for the other tests to measure what's drawn. Lengths are in micrometers.
import ./geometry { Point }
import ./outline { Vertex, segments }
import ./vector { Vector }

pub fn distance_to(line: [Vertex], point: Point) -> F64 {
  segments(line)
      .map(segment => {
        along = Vector.between(segment.from.point, segment.to.point)
        offset = Vector.between(segment.from.point, point)
        offset.minus(along.times((offset.dot(along) / along.dot(along)).clamp(0.0, 1.0))).length()
      })
      .min()
    else panic("a face has a segment")
}
