// The shape of a rim. The top reading is the crown of the lip, where it would touch a rim chart, so
// the drawing is exactly as tall as the vessel was measured to be.
import ./geometry { Point }
import ./vector { Vector }
import ./vessel { Reading, Rim, micrometers }

pub data Lip {
  // These lead away from the crown down each face, and don't include it.
  outside: List<Point>,
  inside: List<Point>,
  // Where the outside of the wall is heading as it rises into the lip.
  wall_top: Point,
}

const degrees_per_step = 15.0

// A bead curls this much further round than a plain lip, before it meets the wall.
const bead_curl = 55.0

// `below` is the next reading that has a thickness. This is none if the rim is missing.
pub fn shape(rim: Rim, top: Reading, below: Reading) -> Lip? {
  crown = top.point()
  width = micrometers(try top.wall)
  wall = micrometers(try below.wall)
  match rim {
    :rounded => rolled(crown, width, below.point(), wall / 2, 0.0)
    // A bead is flush with the inside of the wall, so all its extra width is outside.
    :beaded => rolled(crown, width, below.point(), wall - width / 2, bead_curl)
    :flat => cut(crown, width, below.point(), 0)
    :beveled => cut(crown, width, below.point(), width * 2 / 3)
    :missing => none
  }
}

// Whether a point is on the round part of a lip.
pub fn reaches(rim: Rim, top: Reading, point: Point) -> Bool {
  width = F64(micrometers(top.wall else return false))
  (rim is :rounded | :beaded) and Vector.between(top.point(), point).length() <= width
}

// A straight top, whose inner edge is `drop` further down the wall than the crown.
fn cut(crown: Point, width: Int, below: Point, drop: Int) -> Lip {
  level_edge = Point { x: crown.x - width, y: crown.y }
  edge = Vector.between(crown, below).with_length(F64(drop)).from(level_edge)
  Lip { outside: [], inside: [edge], wall_top: crown }
}

// Part of a circle that hangs from the crown. The outside of the wall rises from `below` along a
// line that passes `offset` from the circle's center.
fn rolled(crown: Point, width: Int, below: Point, offset: Int, curl: F64) -> Lip {
  center = Point { x: crown.x, y: crown.y - width / 2 }
  down = Vector.between(center, below)
  lean = (F64(offset) / max(down.length(), 1.0)).clamp(-1.0, 1.0).acos()

  // This is the angle that the outside faces. It's kept short of straight up or down, so that the
  // crown stays on the lip.
  facing = ((down.x.atan2(-down.y) + lean).to_degrees() - 90.0).clamp(-80.0, 80.0)
  Lip {
    outside: arc(center, width / 2, max(facing - curl, -90.0)),
    inside: arc(center, width / 2, facing + 180.0),
    wall_top: Vector.at_angle(facing).times(F64(offset)).from(center),
  }
}

// Goes round from the top of the circle to the angle `end`.
fn arc(center: Point, radius: Int, end: F64) -> List<Point> {
  sweep = end - 90.0
  count = (sweep.abs() / degrees_per_step).ceil().to_int_clamped(1, 24)
  List.filled_by(count, step => {
    Vector.at_angle(90.0 + sweep * F64(step + 1) / F64(count)).times(F64(radius)).from(center)
  })
}
