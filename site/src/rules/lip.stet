// The shape of a rim. The top reading is the crown of the lip, where it would touch a rim chart, so
// the drawing is exactly as tall as the vessel was measured to be.
import ./geometry { Point }
import ./vector { Vector }
import ./vessel { Reading, Rim, micrometers }

pub data Lip {
  // These lead away from the crown down each face, and don't include it.
  outside: List<Point>,
  inside: List<Point>,
  // Where the outside of the wall is heading as it rises into the lip.
  wall_top: Point,
  // Where it meets the neck, if that's tucked right in under it. Then `inside` is the whole inner
  // half of the lip, which neck.stet trims.
  neck: Point? = none,
}

const degrees_per_step = 15.0

// A bead curls this much further round than a plain lip, before it meets the wall.
const bead_curl = 55.0

// An outline that turns outward from the lip's curve by more degrees than this has left the lip.
const neck_turn = 35.0

// A wall has to be read this many thicknesses from the crown, to follow the outside up into a lip.
const room_for_wall = 1.25

// The lip's curve stops this many degrees short of a tucked neck, which may not be right on it.
const neck_approach = 30.0

// `below` is the next reading that has a thickness. This is none if the rim is missing.
pub fn shape(rim: Rim, top: Reading, below: Reading) -> Lip? {
  crown = top.point()
  width = micrometers(try top.wall)
  wall = micrometers(try below.wall)
  match rim {
    :rounded => rolled(crown, width, below.point(), wall / 2, 0.0)
    // A bead is flush with the inside of the wall, so all its extra width is outside.
    :beaded => rolled(crown, width, below.point(), wall - width / 2, bead_curl)
    :flat => cut(crown, width, below.point(), 0)
    :beveled => cut(crown, width, below.point(), width * 2 / 3)
    :missing => none
  }
}

// A round lip, over a neck that it crowds.
pub fn tucked(top: Reading, neck: Point) -> Lip? {
  (crown, radius) = (top.point(), micrometers(try top.wall) / 2)
  center = Point { x: crown.x, y: crown.y - radius }
  Lip {
    outside: arc(center, radius, (lip_heading(crown, neck) + neck_approach).clamp(-90.0, 80.0)),
    inside: arc(center, radius, 270.0),
    wall_top: crown,
    neck,
  }
}

// Whether a point is within a round lip's width of its crown.
pub fn reaches(rim: Rim, top: Reading, point: Point) -> Bool {
  width = F64(micrometers(top.wall else return false))
  (rim is :rounded | :beaded) and Vector.between(top.point(), point).length() <= width
}

// Whether a round lip leaves no room for a wall of its own above this reading. One that's nearly as
// thick as the lip needs more than the lip's width.
pub fn crowds(rim: Rim, top: Reading, reading: Reading) -> Bool {
  width = top.wall else return false
  needed = F64(micrometers(min(reading.wall else 0, width))) * room_for_wall
  reaches(rim, top, reading.point())
    or (rim is :rounded | :beaded
      and Vector.between(top.point(), reading.point()).length() <= needed)
}

// The position of the reading where a round lip meets the neck, if it crowds that reading. It's the
// first wall at which the outline turns outward to go on to the next, and not back up a hook.
pub fn tucked_neck(rim: Rim, readings: [Reading]) -> Int? {
  for index in 1..readings.size {
    point = readings[index].point()
    if readings[index].wall is none or not crowds(rim, readings[0], readings[index]) { continue }
    next = try readings[index + 1..].first_where(reading => reading.wall is not none)

    // Under a hook, the outline has curled further round than the lip's own curve.
    arriving =
      min(lip_heading(readings[0].point(), point), heading(readings[index - 1].point(), point))
    if heading(point, next.point()) > max(arriving + neck_turn, -90.0) { return index }
  }

  none
}

// Whether the outline is a smooth lip round about this reading, however it's bent to meet those
// that were taken there. A bead has an angle beneath it, unless she has ticked that herself.
pub fn is_smooth(rim: Rim, readings: [Reading], index: Int) -> Bool {
  crowds(rim, readings[0], readings[index])
    and (rim == :rounded
      or (tucked_neck(rim, readings) is some(neck) and index < neck and readings[neck].is_angle))
}

// This is in degrees, from 0 for straight down to 90 for outward. Straight up is -180.
fn heading(from: Point, to: Point) -> F64 {
  back = Vector.between(to, from)
  -back.x.atan2(back.y).to_degrees()
}

// The heading at `point` of a circle that hangs from the crown and passes through it. That's also
// the angle that the circle faces there.
fn lip_heading(crown: Point, point: Point) -> F64 { 2.0 * heading(crown, point) - 90.0 }

// A straight top, whose inner edge is `drop` further down the wall than the crown.
fn cut(crown: Point, width: Int, below: Point, drop: Int) -> Lip {
  level_edge = Point { x: crown.x - width, y: crown.y }
  edge = Vector.between(crown, below).with_length(F64(drop)).from(level_edge)
  Lip { outside: [], inside: [edge], wall_top: crown }
}

// Part of a circle that hangs from the crown. The outside of the wall rises from `below` along a
// line that passes `offset` from the circle's center.
fn rolled(crown: Point, width: Int, below: Point, offset: Int, curl: F64) -> Lip {
  center = Point { x: crown.x, y: crown.y - width / 2 }
  down = Vector.between(center, below)
  lean = (F64(offset) / max(down.length(), 1.0)).clamp(-1.0, 1.0).acos()

  // This is the angle that the outside faces. It's kept short of straight up or down, so that the
  // crown stays on the lip.
  facing = ((down.x.atan2(-down.y) + lean).to_degrees() - 90.0).clamp(-80.0, 80.0)
  Lip {
    outside: arc(center, width / 2, max(facing - curl, -90.0)),
    inside: arc(center, width / 2, facing + 180.0),
    wall_top: Vector.at_angle(facing).times(F64(offset)).from(center),
  }
}

// Goes round from the top of the circle to the angle `end`.
pub fn arc(center: Point, radius: Int, end: F64) -> List<Point> {
  sweep = end - 90.0
  count = (sweep.abs() / degrees_per_step).ceil().to_int_clamped(1, 24)
  List.filled_by(count, step => {
    Vector.at_angle(90.0 + sweep * F64(step + 1) / F64(count)).times(F64(radius)).from(center)
  })
}
