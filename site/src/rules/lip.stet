// The shape of a rim. The top reading is the crown of the lip, where it would touch a rim chart, so
// the drawing is exactly as tall as the vessel was measured to be.
import ./geometry { Point }
import ./vector { Vector }
import ./vessel { Vessel, micrometers }

// Each list of points leads away from the crown, and doesn't include it.
pub type Lip =
  | missing
  // The wall rises into the lip, with its outside heading for `wall_top`.
  | on_wall(outside: List<Point>, inside: List<Point>, wall_top: Point)
  // The reading at position `neck` is right under a round lip, so there's no wall between the two.
  // neck.stet draws the inside there, and takes what it needs of the lip's `inner_half`.
  | tucked(outside: List<Point>, inner_half: List<Point>, neck: Int)

// How near a reading is to a round lip. One that isn't clear of it may be a tucked neck, and a bend
// there may be only the lip's curve.
pub type Nearness =
  // It's within the lip's width of the crown. If there's no tucked neck, just these walls give way.
  | within_width
  // It's further off, but its wall is too thick to follow the outside up into the lip.
  | crowded
  // It's further still, or the rim isn't round.
  | clear

const degrees_per_step = 15.0

// A bead curls this much further round than a plain lip, before it meets the wall.
const bead_curl = 55.0

// An outline that turns outward from the lip's curve by more degrees than this has left the lip.
const neck_turn = 35.0

// A wall has to be read this many thicknesses from the crown, to follow the outside up into a lip.
const room_for_wall = 1.25

// The lip's curve stops this many degrees short of a tucked neck, which may not be right on it.
const neck_approach = 30.0

pub fn nearness(vessel: Vessel, index: Int) -> Nearness {
  if vessel.rim is not :rounded | :beaded { return :clear }
  (top, reading) = (vessel.readings[0], vessel.readings[index])
  width = top.wall else return :clear
  distance = Vector.between(top.point(), reading.point()).length()
  if distance <= F64(micrometers(width)) { return :within_width }
  needed = F64(micrometers(min(reading.wall else 0, width))) * room_for_wall
  if distance <= needed { :crowded } else { :clear }
}

// The position of the reading where a round lip meets the neck, if that isn't clear of it. It's the
// first wall at which the outline turns outward to go on to the next, and not back up a hook.
pub fn tucked_neck(vessel: Vessel) -> Int? {
  readings = vessel.readings
  for index in 1..readings.size {
    point = readings[index].point()
    if readings[index].wall is none or nearness(vessel, index) == :clear { continue }
    next = try readings[index + 1..].first_where(reading => reading.wall is not none)

    // Under a hook, the outline has curled further round than the lip's own curve.
    arriving =
      min(lip_heading(readings[0].point(), point), heading(readings[index - 1].point(), point))
    if heading(point, next.point()) > max(arriving + neck_turn, -90.0) { return index }
  }

  none
}

// A lip that the wall rises into, from the reading at position `below`.
pub fn on_wall(vessel: Vessel, below: Int) -> Lip {
  (top, next) = (vessel.readings[0], vessel.readings[below])
  (crown, width, wall) = (top.point(), top.thickness(), next.thickness())
  match vessel.rim {
    :rounded => rolled(crown, width, next.point(), wall / 2, 0.0)
    // A bead is flush with the inside of the wall, so all its extra width is outside.
    :beaded => rolled(crown, width, next.point(), wall - width / 2, bead_curl)
    :flat => cut(crown, width, next.point(), 0)
    :beveled => cut(crown, width, next.point(), width * 2 / 3)
    :missing => :missing
  }
}

// A round lip over the tucked neck that's at this position.
pub fn tucked(vessel: Vessel, neck: Int) -> Lip {
  (crown, radius) = (vessel.readings[0].point(), vessel.readings[0].thickness() / 2)
  center = Point { x: crown.x, y: crown.y - radius }
  end = lip_heading(crown, vessel.readings[neck].point()) + neck_approach
  :tucked(
    outside: arc(center, radius, end.clamp(-90.0, 80.0)),
    inner_half: arc(center, radius, 270.0),
    neck: neck,
  )
}

// Whether the outline is a smooth lip round about this reading, however it's bent to meet those
// that were taken there. A bead has an angle beneath it, unless she has ticked that herself.
pub fn Lip.is_smooth_at(self, vessel: Vessel, index: Int) -> Bool {
  is_above_angle = self is :tucked(_, _, neck) and index < neck and vessel.readings[neck].is_angle
  nearness(vessel, index) != :clear and (vessel.rim == :rounded or is_above_angle)
}

// This is in degrees, from 0 for straight down to 90 for outward. Straight up is -180.
fn heading(from: Point, to: Point) -> F64 {
  back = Vector.between(to, from)
  -back.x.atan2(back.y).to_degrees()
}

// The heading at `point` of a circle that hangs from the crown and passes through it. That's also
// the angle that the circle faces there.
fn lip_heading(crown: Point, point: Point) -> F64 { 2.0 * heading(crown, point) - 90.0 }

// A straight top, whose inner edge is `drop` further down the wall than the crown.
fn cut(crown: Point, width: Int, below: Point, drop: Int) -> Lip {
  level_edge = Point { x: crown.x - width, y: crown.y }
  edge = Vector.between(crown, below).with_length(F64(drop)).from(level_edge)
  :on_wall(outside: [], inside: [edge], wall_top: crown)
}

// Part of a circle that hangs from the crown. The outside of the wall rises from `below` along a
// line that passes `offset` from the circle's center.
fn rolled(crown: Point, width: Int, below: Point, offset: Int, curl: F64) -> Lip {
  center = Point { x: crown.x, y: crown.y - width / 2 }
  down = Vector.between(center, below)
  lean = (F64(offset) / max(down.length(), 1.0)).clamp(-1.0, 1.0).acos()

  // This is the angle that the outside faces. It's kept short of straight up or down, so that the
  // crown stays on the lip.
  facing = ((down.x.atan2(-down.y) + lean).to_degrees() - 90.0).clamp(-80.0, 80.0)
  :on_wall(
    outside: arc(center, width / 2, max(facing - curl, -90.0)),
    inside: arc(center, width / 2, facing + 180.0),
    wall_top: Vector.at_angle(facing).times(F64(offset)).from(center),
  )
}

// Goes round from the top of the circle to the angle `end`.
pub fn arc(center: Point, radius: Int, end: F64) -> List<Point> {
  sweep = end - 90.0
  count = (sweep.abs() / degrees_per_step).ceil().to_int_clamped(1, 24)
  List.filled_by(count, step => {
    Vector.at_angle(90.0 + sweep * F64(step + 1) / F64(count)).times(F64(radius)).from(center)
  })
}
