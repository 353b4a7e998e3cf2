// Vessels for the other tests, with sizes that make the answers easy to work out by hand.
import ./geometry { Point }
import ./vessel { Height, Mm, Radius, Reading, Thickness, Vessel, micrometers }

pub fn reading(height: Height, radius: Radius, wall: Thickness?) -> Reading {
  Reading { height, radius, wall }
}

pub fn angle(height: Height, radius: Radius, wall: Thickness?) -> Reading {
  Reading { height, radius, wall, is_angle: true }
}

pub fn mm(x: Mm, y: Mm) -> Point { Point { x: micrometers(x), y: micrometers(y) } }

// A body sherd, which has neither a rim nor a base.
pub fn sherd(readings: [Reading]) -> Vessel { Vessel { id: 1, readings, rim: :missing } }
