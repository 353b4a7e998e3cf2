// Short ways for the other tests to write readings, bands and vessels.
import ./assemblage { Assemblage }
import ./geometry { Point }
import ./vessel {
  Band, Base, BaseKind, Height, Mm, Motif, Radius, Reading, Repeat, Rim, Span, Thickness, Vessel,
  micrometers,
}

pub fn mm(x: Mm, y: Mm) -> Point { Point { x: micrometers(x), y: micrometers(y) } }

pub fn reading(height: Height, radius: Radius, wall: Thickness?) -> Reading {
  Reading { height, radius, wall }
}

pub fn angle(height: Height, radius: Radius, wall: Thickness?) -> Reading {
  Reading { height, radius, wall, is_angle: true }
}

// Its sizes are in tenths of a millimeter.
pub fn fine_reading(height: Int, radius: Int, wall: Int?, is_angle: Bool) -> Reading {
  Reading {
    height: Mm.units(height),
    radius: Mm.units(radius),
    wall: if wall is some(tenths) { Mm.units(tenths) } else { none },
    is_angle,
  }
}

pub fn band(
  kind: Motif,
  from: Height,
  to: Height,
  width: Repeat = 20,
  height: Repeat = 20,
) -> Band {
  Band { kind, span: Span { from, to }, width, height }
}

// A body sherd, which has neither a rim nor a base.
pub fn sherd(readings: [Reading]) -> Vessel { Vessel { id: 1, readings, rim: :missing } }

pub fn rim_sherd(rim: Rim, readings: [Reading]) -> Vessel { Vessel { id: 1, readings, rim } }

pub fn standing_on(kind: BaseKind, readings: [Reading]) -> Vessel {
  Vessel { id: 1, readings, base: Base { kind } }
}

// A vessel with a flat base, of which only the heights between `from` and `to` survive.
pub fn restored(readings: [Reading], from: Height, to: Height) -> Vessel {
  Vessel { id: 1, readings, base: Base { kind: :flat }, extent: :parts([Span { from, to }]) }
}

pub fn surviving(vessel: Vessel, from: Height, to: Height) -> Vessel {
  Vessel { ..vessel, extent: :parts([Span { from, to }]) }
}

// All its heights survive, but its floor is lost within this radius.
pub fn holed(vessel: Vessel, radius: Radius?) -> Vessel {
  (top, last) = (vessel.readings[0], vessel.readings[vessel.readings.size - 1])
  Vessel {
    ..surviving(vessel, last.height, top.height),
    base: Base { ..vessel.base, lost_within: radius },
  }
}

pub fn gathered(vessels: [Vessel]) -> Assemblage {
  var assemblage = Assemblage()
  for vessel in vessels { _ = assemblage.add(vessel) }
  assemblage
}
