// Vessels for the other tests, with sizes that make the answers easy to work out by hand.
import ./assemblage { Assemblage }
import ./geometry { Point }
import ./vessel { Base, Height, Mm, Radius, Reading, Span, Thickness, Vessel, micrometers }

pub fn reading(height: Height, radius: Radius, wall: Thickness?) -> Reading {
  Reading { height, radius, wall }
}

pub fn angle(height: Height, radius: Radius, wall: Thickness?) -> Reading {
  Reading { height, radius, wall, is_angle: true }
}

pub fn mm(x: Mm, y: Mm) -> Point { Point { x: micrometers(x), y: micrometers(y) } }

// A body sherd, which has neither a rim nor a base.
pub fn sherd(readings: [Reading]) -> Vessel { Vessel { id: 1, readings, rim: :missing } }

// A cylinder that's 100 mm wide and 100 mm deep inside, with a wall of 5 mm and a floor of 10 mm.
pub fn tankard() -> Vessel {
  Vessel {
    id: 1,
    form: "Tankard",
    readings: [reading(110, 55, 5), reading(60, 55, 5), reading(0, 55, 5)],
    rim: :flat,
    base: Base { kind: :flat, floor: 10 },
  }
}

// A vessel with a flat base, of which only the heights between `from` and `to` survive.
pub fn restored(readings: [Reading], from: Height, to: Height) -> Vessel {
  Vessel { id: 1, readings, base: Base { kind: :flat }, extent: :parts([Span { from, to }]) }
}

// A jar whose lower half is guessed.
pub fn restored_jar(base_radius: Radius) -> Vessel {
  restored([reading(150, 70, 7), reading(100, 95, 6), reading(0, base_radius, 7)], 80, 150)
}

pub fn gathered(vessels: [Vessel]) -> Assemblage {
  var assemblage = Assemblage()
  for vessel in vessels { _ = assemblage.add(vessel) }
  assemblage
}
