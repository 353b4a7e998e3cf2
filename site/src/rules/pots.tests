// Named vessels for the other tests, with sizes that make the answers easy to work out by hand.
// They go from cylinders through bowls, jars and cups to rim sherds.
import ./builders { angle, reading, restored, rim_sherd, standing_on }
import ./samples
import ./vessel { Band, Base, BaseKind, Groove, Height, Radius, Reading, Vessel }

pub fn sample(number: Int) -> Vessel { samples.gathered().vessels[number - 1] }

// A cylinder that's 100 mm wide and 100 mm deep inside, with a wall of 5 mm and a floor of 10 mm.
pub fn tankard() -> Vessel {
  Vessel {
    id: 1,
    form: "Tankard",
    readings: [reading(110, 55, 5), reading(60, 55, 5), reading(0, 55, 5)],
    rim: :flat,
    base: Base { kind: :flat, floor: 10 },
  }
}

// A cylinder that's 100 mm tall, with a radius of 60.
pub fn tub(bands: [Band]) -> Vessel {
  Vessel {
    id: 1,
    form: "Tub",
    readings: [reading(100, 60, 5), reading(0, 60, 5)],
    rim: :flat,
    base: Base { kind: :flat },
    bands,
  }
}

// The sample dish, whose floor is 7 thick.
pub fn dish() -> Vessel {
  Vessel {
    id: 1,
    readings: [reading(44, 98, 6), reading(22, 95, 7), reading(0, 84, 7)],
    base: Base { kind: :flat, floor: 7 },
  }
}

// Its wall meets its base at too gentle a bend to count as an angle.
pub fn carinated_bowl(kind: BaseKind) -> Vessel {
  standing_on(kind, [reading(90, 98, 7), angle(48, 92, 7), reading(20, 75, 6), reading(0, 40, 7)])
}

pub fn flanged_bowl(kind: BaseKind) -> Vessel {
  standing_on(kind, [
    reading(80, 90, 6), angle(70, 92, 6), reading(70, 108, none), reading(66, 113, none),
    reading(62, 108, none), angle(62, 90, 6), reading(0, 50, 7),
  ])
}

pub fn wide_rimmed_bowl(kind: BaseKind) -> Vessel {
  standing_on(kind, [
    reading(80, 90, 6), reading(80, 108, none), reading(76, 113, none), reading(72, 108, none),
    angle(72, 92, 6), reading(0, 50, 7),
  ])
}

pub fn mortarium() -> Vessel {
  Vessel {
    id: 1,
    readings: [
      reading(0, 140, 10), reading(-4, 150, none), reading(-10, 168, none), reading(-26, 174, none),
      reading(-28, 168, none), reading(-18, 158, none), reading(-22, 142, 13),
      reading(-60, 110, 12), reading(-95, 55, 14),
    ],
    base: Base { kind: :flat, floor: 12 },
  }
}

// A jar whose lower half is guessed.
pub fn restored_jar(base_radius: Radius) -> Vessel {
  restored([reading(150, 70, 7), reading(100, 95, 6), reading(0, base_radius, 7)], 80, 150)
}

pub fn undercut_jar(base_radius: Radius) -> Vessel {
  standing_on(:flat, [
    reading(220, 75, 8), reading(214, 86, none), reading(202, 89, none), reading(200, 84, none),
    angle(204, 76, 7), reading(185, 74, 6), reading(140, 108, 6), reading(70, 104, 6),
    reading(22, 70, 7), reading(0, base_radius, 8),
  ])
}

// Its shoulder is nearly flat, and has a groove at each of these heights.
pub fn shouldered_jar(tops: [Height]) -> Vessel {
  Vessel {
    ..standing_on(:flat, [
      reading(100, 25, 6), angle(80, 22, 6), angle(70, 80, 6), reading(0, 50, 6),
    ]),
    grooves: tops.map(top => Groove { top, width: 0.5, depth: 1.5 }),
  }
}

// The sample storage jar, with another reading under its bead.
pub fn storage_jar(neck: Reading) -> Vessel {
  var jar = sample(12)
  jar.readings[1] = neck
  jar
}

pub fn flagon() -> Vessel {
  standing_on(:flat, [
    reading(240, 28, 7), reading(215, 18, 5), reading(175, 19, 5), reading(150, 55, 5),
    reading(95, 85, 5), reading(30, 60, 5), reading(0, 38, 5),
  ])
}

// It stands on a solid stem.
pub fn goblet() -> Vessel {
  Vessel {
    id: 1,
    readings: [
      reading(150, 40, 3), reading(110, 50, 4), reading(70, 25, 5), reading(60, 16, 5),
      reading(30, 14, none), reading(0, 22, none),
    ],
    base: Base { kind: :flat, floor: 55 },
  }
}

// Its foot flares out through `toe` at height 4, to stand on a radius of `spread`.
pub fn pedestal_cup(toe: Radius, spread: Radius) -> Vessel {
  Vessel {
    id: 1,
    readings: [
      reading(80, 70, 5), reading(45, 60, 5), reading(22, 25, 6), reading(12, 24, none),
      reading(4, toe, none), reading(0, spread, none),
    ],
    base: Base { kind: :foot_ring, floor: 6, recess: 14, ring_width: 6 },
  }
}

pub fn beaded_rim_sherd() -> Vessel {
  Vessel {
    id: 1,
    readings: [reading(0, 60, 8), reading(-10, 68, 6), reading(-30, 88, 6), reading(-55, 98, 6)],
    rim: :beaded,
  }
}

// These two are plain rims whose second reading is on the lip.
pub fn upright_rim() -> Vessel {
  rim_sherd(:rounded, [
    reading(0, 94.5, 5), reading(-3, 97.5, 5), reading(-6, 97, 5), reading(-9, 96.5, 5),
    reading(-12, 96, 5),
  ])
}

pub fn everted_rim() -> Vessel {
  rim_sherd(:rounded, [
    reading(0, 83, 6), reading(-5, 84, 6), reading(-10, 79, 6), reading(-15, 74, 6),
    reading(-20, 70, 6), reading(-25, 71, 6),
  ])
}

// A mortarium's rim, whose flange hangs lower than its break.
pub fn broken_mortarium() -> Vessel {
  Vessel {
    id: 1,
    readings: [
      reading(0, 140, 10), reading(-4, 150, none), reading(-10, 168, none), reading(-45, 174, none),
      reading(-18, 158, none), angle(-20, 142, 13), reading(-28, 136, 12),
    ],
  }
}
