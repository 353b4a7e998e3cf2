// Common forms from Roman Britain, to show on a first visit. The measurements are invented.
import ./assemblage { Assemblage, Settings }
import ./vessel { Band, Base, Groove, Height, Radius, Reading, Span, Thickness, Vessel }

fn at(height: Height, radius: Radius, wall: Thickness?) -> Reading {
  Reading { height, radius, wall }
}

fn angle(height: Height, radius: Radius, wall: Thickness?) -> Reading {
  Reading { height, radius, wall, is_angle: true }
}

pub fn gathered() -> Assemblage {
  var assemblage = Assemblage()
  assemblage.settings = Settings { title: "Roman pottery from Mill Lane (sample)", scale: :third }
  for vessel in vessels { _ = assemblage.add(vessel) }
  assemblage
}

const vessels: List<Vessel> = [
  Vessel {
    id: 1,
    form: "Necked jar",
    fabric: "Sandy gray ware",
    context: "Pit 114",
    notes: "Rim and base don't join. Sooted under the rim.",
    readings: [
      at(190, 68, 8), at(176, 59, 5), angle(160, 60, 6), at(142, 81, 5), at(112, 92, 5),
      at(55, 73, 6), at(12, 44, 7), at(0, 41, 8),
    ],
    rim_percent: 35,
    base: Base { kind: :domed, floor: 6, recess: 3 },
    grooves: [Groove { top: 137 }, Groove { top: 131 }],
    extent: :parts([Span { from: 88, to: 190 }, Span { from: 0, to: 38 }]),
    bands: [Band { kind: :wavy, span: Span { from: 126, to: 116 }, width: 24 }],
  },
  Vessel {
    id: 2,
    form: "Ring-necked flagon",
    fabric: "Verulamium white ware",
    context: "Well 20",
    notes: "Handle lost, scar on the shoulder.",
    readings: [
      at(235, 29, 8), at(222, 28, none), angle(218, 24.5, 4.5), at(214, 26, none),
      angle(210, 22.5, 4.5), at(186, 20, 5), at(164, 28, 5), at(140, 65, 4.5), at(92, 86, 4.5),
      at(38, 68, 5), angle(8, 36, 6), at(0, 38, none),
    ],
    rim: :beaded,
    rim_percent: 100,
    base: Base { kind: :foot_ring, floor: 5, recess: 3, ring_width: 6 },
  },
  Vessel {
    id: 3,
    form: "Bag beaker",
    fabric: "Nene Valley color-coat",
    context: "Well 20",
    readings: [
      at(118, 35, 4), angle(111, 33, 3), at(80, 43, 2.5), at(42, 51, 3), angle(8, 21, 4),
      at(0, 21, none),
    ],
    rim_percent: 60,
    base: Base { kind: :domed, floor: 5, recess: 2 },
    grooves: [Groove { top: 98, width: 1.5, depth: 0.6 }],
    bands: [Band { kind: :rouletting, span: Span { from: 92, to: 44 }, width: 3, height: 4 }],
  },
  Vessel {
    id: 4,
    form: "Bowl, Dr. 37",
    fabric: "Central Gaulish samian",
    context: "Pit 114",
    notes: "Molded decoration not drawn.",
    readings: [
      at(108, 108, 8), at(94, 109, 6), at(60, 101, 6), at(28, 76, 7), angle(11, 43, 8),
      angle(4, 46, none), at(0, 43, none),
    ],
    rim: :beaded,
    rim_percent: 22,
    base: Base { kind: :foot_ring, floor: 8, recess: 7, ring_width: 7 },
    grooves: [Groove { top: 80 }, Groove { top: 24, width: 1.5 }],
  },
  Vessel {
    id: 5,
    form: "Cup, Dr. 27",
    fabric: "South Gaulish samian",
    context: "Ditch 7",
    readings: [
      at(58, 61, 4.5), at(46, 58, 3.5), angle(36, 48, 4.5), at(22, 43, 4), angle(10, 23, 6),
      angle(4, 26, none), at(0, 24, none),
    ],
    rim: :beaded,
    rim_percent: 45,
    base: Base { kind: :foot_ring, floor: 6, recess: 7, ring_width: 4 },
  },
  Vessel {
    id: 6,
    form: "Cup, Dr. 33",
    fabric: "Central Gaulish samian",
    context: "Pit 114",
    notes: "Stamp worn away.",
    readings: [
      at(54, 52, 3.5), angle(15, 33, 5), angle(9, 20, none), angle(4, 22, none), at(0, 20, none),
    ],
    rim_percent: 70,
    base: Base { kind: :foot_ring, floor: 7, recess: 8, ring_width: 3 },
    grooves: [Groove { top: 36, width: 1.5, depth: 0.6 }],
  },
  Vessel {
    id: 7,
    form: "Mortarium",
    fabric: "Oxford white ware",
    context: "Layer 31",
    notes: "Quartz grits, worn smooth.",
    readings: [
      at(0, 128, 10), angle(-12, 133, 11), at(-13, 148, none), at(-30, 162, none),
      at(-34, 157, none), at(-25, 144, none), angle(-27, 129, 12), at(-52, 110, 11),
      at(-72, 86, 12),
    ],
    rim_percent: 15,
  },
  Vessel {
    id: 8,
    form: "Carinated bowl",
    fabric: "Sandy gray ware",
    context: "Ditch 7",
    readings: [
      angle(96, 102, 19), angle(90, 101, none), angle(88, 88, 5.5), angle(44, 86, 7), at(18, 62, 6),
      at(0, 38, 7),
    ],
    rim: :flat,
    rim_percent: 28,
    base: Base { kind: :flat, floor: 7 },
    grooves: [Groove { top: 70 }, Groove { top: 64 }],
    extent: :parts([Span { from: 26, to: 96 }]),
  },
  Vessel {
    id: 9,
    form: "Plain-rimmed dish",
    fabric: "Black-burnished ware 1",
    context: "Layer 31",
    readings: [at(44, 98, 6), at(22, 95, 7), at(0, 84, 7)],
    rim_percent: 18,
    base: Base { kind: :flat, floor: 7 },
  },
  Vessel {
    id: 10,
    form: "Jar base",
    fabric: "Sandy gray ware",
    context: "Layer 31",
    readings: [at(52, 70, 5), at(20, 50, 6), at(0, 42, 8)],
    rim: :missing,
    base: Base { kind: :flat, floor: 8 },
  },
  Vessel {
    id: 11,
    form: "Cooking pot",
    fabric: "Black-burnished ware 1",
    context: "Well 20",
    notes: "Limescale inside.",
    readings: [
      at(205, 80, 6), angle(182, 65, 7), at(164, 82, 5.5), at(132, 91, 5.5), at(60, 70, 6),
      at(0, 40, 7),
    ],
    rim_percent: 55,
    base: Base { kind: :flat, floor: 7 },
    grooves: [Groove { top: 126, width: 1.5, depth: 0.6 }],
    bands: [Band { kind: :lattice, span: Span { from: 120, to: 60 }, width: 12, height: 30 }],
  },
  Vessel {
    id: 12,
    form: "Storage jar",
    fabric: "Grog-tempered ware",
    context: "Ditch 7",
    notes: "Lower body restored from a parallel.",
    readings: [
      at(340, 104, 22), angle(304, 101, 12), at(270, 138, 11), at(205, 158, 11), at(90, 128, 12),
      at(0, 78, 14),
    ],
    rim: :beaded,
    rim_percent: 12,
    base: Base { kind: :flat, floor: 14 },
    grooves: [Groove { top: 262, width: 4, depth: 2 }],
    extent: :parts([Span { from: 180, to: 340 }]),
  },
]
