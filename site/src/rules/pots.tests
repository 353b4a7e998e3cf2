// Vessels for the other tests, with sizes that make the answers easy to work out by hand.
import random
import ./assemblage { Assemblage }
import ./geometry { Point }
import ./samples
import ./vector { Vector, rounded }
import ./vessel {
  Band, Base, BaseKind, Groove, Height, Mm, Motif, Radius, Reading, Repeat, Rim, Span, Thickness,
  Vessel, micrometers,
}

pub fn reading(height: Height, radius: Radius, wall: Thickness?) -> Reading {
  Reading { height, radius, wall }
}

pub fn angle(height: Height, radius: Radius, wall: Thickness?) -> Reading {
  Reading { height, radius, wall, is_angle: true }
}

pub fn mm(x: Mm, y: Mm) -> Point { Point { x: micrometers(x), y: micrometers(y) } }

// A body sherd, which has neither a rim nor a base.
pub fn sherd(readings: [Reading]) -> Vessel { Vessel { id: 1, readings, rim: :missing } }

// A cylinder that's 100 mm wide and 100 mm deep inside, with a wall of 5 mm and a floor of 10 mm.
pub fn tankard() -> Vessel {
  Vessel {
    id: 1,
    form: "Tankard",
    readings: [reading(110, 55, 5), reading(60, 55, 5), reading(0, 55, 5)],
    rim: :flat,
    base: Base { kind: :flat, floor: 10 },
  }
}

pub fn band(
  kind: Motif,
  from: Height,
  to: Height,
  width: Repeat = 20,
  height: Repeat = 20,
) -> Band {
  Band { kind, span: Span { from, to }, width, height }
}

// A cylinder that's 100 mm tall, with a radius of 60.
pub fn tub(bands: [Band]) -> Vessel {
  Vessel {
    id: 1,
    form: "Tub",
    readings: [reading(100, 60, 5), reading(0, 60, 5)],
    rim: :flat,
    base: Base { kind: :flat },
    bands,
  }
}

// A vessel with a flat base, of which only the heights between `from` and `to` survive.
pub fn restored(readings: [Reading], from: Height, to: Height) -> Vessel {
  Vessel { id: 1, readings, base: Base { kind: :flat }, extent: :parts([Span { from, to }]) }
}

// A jar whose lower half is guessed.
pub fn restored_jar(base_radius: Radius) -> Vessel {
  restored([reading(150, 70, 7), reading(100, 95, 6), reading(0, base_radius, 7)], 80, 150)
}

// The sample dish, whose floor is 7 thick.
pub fn dish() -> Vessel {
  Vessel {
    id: 1,
    readings: [reading(44, 98, 6), reading(22, 95, 7), reading(0, 84, 7)],
    base: Base { kind: :flat, floor: 7 },
  }
}

// A mortarium's rim, whose flange hangs lower than its break.
pub fn broken_mortarium() -> Vessel {
  Vessel {
    id: 1,
    readings: [
      reading(0, 140, 10), reading(-4, 150, none), reading(-10, 168, none), reading(-45, 174, none),
      reading(-18, 158, none), angle(-20, 142, 13), reading(-28, 136, 12),
    ],
  }
}

pub fn standing_on(kind: BaseKind, readings: [Reading]) -> Vessel {
  Vessel { id: 1, readings, base: Base { kind } }
}

pub fn surviving(vessel: Vessel, from: Height, to: Height) -> Vessel {
  Vessel { ..vessel, extent: :parts([Span { from, to }]) }
}

// All its heights survive, but its floor is lost within this radius.
pub fn holed(vessel: Vessel, radius: Radius?) -> Vessel {
  (top, last) = (vessel.readings[0], vessel.readings[vessel.readings.size - 1])
  Vessel {
    ..surviving(vessel, last.height, top.height),
    base: Base { ..vessel.base, lost_within: radius },
  }
}

pub fn flagon() -> Vessel {
  standing_on(:flat, [
    reading(240, 28, 7), reading(215, 18, 5), reading(175, 19, 5), reading(150, 55, 5),
    reading(95, 85, 5), reading(30, 60, 5), reading(0, 38, 5),
  ])
}

// It stands on a solid stem.
pub fn goblet() -> Vessel {
  Vessel {
    id: 1,
    readings: [
      reading(150, 40, 3), reading(110, 50, 4), reading(70, 25, 5), reading(60, 16, 5),
      reading(30, 14, none), reading(0, 22, none),
    ],
    base: Base { kind: :flat, floor: 55 },
  }
}

// Its wall meets its base at too gentle a bend to count as an angle.
pub fn carinated_bowl(kind: BaseKind) -> Vessel {
  standing_on(kind, [reading(90, 98, 7), angle(48, 92, 7), reading(20, 75, 6), reading(0, 40, 7)])
}

pub fn flanged_bowl(kind: BaseKind) -> Vessel {
  standing_on(kind, [
    reading(80, 90, 6), angle(70, 92, 6), reading(70, 108, none), reading(66, 113, none),
    reading(62, 108, none), angle(62, 90, 6), reading(0, 50, 7),
  ])
}

pub fn wide_rimmed_bowl(kind: BaseKind) -> Vessel {
  standing_on(kind, [
    reading(80, 90, 6), reading(80, 108, none), reading(76, 113, none), reading(72, 108, none),
    angle(72, 92, 6), reading(0, 50, 7),
  ])
}

pub fn beaded_rim_sherd() -> Vessel {
  Vessel {
    id: 1,
    readings: [reading(0, 60, 8), reading(-10, 68, 6), reading(-30, 88, 6), reading(-55, 98, 6)],
    rim: :beaded,
  }
}

pub fn mortarium() -> Vessel {
  Vessel {
    id: 1,
    readings: [
      reading(0, 140, 10), reading(-4, 150, none), reading(-10, 168, none), reading(-26, 174, none),
      reading(-28, 168, none), reading(-18, 158, none), reading(-22, 142, 13),
      reading(-60, 110, 12), reading(-95, 55, 14),
    ],
    base: Base { kind: :flat, floor: 12 },
  }
}

pub fn undercut_jar(base_radius: Radius) -> Vessel {
  standing_on(:flat, [
    reading(220, 75, 8), reading(214, 86, none), reading(202, 89, none), reading(200, 84, none),
    angle(204, 76, 7), reading(185, 74, 6), reading(140, 108, 6), reading(70, 104, 6),
    reading(22, 70, 7), reading(0, base_radius, 8),
  ])
}

pub fn sample(number: Int) -> Vessel { samples.gathered().vessels[number - 1] }

pub fn rim_sherd(rim: Rim, readings: [Reading]) -> Vessel { Vessel { id: 1, readings, rim } }

// These two are plain rims whose second reading is on the lip.
pub fn upright_rim() -> Vessel {
  rim_sherd(:rounded, [
    reading(0, 94.5, 5), reading(-3, 97.5, 5), reading(-6, 97, 5), reading(-9, 96.5, 5),
    reading(-12, 96, 5),
  ])
}

pub fn everted_rim() -> Vessel {
  rim_sherd(:rounded, [
    reading(0, 83, 6), reading(-5, 84, 6), reading(-10, 79, 6), reading(-15, 74, 6),
    reading(-20, 70, 6), reading(-25, 71, 6),
  ])
}

// The sample storage jar, with another reading under its bead.
pub fn storage_jar(neck: Reading) -> Vessel {
  var jar = sample(12)
  jar.readings[1] = neck
  jar
}

// Its foot flares out through `toe` at height 4, to stand on a radius of `spread`.
pub fn pedestal_cup(toe: Radius, spread: Radius) -> Vessel {
  Vessel {
    id: 1,
    readings: [
      reading(80, 70, 5), reading(45, 60, 5), reading(22, 25, 6), reading(12, 24, none),
      reading(4, toe, none), reading(0, spread, none),
    ],
    base: Base { kind: :foot_ring, floor: 6, recess: 14, ring_width: 6 },
  }
}

// Its shoulder is nearly flat, and has a groove at each of these heights.
pub fn shouldered_jar(tops: [Height]) -> Vessel {
  Vessel {
    ..standing_on(:flat, [
      reading(100, 25, 6), angle(80, 22, 6), angle(70, 80, 6), reading(0, 50, 6),
    ]),
    grooves: tops.map(top => Groove { top, width: 0.5, depth: 1.5 }),
  }
}

// Its sizes are in tenths of a millimeter.
pub fn fine_reading(height: Int, radius: Int, wall: Int?, is_angle: Bool) -> Reading {
  Reading {
    height: Mm.units(height),
    radius: Mm.units(radius),
    wall: if wall is some(tenths) { Mm.units(tenths) } else { none },
    is_angle,
  }
}

// A bowl whose lines often run together: its wall and floor may be thin, its flange may be thin and
// level or nearly so, and it may have a row of grooves.
pub fn crowded_bowl(seed: u64) -> Vessel {
  var dice = random.new(seed)
  (radius, wall) = (400 + dice.below(500), 8 + dice.below(50))
  (tip, depth) = (radius + 80 + dice.below(250), 5 + dice.below(60))
  (droop, taper) = (dice.below(2) * (dice.below(61) - 30), dice.below(2) * dice.below(30))
  spacing = 20 + dice.below(30)
  Vessel {
    id: 1,
    readings: [
      fine_reading(800, radius, wall, false),
      fine_reading(680, radius, max(wall, 18), true),  // The next wall is 18 mm further down.
      fine_reading(680 - droop, tip, none, dice.below(3) > 0),
      fine_reading(680 - droop - depth, tip, none, dice.below(3) > 0),
      fine_reading(680 - depth - taper, radius, none, true),
      fine_reading(500, radius, wall, dice.below(2) == 0),
      fine_reading(0, 150 + dice.below(250), wall, false),
    ],
    rim: Rim.all[dice.below(5)],
    base: Base { kind: BaseKind.all[dice.below(4)], floor: Mm.units(8 + dice.below(60)) },
    grooves: List.filled_by(dice.below(2) * dice.below(8), index => {
      Groove { top: Mm.units(450 - index * spacing), depth: Mm.units(wall / 3) }
    }),
  }
}

// A pot with up to three ledges, the first of which may be its rim. Each may be level, hang down or
// turn up, and the wall may go on from further out or further in. Heights are often the same.
pub fn ledged_pot(seed: u64) -> Vessel {
  var dice = random.new(seed)
  var height = 0, radius = 600 + dice.below(400)
  var readings: List<Reading> = [fine_reading(height, radius, 50, false)]
  for ledge in 0..1 + dice.below(3) {
    is_rim = ledge == 0 and dice.below(3) == 0
    if not is_rim {
      height -= 300
      readings.push(fine_reading(height, radius, 50, dice.below(3) > 0))
    }

    rise = if is_rim { -40 * dice.below(2) } else { 40 * [0, 0, 0, 1, -1, -2][dice.below(6)] }
    (tip, hem) = (radius + 200 + dice.below(100), height + rise - 80)
    readings.push(fine_reading(height + rise, tip, none, dice.below(2) == 0))
    if dice.below(2) == 0 { readings.push(fine_reading(hem + 40, tip + 50, none, false)) }
    readings.push(fine_reading(hem, tip, none, dice.below(2) == 0))
    if dice.below(2) == 0 {
      readings.push(fine_reading(hem, tip - 60, none, dice.below(2) == 0))
    }

    (height, radius) = (height - 80, radius + 20 * (dice.below(3) - 1))
    readings.push(fine_reading(height, radius, none, dice.below(3) > 0))
    readings.push(fine_reading(height - 100, radius, 50, dice.below(4) == 0))
  }

  kind = BaseKind.all[dice.below(4)]
  is_round = kind == :flat and dice.below(4) == 0
  readings.push(
    fine_reading(height - 600, if is_round { 0 } else { 300 + dice.below(300) }, 50, false)
  )
  Vessel {
    id: 1,
    readings,
    rim: Rim.all[dice.below(5)],
    base: Base { kind },
    grooves: List.filled(dice.below(2), Groove { top: Mm.units(height - 200 - dice.below(300)) }),
    extent: if dice.below(2) == 0 {
      :whole
    } else {
      :parts([Span { from: Mm.units(-40 * dice.below(45)), to: Mm.units(-20 * dice.below(25)) }])
    },
  }
}

pub fn gathered(vessels: [Vessel]) -> Assemblage {
  var assemblage = Assemblage()
  for vessel in vessels { _ = assemblage.add(vessel) }
  assemblage
}

// Its readings are 15 to 60 mm apart, its wall is 2 to 8 mm thick, and it leans by up to 45
// degrees.
pub fn ordinary_pot(seed: u64) -> Vessel {
  var dice = random.new(seed)
  var pot = Vessel {
    id: 1,
    rim: Rim.all[dice.below(5)],
    base: Base { kind: BaseKind.all[dice.below(4)] },
  }

  var height = 0, radius = 300 + dice.below(500)
  for _ in 0..2 + dice.below(7) {
    pot.add_reading(Reading {
      height: Mm.units(height),
      radius: Mm.units(radius),
      wall: Mm.units(20 + dice.below(61)),
      is_angle: dice.below(5) == 0,
    })

    rise = 150 + dice.below(451)
    height += rise
    radius = max(radius + dice.below(2 * rise + 1) - rise, 200)
  }

  pot
}

// Its sizes are a few multiples of one small length, so that ties, zeros and overlaps are common.
pub fn odd_pot(seed: u64) -> Vessel {
  var dice = random.new(seed)
  step = [1, 20, 400][dice.below(3)]
  sizes = List.filled_by(5, _ => Mm.units(1 + dice.below(step)))
  var pot = Vessel { id: 1, rim: Rim.all[dice.below(5)] }
  pot.base = Base {
    kind: BaseKind.all[dice.below(4)],
    floor: sizes[0],
    recess: sizes[1],
    ring_width: sizes[2],
  }

  for _ in 0..2 + dice.below(4) {
    pot.add_reading(Reading {
      height: Mm.units(dice.below(6) * step),
      radius: Mm.units(dice.below(6) * step),
      wall: if dice.below(5) == 0 { none } else { Mm.units(1 + dice.below(step)) },
      is_angle: dice.below(3) == 0,
    })
  }

  pot.sort_by_height()
  if pot.readings.size > 3 and dice.below(3) == 0 { pot.readings.swap(1, 2) }
  level = Mm.units(dice.below(6) * step)
  if dice.below(3) == 0 {
    pot.grooves.push(Groove { top: level, width: sizes[3], depth: sizes[4] })
  }

  if dice.below(3) == 0 { pot.extent = :parts([Span { from: sizes[3], to: level }]) }
  pot
}

// Its readings may be 5 mm apart, its wall is up to 27 mm thick and may double from one to the
// next, and it leans in or out by up to 70 degrees. About one in five is rejected.
pub fn bold_pot(seed: u64) -> Vessel {
  var dice = random.new(seed)
  var pot = Vessel { id: 1, rim: Rim.all[dice.below(5)] }
  pot.base = Base {
    kind: BaseKind.all[dice.below(4)],
    floor: Mm.units(20 + dice.below(130)),
    recess: Mm.units(10 + dice.below(100)),
  }

  var height = 0, radius = 300 + dice.below(900)
  thinnest = 15 + dice.below(120)
  for _ in 0..3 + dice.below(7) {
    pot.add_reading(
      fine_reading(height, radius, thinnest + dice.below(thinnest), dice.below(4) == 0)
    )
    rise = 50 + dice.below(451)
    height += rise
    radius = (radius + dice.below(6 * rise + 1) - 3 * rise).clamp(300, 3000)
  }

  pot
}

// A reading at this offset from a crown at (0, 120). Lengths are in tenths of a millimeter.
fn under_crown(offset: Vector, wall: Int?, is_angle: Bool = false) -> Reading {
  fine_reading(rounded(offset.y), 1200 + rounded(offset.x), wall, is_angle)
}

// A lip that's 6 to 26 mm wide, whose third reading from the end is in the nook beneath it, within
// its width of the crown. The lip itself may be read too, with or without a wall, and may be
// hooked.
pub fn nooked_sherd(seed: u64) -> Vessel {
  var dice = random.new(seed)
  width = 60 + dice.below(201)
  (radius, wall, round) =
    (F64(width) / 2.0, width * (35 + dice.below(46)) / 100, 55 + dice.below(76))
  center = Vector { x: 0.0, y: -radius }
  nook = center.plus(Vector.at_angle(F64(-round)).times(radius * F64(80 + dice.below(19)) / 100.0))
  var readings: List<Reading> = [under_crown(Vector { x: 0.0, y: 0.0 }, width)]
  lip_readings = dice.below(3)
  for offset in [Vector { x: 1.0, y: 0.0 }, Vector { x: 0.9, y: -1.2 }][..lip_readings] {
    walls: List<Int?> = [none, wall, width]
    readings.push(under_crown(center.plus(offset.times(radius)), walls[dice.below(3)]))
  }

  lean = dice.below(if lip_readings == 2 { 15 } else { 70 }) - 15
  shoulder = nook.plus(Vector.at_angle(F64(lean - 90)).times(F64(wall * (2 + dice.below(4)))))
  readings.extend([
    under_crown(nook, wall, is_angle: dice.below(2) == 0),
    under_crown(shoulder, wall),
    under_crown(shoulder.plus(Vector.at_angle(F64(lean / 2 - 90)).times(400.0)), wall),
  ])
  rim_sherd(if dice.below(2) == 0 { :rounded } else { :beaded }, readings)
}

// A straight wall that leans by up to 45 degrees, under a lip that's as thick as it is or up to
// twice that. It's read at even steps from the crown down, as from a profile gauge.
pub fn traced_sherd(seed: u64, rim: Rim) -> Vessel {
  var dice = random.new(seed)
  wall = 40 + dice.below(81)
  width = wall + (if rim == :beaded { dice.below(wall) } else { 0 })
  (radius, out) = (F64(width) / 2.0, Vector.at_angle(F64(dice.below(91) - 45)))
  (step, precision) = [(30, 1.0), (40, 1.0), (50, 5.0), (60, 10.0)][dice.below(4)]
  var readings: List<Reading> = [under_crown(Vector { x: 0.0, y: 0.0 }, width)]
  for count in 1..width / step + 5 {
    y = radius - F64(count * step)
    on_wall = (F64(wall) - radius - y * out.y) / out.x
    on_lip = if y > -radius { (radius * radius - y * y).sqrt() } else { on_wall }
    is_on_lip = y > (F64(wall) - radius) * out.y or on_lip > on_wall
    x = ((if is_on_lip { on_lip } else { on_wall }) / precision).round() * precision
    readings.push(under_crown(Vector { x, y: y - radius }, if is_on_lip { width } else { wall }))
  }

  rim_sherd(rim, readings)
}

// A pot with a row of grooves between two of its readings, in any order. They may touch, and may
// begin or end at a reading. Some are too deep for their wall.
pub fn grooved_pot(seed: u64) -> Vessel {
  var dice = random.new(seed)
  var pot = match dice.below(4) {
    0 => sample(1 + dice.below(12))
    1 => bold_pot(seed)
    2 => ledged_pot(seed)
    else => standing_on(:flat, [
      reading(60, 25, 6), angle(40, 22, 6), angle(30, 80, 6), angle(10, 80, 6), reading(0, 20, 6),
    ])
  }

  index = dice.below(pot.readings.size - 1)
  (bottom, widest) = (pot.readings[index + 1].height, [8, 80][dice.below(2)])
  var top = pot.readings[index].height - Mm.units(dice.below(2) * dice.below(40))
  (pot.grooves, pot.bands) = ([], [])
  for _ in 0..1 + dice.below(4) {
    width = min(Mm.units(1 + dice.below(widest)), top - bottom)
    if width <= 0 { break }
    pot.grooves.push(Groove { top, width, depth: Mm.units(1 + dice.below(15)) })
    top -= width + Mm.units(dice.below(8))
  }

  dice.shuffle(edit pot.grooves)
  pot
}

// A cup on a foot-ring, whose foot has up to four readings. It may flare, step out or in, or bulge,
// and its stem may be narrower than the ring is wide.
pub fn footed_cup(seed: u64) -> Vessel {
  var dice = random.new(seed)
  var cup = pedestal_cup(32, 40), height = 200
  cup.readings.truncate(3)
  for _ in 0..dice.below(4) {
    height = max(height - dice.below(2) * dice.below(120), 5)
    cup.readings.push(fine_reading(height, 40 + dice.below(400), none, dice.below(3) == 0))
  }

  cup.readings.push(fine_reading(0, 200 + dice.below(300), none, false))
  cup.base.recess = Mm.units(10 + dice.below(150))
  cup.base.ring_width = Mm.units(10 + dice.below(100))
  cup
}
