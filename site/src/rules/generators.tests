// Vessels that are generated from a seed. Whole pots come first, and then rim sherds.
import random
import ./builders { angle, fine_reading, reading, rim_sherd, standing_on }
import ./pots { pedestal_cup, sample }
import ./vector { Vector, rounded }
import ./vessel { Base, BaseKind, Groove, Mm, Reading, Rim, Span, Vessel }

// Its readings are 15 to 60 mm apart, its wall is 2 to 8 mm thick, and it leans by up to 45
// degrees.
pub fn ordinary_pot(seed: u64) -> Vessel {
  var dice = random.new(seed)
  var pot = Vessel {
    id: 1,
    rim: Rim.all[dice.below(5)],
    base: Base { kind: BaseKind.all[dice.below(4)] },
  }

  var height = 0, radius = 300 + dice.below(500)
  for _ in 0..2 + dice.below(7) {
    pot.add_reading(Reading {
      height: Mm.units(height),
      radius: Mm.units(radius),
      wall: Mm.units(20 + dice.below(61)),
      is_angle: dice.below(5) == 0,
    })

    rise = 150 + dice.below(451)
    height += rise
    radius = max(radius + dice.below(2 * rise + 1) - rise, 200)
  }

  pot
}

// Its readings may be 5 mm apart, its wall is up to 27 mm thick and may double from one to the
// next, and it leans in or out by up to 70 degrees. About one in five is rejected.
pub fn bold_pot(seed: u64) -> Vessel {
  var dice = random.new(seed)
  var pot = Vessel { id: 1, rim: Rim.all[dice.below(5)] }
  pot.base = Base {
    kind: BaseKind.all[dice.below(4)],
    floor: Mm.units(20 + dice.below(130)),
    recess: Mm.units(10 + dice.below(100)),
  }

  var height = 0, radius = 300 + dice.below(900)
  thinnest = 15 + dice.below(120)
  for _ in 0..3 + dice.below(7) {
    pot.add_reading(
      fine_reading(height, radius, thinnest + dice.below(thinnest), dice.below(4) == 0)
    )
    rise = 50 + dice.below(451)
    height += rise
    radius = (radius + dice.below(6 * rise + 1) - 3 * rise).clamp(300, 3000)
  }

  pot
}

// Its sizes are a few multiples of one small length, so that ties, zeros and overlaps are common.
pub fn odd_pot(seed: u64) -> Vessel {
  var dice = random.new(seed)
  step = [1, 20, 400][dice.below(3)]
  sizes = List.filled_by(5, _ => Mm.units(1 + dice.below(step)))
  var pot = Vessel { id: 1, rim: Rim.all[dice.below(5)] }
  pot.base = Base {
    kind: BaseKind.all[dice.below(4)],
    floor: sizes[0],
    recess: sizes[1],
    ring_width: sizes[2],
  }

  for _ in 0..2 + dice.below(4) {
    pot.add_reading(Reading {
      height: Mm.units(dice.below(6) * step),
      radius: Mm.units(dice.below(6) * step),
      wall: if dice.below(5) == 0 { none } else { Mm.units(1 + dice.below(step)) },
      is_angle: dice.below(3) == 0,
    })
  }

  pot.sort_by_height()
  if pot.readings.size > 3 and dice.below(3) == 0 { pot.readings.swap(1, 2) }
  level = Mm.units(dice.below(6) * step)
  if dice.below(3) == 0 {
    pot.grooves.push(Groove { top: level, width: sizes[3], depth: sizes[4] })
  }

  if dice.below(3) == 0 { pot.extent = :parts([Span { from: sizes[3], to: level }]) }
  pot
}

// A bowl whose lines often run together: its wall and floor may be thin, its flange may be thin and
// level or nearly so, and it may have a row of grooves.
pub fn crowded_bowl(seed: u64) -> Vessel {
  var dice = random.new(seed)
  (radius, wall) = (400 + dice.below(500), 8 + dice.below(50))
  (tip, depth) = (radius + 80 + dice.below(250), 5 + dice.below(60))
  (droop, taper) = (dice.below(2) * (dice.below(61) - 30), dice.below(2) * dice.below(30))
  spacing = 20 + dice.below(30)
  Vessel {
    id: 1,
    readings: [
      fine_reading(800, radius, wall, false),
      fine_reading(680, radius, max(wall, 18), true),  // The next wall is 18 mm further down.
      fine_reading(680 - droop, tip, none, dice.below(3) > 0),
      fine_reading(680 - droop - depth, tip, none, dice.below(3) > 0),
      fine_reading(680 - depth - taper, radius, none, true),
      fine_reading(500, radius, wall, dice.below(2) == 0),
      fine_reading(0, 150 + dice.below(250), wall, false),
    ],
    rim: Rim.all[dice.below(5)],
    base: Base { kind: BaseKind.all[dice.below(4)], floor: Mm.units(8 + dice.below(60)) },
    grooves: List.filled_by(dice.below(2) * dice.below(8), index => {
      Groove { top: Mm.units(450 - index * spacing), depth: Mm.units(wall / 3) }
    }),
  }
}

// A pot with up to three ledges, the first of which may be its rim. Each may be level, hang down or
// turn up, and the wall may go on from further out or further in. Heights are often the same.
pub fn ledged_pot(seed: u64) -> Vessel {
  var dice = random.new(seed)
  var height = 0, radius = 600 + dice.below(400)
  var readings: List<Reading> = [fine_reading(height, radius, 50, false)]
  for ledge in 0..1 + dice.below(3) {
    is_rim = ledge == 0 and dice.below(3) == 0
    if not is_rim {
      height -= 300
      readings.push(fine_reading(height, radius, 50, dice.below(3) > 0))
    }

    rise = if is_rim { -40 * dice.below(2) } else { 40 * [0, 0, 0, 1, -1, -2][dice.below(6)] }
    (tip, hem) = (radius + 200 + dice.below(100), height + rise - 80)
    readings.push(fine_reading(height + rise, tip, none, dice.below(2) == 0))
    if dice.below(2) == 0 { readings.push(fine_reading(hem + 40, tip + 50, none, false)) }
    readings.push(fine_reading(hem, tip, none, dice.below(2) == 0))
    if dice.below(2) == 0 {
      readings.push(fine_reading(hem, tip - 60, none, dice.below(2) == 0))
    }

    (height, radius) = (height - 80, radius + 20 * (dice.below(3) - 1))
    readings.push(fine_reading(height, radius, none, dice.below(3) > 0))
    readings.push(fine_reading(height - 100, radius, 50, dice.below(4) == 0))
  }

  kind = BaseKind.all[dice.below(4)]
  is_round = kind == :flat and dice.below(4) == 0
  readings.push(
    fine_reading(height - 600, if is_round { 0 } else { 300 + dice.below(300) }, 50, false)
  )
  Vessel {
    id: 1,
    readings,
    rim: Rim.all[dice.below(5)],
    base: Base { kind },
    grooves: List.filled(dice.below(2), Groove { top: Mm.units(height - 200 - dice.below(300)) }),
    extent: if dice.below(2) == 0 {
      :whole
    } else {
      :parts([Span { from: Mm.units(-40 * dice.below(45)), to: Mm.units(-20 * dice.below(25)) }])
    },
  }
}

// A pot with a row of grooves between two of its readings, in any order. They may touch, and may
// begin or end at a reading. Some are too deep for their wall.
pub fn grooved_pot(seed: u64) -> Vessel {
  var dice = random.new(seed)
  var pot = match dice.below(4) {
    0 => sample(1 + dice.below(12))
    1 => bold_pot(seed)
    2 => ledged_pot(seed)
    else => standing_on(:flat, [
      reading(60, 25, 6), angle(40, 22, 6), angle(30, 80, 6), angle(10, 80, 6), reading(0, 20, 6),
    ])
  }

  index = dice.below(pot.readings.size - 1)
  (bottom, widest) = (pot.readings[index + 1].height, [8, 80][dice.below(2)])
  var top = pot.readings[index].height - Mm.units(dice.below(2) * dice.below(40))
  (pot.grooves, pot.bands) = ([], [])
  for _ in 0..1 + dice.below(4) {
    width = min(Mm.units(1 + dice.below(widest)), top - bottom)
    if width <= 0 { break }
    pot.grooves.push(Groove { top, width, depth: Mm.units(1 + dice.below(15)) })
    top -= width + Mm.units(dice.below(8))
  }

  dice.shuffle(edit pot.grooves)
  pot
}

// A cup on a foot-ring, whose foot has up to four readings. It may flare, step out or in, or bulge,
// and its stem may be narrower than the ring is wide.
pub fn footed_cup(seed: u64) -> Vessel {
  var dice = random.new(seed)
  var cup = pedestal_cup(32, 40), height = 200
  cup.readings.truncate(3)
  for _ in 0..dice.below(4) {
    height = max(height - dice.below(2) * dice.below(120), 5)
    cup.readings.push(fine_reading(height, 40 + dice.below(400), none, dice.below(3) == 0))
  }

  cup.readings.push(fine_reading(0, 200 + dice.below(300), none, false))
  cup.base.recess = Mm.units(10 + dice.below(150))
  cup.base.ring_width = Mm.units(10 + dice.below(100))
  cup
}

// A lip that's 6 to 26 mm wide, whose third reading from the end is in the nook beneath it, within
// its width of the crown. The lip itself may be read too, with or without a wall, and may be
// hooked.
pub fn nooked_sherd(seed: u64) -> Vessel {
  var dice = random.new(seed)
  width = 60 + dice.below(201)
  (radius, wall, round) =
    (F64(width) / 2.0, width * (35 + dice.below(46)) / 100, 55 + dice.below(76))
  center = Vector { x: 0.0, y: -radius }
  nook = center.plus(Vector.at_angle(F64(-round)).times(radius * F64(80 + dice.below(19)) / 100.0))
  var readings: List<Reading> = [under_crown(Vector { x: 0.0, y: 0.0 }, width)]
  lip_readings = dice.below(3)
  for offset in [Vector { x: 1.0, y: 0.0 }, Vector { x: 0.9, y: -1.2 }][..lip_readings] {
    walls: List<Int?> = [none, wall, width]
    readings.push(under_crown(center.plus(offset.times(radius)), walls[dice.below(3)]))
  }

  lean = dice.below(if lip_readings == 2 { 15 } else { 70 }) - 15
  shoulder = nook.plus(Vector.at_angle(F64(lean - 90)).times(F64(wall * (2 + dice.below(4)))))
  readings.extend([
    under_crown(nook, wall, is_angle: dice.below(2) == 0),
    under_crown(shoulder, wall),
    under_crown(shoulder.plus(Vector.at_angle(F64(lean / 2 - 90)).times(400.0)), wall),
  ])
  rim_sherd(if dice.below(2) == 0 { :rounded } else { :beaded }, readings)
}

// A straight wall that leans by up to 45 degrees, under a lip that's as thick as it is or up to
// twice that. It's read at even steps from the crown down, as from a profile gauge.
pub fn traced_sherd(seed: u64, rim: Rim) -> Vessel {
  var dice = random.new(seed)
  wall = 40 + dice.below(81)
  width = wall + (if rim == :beaded { dice.below(wall) } else { 0 })
  (radius, out) = (F64(width) / 2.0, Vector.at_angle(F64(dice.below(91) - 45)))
  (step, precision) = [(30, 1.0), (40, 1.0), (50, 5.0), (60, 10.0)][dice.below(4)]
  var readings: List<Reading> = [under_crown(Vector { x: 0.0, y: 0.0 }, width)]
  for count in 1..width / step + 5 {
    y = radius - F64(count * step)
    on_wall = (F64(wall) - radius - y * out.y) / out.x
    on_lip = if y > -radius { (radius * radius - y * y).sqrt() } else { on_wall }
    is_on_lip = y > (F64(wall) - radius) * out.y or on_lip > on_wall
    x = ((if is_on_lip { on_lip } else { on_wall }) / precision).round() * precision
    readings.push(under_crown(Vector { x, y: y - radius }, if is_on_lip { width } else { wall }))
  }

  rim_sherd(rim, readings)
}

// A reading at this offset from a crown at (0, 120). Lengths are in tenths of a millimeter.
fn under_crown(offset: Vector, wall: Int?, is_angle: Bool = false) -> Reading {
  fine_reading(rounded(offset.y), 1200 + rounded(offset.x), wall, is_angle)
}
