import ./builders { angle, mm, reading, sherd, standing_on }
import ./calipers { rejection_of }
import ./fault { Problem }
import ./flaws { ring_of }
import ./generators { ordinary_pot }
import ./geometry { Point }
import ./outline { Source }
import ./pots { broken_mortarium, flagon, tankard }
import ./vector { Vector }
import ./vessel { Base, Groove, Rim }

fn Section.ring(self) -> List<Point> { ring_of(@outside, @inside) }

test "thickness is measured square to a sloping wall" {
  // The wall rises 4 for each 3 outward, so 5 mm inward is 4 across and 3 up.
  section = Section(sherd([reading(40, 60, 5), reading(0, 30, 10)]))
  expect section.inside.first()?.point == mm(56, 43)
  expect section.inside.last()?.point == mm(22, 6)
}

test "the inside runs straight past a cordon" {
  section = Section(sherd([reading(40, 50, 5), angle(20, 58, none), reading(0, 50, 5)]))
  expect passes_through(section.outside, mm(58, 20))
  expect section.inside.all(vertex => vertex.point.x == 45_000)
}

test "a wall is rejected once its outside touches its inside, and not before" {
  expect rejection_of(sherd([reading(40, 50, 5), angle(20, 45.1, none), reading(0, 50, 5)])) is none
  expect rejection_of(sherd([reading(40, 50, 5), angle(20, 45, none), reading(0, 50, 5)]))
    == (:crossed, :reading(1))
  expect rejection_of(sherd([reading(40, 50, 5), angle(20, 43, none), reading(0, 50, 5)]))
    == (:crossed, :reading(1))
}

test "an outside that loops over itself is rejected" {
  looped = [angle(40, 50, 5), angle(10, 70, none), angle(30, 70, none), angle(0, 50, 5)]
  expect rejection_of(sherd(looped)) is some((:tangled, _))
}

test "mistakes in the readings are traced to the reading" {
  expect rejection_of(sherd([])) == (:too_few_readings, none)
  expect rejection_of(sherd([reading(5, 50, 5), reading(5, 40, 5)])) == (:too_few_readings, none)
  expect rejection_of(sherd([reading(40, 50, 5), reading(60, 50, 5), reading(0, 50, 5)]))
    == (:out_of_order, :reading(1))
  expect rejection_of(sherd([reading(40, 50, 5), reading(0, 50, 5), reading(0, 50, 4)]))
    == (:repeated, :reading(2))
  expect rejection_of(sherd([reading(40, 50, none), reading(0, 50, 5)]))
    == (:wall_needed, :reading(0))
  expect rejection_of(sherd([reading(40, 50, 5), reading(0, 50, none)]))
    == (:wall_needed, :reading(1))
  expect rejection_of(sherd([reading(40, 10, 5), reading(0, 10, 11)])) == (:past_axis, :reading(1))
}

test "a wall is rejected once its inside reaches the center line, and not before" {
  var flagon = Vessel {
    ..tankard(),
    readings: [reading(200, 25, 5), reading(170, 8, 7.9), reading(100, 80, 5), reading(0, 40, 5)],
  }

  expect rejection_of(flagon) is none
  flagon.readings[1].wall = 8
  expect rejection_of(flagon) == (:past_axis, :reading(1))
  expect rejection_of(Vessel { ..tankard(), readings: [reading(110, 5, 5), reading(0, 5, 5)] })
    is some((:past_axis, _))
}

test "every kind of rim has its top at the top reading" {
  var vessel = tankard()
  vessel.rim = each(Rim.rounded, Rim.beaded, Rim.flat, Rim.beveled)
  vessel.readings[0].radius = each(30, 55, 120)
  expect Section(vessel).ring().map(point => point.y).max() == 110_000
}

test "a lip is as wide as the top reading's thickness" {
  var vessel = tankard()
  expect Section(vessel).inside[0].point == mm(50, 110)
  vessel.rim = :beveled
  expect Section(vessel).inside[0].point == Point { x: 50_000, y: 106_667 }
  vessel.rim = :rounded
  vessel.readings[0] = reading(110, 52.5, 5)
  expect Section(vessel).ring().has(mm(55, 107.5)) and Section(vessel).ring().has(mm(50, 107.5))
}

test "a bead is flush inside and stands out from the wall" {
  var vessel = Vessel { ..tankard(), rim: :beaded }
  vessel.readings[0] = reading(110, 55, 10)
  section = Section(vessel)
  expect passes_through(section.inside, mm(50, 105))
  expect section.outside.map(vertex => vertex.point.x).max() is some(59_950..=60_000)
}

test "each kind of base closes both faces at the axis" {
  var vessel = tankard()
  expect Section(vessel).ring().filter(point => point.x < 50_000) == [mm(0, 0), mm(0, 10)]
  expect passes_through(Section(vessel).inside, mm(50, 10))
  vessel.base = Base { kind: :foot_ring, floor: 10, recess: 3, ring_width: 8 }
  expect Section(vessel).ring().filter(point => point.x < 50_000)
    == [mm(47, 0), mm(46, 3), mm(0, 3), mm(0, 13)]
  vessel.base.kind = :domed
  expect Section(vessel).ring().filter(point => point.x == 0) == [mm(0, 3), mm(0, 13)]
}

test "a thickness that's read at the tip of a round base is that of the floor" {
  var vessel = tankard()
  vessel.readings[2] = reading(0, 0, 14)
  expect Section(vessel).ring().filter(point => point.x == 0) == [mm(0, 0), mm(0, 14)]
}

test "a base that doesn't fit is rejected" {
  base = each(Base { kind: :flat, floor: 110 }, Base { kind: :foot_ring, ring_width: 55 })
  expect rejection_of(Vessel { ..tankard(), base }) == (:base_too_large, :base)
}

test "a wall that would stand above the rim is rejected" {
  vessel = Vessel { ..sherd([reading(10, 100, 4), reading(6, 60, 12)]), rim: :rounded }
  expect rejection_of(vessel) is some((:above_rim, _))
}

test "a thin wall keeps its thickness round a shoulder, between readings that are far apart" {
  section = Section(sherd([
    reading(200, 20, 2), reading(150, 20, 2), reading(90, 90, 2), reading(0, 40, 2),
  ]))
  for inner in section.inside {
    gap = section.outside.map(outer => Vector.between(inner.point, outer.point).length()).min()
    expect gap is some(width) and width.is_near(2000.0, 50.0)
  }
}

test "a groove is as wide and as deep as it was measured, and may begin at a reading" {
  outside =
    Section(Vessel { ..tankard(), grooves: [Groove { top: 60, width: 4, depth: 2 }] }).outside
  expect [mm(55, 60), mm(53, 58), mm(55, 56)].all(point => passes_through(outside, point))
  expect outside.all(vertex => vertex.point.x >= 53_000 or vertex.point.y == 0)
}

test "a groove that's as deep as the wall is rejected" {
  expect rejection_of(Vessel { ..tankard(), grooves: [Groove { top: 80, depth: 4.9 }] }) is none
  expect rejection_of(Vessel { ..tankard(), grooves: [Groove { top: 80, depth: 5 }] })
    == (:crossed, :groove(0))
}

test "a groove has to be on the wall, and clear of readings and other grooves" {
  (second, problem) = each(
    (Groove { top: 111 }, Problem.groove_off_wall),
    (Groove { top: 1 }, Problem.groove_off_wall),
    (Groove { top: 61 }, Problem.groove_on_reading),
    (Groove { top: 81 }, Problem.grooves_overlap),
  )
  expect rejection_of(Vessel { ..tankard(), grooves: [Groove { top: 80 }, second] })
    == (problem, :groove(1))
  expect rejection_of(Vessel { ..tankard(), grooves: [Groove { top: 80 }, Groove { top: 82 }] })
    is none
}

test "a splayed foot-ring keeps its width" {
  var vessel = tankard()
  vessel.readings = [reading(80, 50, 4), angle(10, 20, 4), reading(0, 40, none)]
  vessel.base = Base { kind: :foot_ring, floor: 8, recess: 5, ring_width: 4 }
  expect [mm(36, 0), mm(26, 5)].all(point => passes_through(Section(vessel).outside, point))
}

test "a thickness may be read on the lip, or just under it" {
  var vessel = Vessel { ..tankard(), rim: each(Rim.rounded, Rim.beaded) }
  vessel.readings[0] = reading(110, 51, 8)
  vessel.readings.insert(
    1,
    each(reading(108, 54.5, 7), reading(106, 55, 8), reading(105, 55, 7), reading(103, 54, 6)),
  )
  expect rejection_of(vessel) is none
}

test "a thickness may be read near an angle, but not so near that it would end in the clay" {
  var carinated =
    sherd([reading(100, 30, 8), reading(58, 72, 8), angle(50, 80, each(8, 11)), reading(0, 30, 8)])
  expect rejection_of(carinated) is none
  carinated.readings[1] = reading(52, 78, 8)
  expect rejection_of(carinated) is some((:tangled, _))
  carinated.readings[1].wall = none
  expect rejection_of(carinated) is none
}

test "a thin wall under a heavy rim isn't pinched" {
  readings = [reading(73.5, 91.3, 7.8), reading(58.2, 87.1, 2), reading(0, 69.8, 2.3)]
  section = Section(Vessel { ..sherd(readings), rim: each(Rim.rounded, Rim.beaded) })
  for inner in section.inside.filter(vertex => vertex.point.y < 58_000) {
    expect section.outside.all(outer => Vector.between(inner.point, outer.point).length() > 1950.0)
  }
}

test "a reading below the break is out of order if it has a wall, as is one above the rim" {
  var vessel = broken_mortarium()
  expect rejection_of(vessel) is none
  vessel.readings[3] = each(reading(-45, 174, 6), reading(0.1, 174, none))
  expect rejection_of(vessel) == (:out_of_order, :reading(3))
}

test "a flange that hangs below the break is rejected if it curls through the inside" {
  var vessel = broken_mortarium()
  vessel.readings[4] = reading(-45, 110, none)
  vessel.readings.insert(5, reading(-12, 110, none))
  expect rejection_of(vessel) is some((:crossed, _))
}

test "a groove may be on the part of a flange that's below the break" {
  expect rejection_of(Vessel { ..broken_mortarium(), grooves: [Groove { top: -32 }] }) is none
  expect rejection_of(Vessel { ..broken_mortarium(), grooves: [Groove { top: -44 }] })
    == (:groove_off_wall, :groove(0))
}

// The title that the page gives a rejected vessel, and where it points.
fn complaint(vessel: Vessel) -> (Text, Source?)? {
  (problem, source) = try rejection_of(vessel)
  (problem.title, source)
}

const wall_missing = "A wall thickness is missing"

test "a flagon whose wall is blank below the neck is rejected, even if its last wall is given" {
  var vessel = flagon()
  for edit blank in vessel.readings[2..] { blank.wall = none }
  vessel.readings[6].wall = each(none, some(7))
  expect complaint(vessel) == (wall_missing, :reading(2))
}

test "so is a sherd whose body has blank walls" {
  readings = [
    reading(0, 80, 6), angle(-18, 64, 7), reading(-45, 90, none), reading(-70, 100, none),
    reading(-120, 80, 6),
  ]
  expect complaint(standing_on(:missing, readings)) == (wall_missing, :reading(2))
}

test "walls may be blank for a drop of ten times the one before them, and no more" {
  var vessel = standing_on(:flat, [
    reading(80, 50, 4), reading(60, 50, 4), reading(40, 56, none), reading(20, 50, 6),
    reading(0, 40, 5),
  ])
  expect complaint(vessel) is none
  vessel.readings[1].wall = 3.9
  expect complaint(vessel) == (wall_missing, :reading(2))
}

test "whichever walls are left blank, just a long run is refused, at its first reading" {
  var refused = 0, allowed = 0
  for seed in u64(0)..400 {
    whole = ordinary_pot(seed)
    (count, inside) = (whole.readings.size, Section(whole).inside)
    floor = if whole.base.kind == :missing { -2_000_000 } else { inside[inside.size - 1].point.y }
    for first in 1..count {
      var pot = copy whole
      before = pot.readings[first - 1]
      limit = 10 * vessel.micrometers(before.wall else panic("each has a wall"))
      for last in first..count {
        pot.readings[last].wall = none
        next = pot.readings.get(last + 1)?.point().y
        if next is none and pot.base.kind == :missing {
          expect complaint(pot) == (wall_missing, :reading(last))
        } else if before.point().y - max(next else floor, floor) > limit {
          expect complaint(pot) == (wall_missing, :reading(first))
          refused += 1
        } else if first > 1 or next is not none {
          expect complaint(pot)?.0 != wall_missing
          allowed += 1
        }
      }
    }
  }

  expect refused > 1000 and allowed > 200
}
