import ./builders { angle, reading, sherd, standing_on }
import ./calipers { rejection_of }
import ./generators { ordinary_pot }
import ./outline { Source }
import ./pots { broken_mortarium, flagon, tankard }
import ./section { Section }
import ./vessel { Base, Groove }

test "mistakes in the readings are traced to the reading" {
  expect rejection_of(sherd([])) == (:too_few_readings, none)
  expect rejection_of(sherd([reading(5, 50, 5), reading(5, 40, 5)])) == (:too_few_readings, none)
  expect rejection_of(sherd([reading(40, 50, 5), reading(60, 50, 5), reading(0, 50, 5)]))
    == (:out_of_order, :reading(1))
  expect rejection_of(sherd([reading(40, 50, 5), reading(0, 50, 5), reading(0, 50, 4)]))
    == (:repeated, :reading(2))
  expect rejection_of(sherd([reading(40, 50, none), reading(0, 50, 5)]))
    == (:wall_needed, :reading(0))
  expect rejection_of(sherd([reading(40, 50, 5), reading(0, 50, none)]))
    == (:wall_needed, :reading(1))
  expect rejection_of(sherd([reading(40, 10, 5), reading(0, 10, 11)])) == (:past_axis, :reading(1))
}

test "a base that doesn't fit is rejected" {
  base = each(Base { kind: :flat, floor: 110 }, Base { kind: :foot_ring, ring_width: 55 })
  expect rejection_of(Vessel { ..tankard(), base }) == (:base_too_large, :base)
}

test "a groove has to be on the wall, and clear of readings and other grooves" {
  (second, problem) = each(
    (Groove { top: 111 }, Problem.groove_off_wall),
    (Groove { top: 1 }, Problem.groove_off_wall),
    (Groove { top: 61 }, Problem.groove_on_reading),
    (Groove { top: 81 }, Problem.grooves_overlap),
  )
  expect rejection_of(Vessel { ..tankard(), grooves: [Groove { top: 80 }, second] })
    == (problem, :groove(1))
  expect rejection_of(Vessel { ..tankard(), grooves: [Groove { top: 80 }, Groove { top: 82 }] })
    is none
}

test "a reading below the break is out of order if it has a wall, as is one above the rim" {
  var vessel = broken_mortarium()
  expect rejection_of(vessel) is none
  vessel.readings[3] = each(reading(-45, 174, 6), reading(0.1, 174, none))
  expect rejection_of(vessel) == (:out_of_order, :reading(3))
}

test "a groove may be on the part of a flange that's below the break" {
  expect rejection_of(Vessel { ..broken_mortarium(), grooves: [Groove { top: -32 }] }) is none
  expect rejection_of(Vessel { ..broken_mortarium(), grooves: [Groove { top: -44 }] })
    == (:groove_off_wall, :groove(0))
}

// The title that the page gives a rejected vessel, and where it points.
fn complaint(vessel: Vessel) -> (Text, Source?)? {
  (problem, source) = try rejection_of(vessel)
  (problem.title, source)
}

const wall_missing = "A wall thickness is missing"

test "a flagon whose wall is blank below the neck is rejected, even if its last wall is given" {
  var vessel = flagon()
  for edit blank in vessel.readings[2..] { blank.wall = none }
  vessel.readings[6].wall = each(none, some(7))
  expect complaint(vessel) == (wall_missing, :reading(2))
}

test "so is a sherd whose body has blank walls" {
  readings = [
    reading(0, 80, 6), angle(-18, 64, 7), reading(-45, 90, none), reading(-70, 100, none),
    reading(-120, 80, 6),
  ]
  expect complaint(standing_on(:missing, readings)) == (wall_missing, :reading(2))
}

test "walls may be blank for a drop of ten times the one before them, and no more" {
  var vessel = standing_on(:flat, [
    reading(80, 50, 4), reading(60, 50, 4), reading(40, 56, none), reading(20, 50, 6),
    reading(0, 40, 5),
  ])
  expect complaint(vessel) is none
  vessel.readings[1].wall = 3.9
  expect complaint(vessel) == (wall_missing, :reading(2))
}

test "whichever walls are left blank, just a long run is refused, at its first reading" {
  var refused = 0, allowed = 0
  for seed in u64(0)..400 {
    whole = ordinary_pot(seed)
    (count, inside) = (whole.readings.size, Section(whole).inside)
    floor = if whole.base.kind == :missing { -2_000_000 } else { inside[inside.size - 1].point.y }
    for first in 1..count {
      var pot = copy whole
      before = pot.readings[first - 1]
      limit = 10 * vessel.micrometers(before.wall else panic("each has a wall"))
      for last in first..count {
        pot.readings[last].wall = none
        next = pot.readings.get(last + 1)?.point().y
        if next is none and pot.base.kind == :missing {
          expect complaint(pot) == (wall_missing, :reading(last))
        } else if before.point().y - max(next else floor, floor) > limit {
          expect complaint(pot) == (wall_missing, :reading(first))
          refused += 1
        } else if first > 1 or next is not none {
          expect complaint(pot)?.0 != wall_missing
          allowed += 1
        }
      }
    }
  }

  expect refused > 1000 and allowed > 200
}
