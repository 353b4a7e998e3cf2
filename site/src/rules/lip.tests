// Walls that are read on a round lip, or just under it.
import ./builders { angle, reading, rim_sherd }
import ./calipers { distance_to, figure_of, levels_of }
import ./generators { nooked_sherd, traced_sherd }
import ./pots { everted_rim, storage_jar, upright_rim }
import ./section { Section }
import ./vessel { Mm, Reading, Rim, Thickness, Vessel }

// From a reading to the nearest place on the inside, in millimeters.
fn clay_at(pot: Vessel, index: Int) -> F64 {
  distance_to(Section(pot).inside, pot.readings[index].point()) / 1000.0
}

test "a storage jar's neck is as thick as it's read, right under the bead" {
  (neck, least, most) = each(
    (angle(319, 98, 12), 8.0, 12.0),
    (angle(319, 98, 8), 6.0, 8.0),
    (angle(320, 96, 12), 8.0, 12.0),
    (angle(318.5, 105, 12), 10.0, 12.0),
    (reading(318.5, 105, 12), 11.8, 12.0),
    (angle(319, 98, 22), 16.0, 22.0),
  )
  expect least <= clay_at(storage_jar(neck), 1) <= most
}

test "so is a rim sherd's, whether or not it's ticked" {
  ticked = [reading(0, 70, 10), angle(-9, 72, 7), reading(-30, 92, 6), reading(-60, 100, 6)]
  expect 6.0 <= clay_at(rim_sherd(:beaded, ticked), 1) <= 7.0
  smooth = [reading(0, 100, 20), reading(-17, 90, 10), reading(-60, 110, 10)]
  expect 9.0 <= clay_at(rim_sherd(each(Rim.rounded, Rim.beaded), smooth), 1) <= 10.0
}

test "a wall that's read on a plain lip gives way to the lip's width" {
  var pot = rim_sherd(:rounded, [
    reading(0, 97, 6), reading(-5, 99, 6), reading(-10, 97, 6), reading(-15, 95, 6),
    reading(-20, 92, 6),
  ])
  expect levels_of(pot) == [0]
  inside = Section(pot).inside
  pot.readings[1].wall = 2
  expect Section(pot).inside == inside
}

test "wherever a lip meets its neck, the wall is drawn at its thickness" {
  pot = nooked_sherd(u64(each(0..1000)))
  (index, section) = (pot.readings.size - 3, Section(pot))
  neck = pot.readings[index]
  wall = F64(micrometers(neck.wall else panic("the neck has a wall")))
  inside = section.inside.filter(vertex => vertex.source == :reading(index))
  expect inside.any(inner => Vector.between(neck.point(), inner.point).length().is_near(wall, 1.0))

  // Beside an angle it's thinner, since the thickness there is the diagonal one.
  least = wall * (if neck.is_angle { 0.75 } else { 0.9 })
  expect distance_to(section.inside, neck.point()) >= least
  for inner in inside.filter(vertex => vertex.point.y <= neck.point().y) {
    expect distance_to(section.outside, inner.point) >= least
  }
}

test "a sound rim is accepted, however many of its readings are on the lip" {
  _ = Section(traced_sherd(u64(each(0..500)), each(Rim.rounded, Rim.beaded)))
}

test "the lip meets the neck where the outline turns outward by more than 35 degrees" {
  // The second reading is on the lip's circle, which runs 36.9 degrees inward from upright there.
  var pot = rim_sherd(:beaded, [reading(0, 100, 10), reading(-8, 104, 7), reading(-48, 103, 9)])
  expect clay_at(pot, 1).is_near(7.0, 0.01)
  pot.readings[2].radius = 102.4
  expect clay_at(pot, 1) > 8.5
}

test "a neck that's too thick to fit under the crown is cut off level with it" {
  pot = rim_sherd(:rounded, [
    reading(0, 100, 6), reading(-5.5, 98, 6), reading(-7, 90, 6), reading(-20, 80, 6),
  ])
  expect Section(pot).inside.map(vertex => vertex.point.y).max() == 0
  expect clay_at(pot, 1).is_near(5.5, 0.05)
}

test "a neck may be read again just below the bead, though the two thicknesses cross" {
  pot = rim_sherd(:beaded, [
    reading(0, 130, 10.8), angle(-9, 134, 7.4), reading(-10, 134, 7.4), reading(-20, 137, 7.4),
  ])
  expect clay_at(pot, each(1, 2)).is_near(7.4, 0.3)
}

test "a rounded lip that's read on has no line across it, unless that reading is ticked" {
  var pot = each(upright_rim(), everted_rim())
  expect levels_of(pot) == [0]
  pot.readings[1].is_angle = true
  expect levels_of(pot) == [0, pot.readings[1].height]
}

test "a plain rim that's read at even steps has just the rim's line, and one for a ticked reading" {
  var pot = traced_sherd(u64(each(0..500)), :rounded)
  expect levels_of(pot) == [0]
  pot.readings[1].is_angle = true
  expect levels_of(pot) == [0, pot.readings[1].height]
}

test "a lip has no line above a ticked neck, and a rounded one has none above a smooth neck" {
  pot = nooked_sherd(u64(each(0..500)))
  [_, neck, _, _] = pot.readings else return
  if neck.is_angle { expect levels_of(pot) == [0, neck.height] }
  if not neck.is_angle and pot.rim == :rounded { expect levels_of(pot) == [0] }
}

test "a neck that's as thick as its lip is drawn so, even just beyond the lip's width" {
  neck = Reading {
    height: Mm.units(-each(100..121)),
    radius: each(97, 99, 100),
    wall: 10,
    is_angle: each(false, true),
  }

  pot = rim_sherd(each(Rim.rounded, Rim.beaded), [
    reading(0, 100, 10),
    neck,
    reading(-40, each(95, 115), 10),
  ])
  expect (if neck.is_angle { 8.5 } else { 9.0 }) <= clay_at(pot, 1) <= 10.01
}

fn hooked_rim(wall_on_hook: Thickness?) -> Vessel {
  rim_sherd(:rounded, [
    reading(0, 100, 20), reading(-10, 110, wall_on_hook), reading(-22, 109, wall_on_hook),
    reading(-18, 98, 10), reading(-50, 105, 10), reading(-90, 120, 10),
  ])
}

test "a hooked lip has lines at just its rim and its hem, and the walls on its hook give way" {
  pot = hooked_rim(none)
  expect levels_of(pot) == [0, -22] and levels_of(pot, is_dashed: true) == []
  expect clay_at(pot, 3).is_near(10.0, 0.2)
  expect figure_of(hooked_rim(each(5, 20))).clay == figure_of(pot).clay
}

test "a last wall doesn't give way, even within the lip's width" {
  (wall, length): (Thickness, F64) = each((6, 6000.0), (4, 4000.0))
  section = Section(rim_sherd(:rounded, [reading(0, 100, 10), reading(-8, 103, wall)]))
  (outer, inner) =
    (section.outside[section.outside.size - 1], section.inside[section.inside.size - 1])
  expect Vector.between(outer.point, inner.point).length().is_near(length, 200.0)
}
