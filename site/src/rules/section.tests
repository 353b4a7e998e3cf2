// The shape of a wall that's accepted. measurements.tests and flaws.tests have those that aren't.
import ./builders { angle, mm, reading, sherd }
import ./flaws { ring_of }
import ./geometry { Point }
import ./pots { tankard }
import ./vector { Vector }
import ./vessel { Base, Groove, Rim }

fn Section.ring(self) -> List<Point> { ring_of(@outside, @inside) }

test "thickness is measured square to a sloping wall" {
  // The wall rises 4 for each 3 outward, so 5 mm inward is 4 across and 3 up.
  section = Section(sherd([reading(40, 60, 5), reading(0, 30, 10)]))
  expect section.inside.first()?.point == mm(56, 43)
  expect section.inside.last()?.point == mm(22, 6)
}

test "the inside runs straight past a cordon" {
  section = Section(sherd([reading(40, 50, 5), angle(20, 58, none), reading(0, 50, 5)]))
  expect passes_through(section.outside, mm(58, 20))
  expect section.inside.all(vertex => vertex.point.x == 45_000)
}

test "every kind of rim has its top at the top reading" {
  var vessel = tankard()
  vessel.rim = each(Rim.rounded, Rim.beaded, Rim.flat, Rim.beveled)
  vessel.readings[0].radius = each(30, 55, 120)
  expect Section(vessel).ring().map(point => point.y).max() == 110_000
}

test "a lip is as wide as the top reading's thickness" {
  var vessel = tankard()
  expect Section(vessel).inside[0].point == mm(50, 110)
  vessel.rim = :beveled
  expect Section(vessel).inside[0].point == Point { x: 50_000, y: 106_667 }
  vessel.rim = :rounded
  vessel.readings[0] = reading(110, 52.5, 5)
  expect Section(vessel).ring().has(mm(55, 107.5)) and Section(vessel).ring().has(mm(50, 107.5))
}

test "a bead is flush inside and stands out from the wall" {
  var vessel = Vessel { ..tankard(), rim: :beaded }
  vessel.readings[0] = reading(110, 55, 10)
  section = Section(vessel)
  expect passes_through(section.inside, mm(50, 105))
  expect section.outside.map(vertex => vertex.point.x).max() is some(59_950..=60_000)
}

test "each kind of base closes both faces at the axis" {
  var vessel = tankard()
  expect Section(vessel).ring().filter(point => point.x < 50_000) == [mm(0, 0), mm(0, 10)]
  expect passes_through(Section(vessel).inside, mm(50, 10))
  vessel.base = Base { kind: :foot_ring, floor: 10, recess: 3, ring_width: 8 }
  expect Section(vessel).ring().filter(point => point.x < 50_000)
    == [mm(47, 0), mm(46, 3), mm(0, 3), mm(0, 13)]
  vessel.base.kind = :domed
  expect Section(vessel).ring().filter(point => point.x == 0) == [mm(0, 3), mm(0, 13)]
}

test "a thickness that's read at the tip of a round base is that of the floor" {
  var vessel = tankard()
  vessel.readings[2] = reading(0, 0, 14)
  expect Section(vessel).ring().filter(point => point.x == 0) == [mm(0, 0), mm(0, 14)]
}

test "a thin wall keeps its thickness round a shoulder, between readings that are far apart" {
  section = Section(sherd([
    reading(200, 20, 2), reading(150, 20, 2), reading(90, 90, 2), reading(0, 40, 2),
  ]))
  for inner in section.inside {
    gap = section.outside.map(outer => Vector.between(inner.point, outer.point).length()).min()
    expect gap is some(width) and width.is_near(2000.0, 50.0)
  }
}

test "a groove is as wide and as deep as it was measured, and may begin at a reading" {
  outside =
    Section(Vessel { ..tankard(), grooves: [Groove { top: 60, width: 4, depth: 2 }] }).outside
  expect [mm(55, 60), mm(53, 58), mm(55, 56)].all(point => passes_through(outside, point))
  expect outside.all(vertex => vertex.point.x >= 53_000 or vertex.point.y == 0)
}

test "a splayed foot-ring keeps its width" {
  var vessel = tankard()
  vessel.readings = [reading(80, 50, 4), angle(10, 20, 4), reading(0, 40, none)]
  vessel.base = Base { kind: :foot_ring, floor: 8, recess: 5, ring_width: 4 }
  expect [mm(36, 0), mm(26, 5)].all(point => passes_through(Section(vessel).outside, point))
}

test "a thin wall under a heavy rim isn't pinched" {
  readings = [reading(73.5, 91.3, 7.8), reading(58.2, 87.1, 2), reading(0, 69.8, 2.3)]
  section = Section(Vessel { ..sherd(readings), rim: each(Rim.rounded, Rim.beaded) })
  for inner in section.inside.filter(vertex => vertex.point.y < 58_000) {
    expect section.outside.all(outer => Vector.between(inner.point, outer.point).length() > 1950.0)
  }
}
