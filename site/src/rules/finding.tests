import ./builders { mm }
import ./calipers { figure_of }
import ./pots { carinated_bowl, flanged_bowl, mortarium, tankard }
import ./vessel { BaseKind, Groove }

fn grooved() -> Figure {
  figure_of(Vessel { ..tankard(), grooves: [Groove { top: 90 }] })
}

test "each face and each side leads to the nearest measurement" {
  (point, source) = each(
    (mm(-55, 50), Source.reading(1)),
    (mm(-49, 20), Source.reading(2)),
    (mm(56, 102), Source.reading(0)),
    (mm(20, 89), Source.groove(0)),
    (mm(-10, 11), Source.base),
  )
  expect source_near(grooved(), point, 3000.0) == source
}

test "blank paper and the center line lead nowhere" {
  expect source_near(grooved(), each(mm(0, 50), mm(59, 50)), 3000.0) is none
}

test "a reading's stretch reaches halfway to the next" {
  expect stretch_of(grooved(), :reading(1)).map(stroke => stroke.to.point.y).min()
    is some(30_000..=32_000)
}

fn found_on(pot: Vessel, point: Point) -> Source? { source_near(figure_of(pot), point, 1000.0) }

test "a base line leads to the last reading, and the middle of a flat base to the base" {
  hollow = carinated_bowl(each(BaseKind.domed, BaseKind.foot_ring))
  expect found_on(hollow, each(mm(10, 0), mm(30, 0))) == :reading(3)
  expect found_on(mortarium(), mm(40, -95)) == :reading(8)
  expect found_on(mortarium(), mm(15, -95)) == :base
}

test "where lines share a level, the innermost ticked angle is found" {
  var bowl = flanged_bowl(:foot_ring)
  (bowl.readings[2].is_angle, bowl.readings[4].is_angle) = each((false, false), (true, true))
  expect found_on(bowl, mm(45, 70)) == :reading(1) and found_on(bowl, mm(105, 70)) == :reading(2)
  expect found_on(bowl, mm(45, 62)) == :reading(5) and found_on(bowl, mm(105, 62)) == :reading(4)
}

test "a ticked angle is found before a bend or a groove's edge at its level" {
  var bowl = Vessel { ..flanged_bowl(:flat), grooves: [Groove { top: 72 }] }
  (bowl.readings[1].is_angle, bowl.readings[2].is_angle) = (false, true)
  expect found_on(bowl, mm(45, 70)) == :reading(2) and found_on(bowl, mm(45, 72)) == :groove(0)
}
