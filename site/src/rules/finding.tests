import ./pots { mm, tankard }
import ./section { Section }
import ./vessel { Groove }

fn grooved() -> Figure {
  pot = Vessel { ..tankard(), grooves: [Groove { top: 90 }] }
  figure.draw(pot, Section(pot))
}

test "each face and each side leads to the nearest measurement" {
  (point, source) = each(
    (mm(-55, 50), Source.reading(1)),
    (mm(-49, 20), Source.reading(2)),
    (mm(56, 102), Source.reading(0)),
    (mm(20, 89), Source.groove(0)),
    (mm(-10, 11), Source.base),
  )
  expect source_near(grooved(), point, 3000.0) == source
}

test "blank paper and the center line lead nowhere" {
  expect source_near(grooved(), each(mm(0, 50), mm(59, 50)), 3000.0) is none
}

test "a reading's stretch reaches halfway to the next" {
  expect stretch_of(grooved(), :reading(1)).map(stroke => stroke.to.point.y).min()
    is some(30_000..=32_000)
}
