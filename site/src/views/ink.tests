// The rules' tests measure a figure. These read the same necks, grooves and feet back from the ink.
import test_tabs
import ../rules/artwork { Projection }
import ../rules/builders { angle, gathered, surviving }
import ../rules/calipers { figure_of, lines_across }
import ../rules/plate
import ../rules/pots { everted_rim, pedestal_cup, sample, shouldered_jar, storage_jar, upright_rim }
import ../rules/printing { Dab, dabs_in }
import ../rules/report { Report }
import ../rules/vector { Vector }
import ../rules/vessel { Groove, Vessel }
import ../visits { dabs_on, enter, on_board, open_with }

with test_tabs

// The cut is inked all round, and the solid lines from the center line are just the pot's own.
fn expect_ink(pot: Vessel, dabs: [Dab], projection: Projection) {
  for stroke in figure_of(pot).strokes.filter(one => one.pen == :cut) {
    (x, y) = projection.on_paper(stroke.to.point)
    expect dabs.any(dab => dab.width == 0.08 and dab.distance_to(Vector { x, y }) < 0.01)
  }

  beside_axis = projection.x + 1.0
  levels = dabs
    .filter(
      dab => dab.width == 0.18
        and dab.from.x < beside_axis < dab.from.x + dab.length * dab.direction.x
    )
    .map(dab => projection.on_vessel(dab.from.x, dab.from.y).y)
  solid = lines_across(pot).filter(line => not line.is_dashed)
  expect levels.size == solid.size
  for index, line in solid { expect (levels[index] - line.end.y).abs() < 50 }
}

test "a neck, a groove and a foot are the same in the preview, on the plate and in a saved SVG" {
  pot = each(
    storage_jar(angle(320, 96, 12)),
    Vessel { ..sample(2), grooves: [Groove { top: 155, width: 3, depth: 0.1 }] },
    surviving(
      Vessel { ..sample(11), bands: [], grooves: [Groove { top: 125, width: 8, depth: 0.5 }] },
      120,
      205,
    ),
    pedestal_cup(30, 42),
    shouldered_jar([77, 76, 75]),
    surviving(sample(8), 27.5, 96),
    upright_rim(),
    everted_rim(),
  )
  tab = open_with([pot])
  expect_ink(pot, dabs_on(tab, ".board"), on_board(pot))
  tab.click("Plates")
  whole = Report(gathered([pot]))
  on_plate = plate.projection_of(whole.entries[0], whole.scale) else panic("it's drawn")
  expect_ink(pot, dabs_on(tab, ".plate"), on_plate)
  tab.click("Save plate 1 as SVG")
  expect_ink(pot, dabs_in(tab.downloads()[0].text()), on_plate)
}

test "the wall that's typed under a bead is drawn" {
  tab = open_with([sample(12)])
  enter(tab, "Height 2", "319")
  enter(tab, "Radius 2", "98")
  enter(tab, "Wall 2", "8")
  jar = storage_jar(angle(319, 98, 8))
  expect_ink(jar, dabs_on(tab, ".board"), on_board(jar))
}
