import ./builders { angle, band, gathered, holed, mm, reading, restored, standing_on, surviving }
import ./capacity
import ./pots {
  beaded_rim_sherd, broken_mortarium, carinated_bowl, dish, flanged_bowl, mortarium, restored_jar,
  tankard, tub, undercut_jar, wide_rimmed_bowl,
}
import ./printing { Spacing, dabs_along, dabs_in, spacing_across }
import ./samples
import ./summary { Summary }
import ./vessel { BaseKind, Mm, Vessel }

fn report_of(vessel: Vessel, scale: Scale) -> Report {
  var work = gathered([vessel])
  work.settings.scale = scale
  Report(work)
}

// The ink of a saved plate, along one of a vessel's heights between two distances from its axis.
// Ink crosses that line if it's more than 25 degrees off level.
fn ink_at(
  vessel: Vessel,
  scale: Scale,
  height: Mm,
  from: Mm,
  to: Mm,
  counts_crossings: Bool = true,
) -> Spacing {
  whole = report_of(vessel, scale)
  projection = projection_of(whole.entries[0], scale) else panic("it's drawn")
  (left, y) = projection.on_paper(mm(from, height))
  dabs =
    dabs_in(Plate(whole, 1).svg()).filter(dab => counts_crossings or dab.direction.x.abs() > 0.9)
  spacing_across(dabs, left, projection.on_paper(mm(to, height)).0, y)
}

test "a guessed base shows its gaps on the right" {
  expect ink_at(restored_jar(48), :half, 0, 0, 48).gaps.size >= 12
  expect ink_at(restored_jar(48), :quarter, 0, 0, 48).gaps.size >= 6
}

test "a guessed base is dashed, whatever its radius" {
  scale = each(Scale.half, Scale.third, Scale.quarter)
  radius = Mm.units(10 * each(20..91))
  expect ink_at(restored_jar(radius), scale, 0, 1, radius - 1).is_dashed()
}

test "a lost floor is dashed above and below on the left, and its base line is still solid" {
  pot = holed(dish(), 60)
  spacing = ink_at(pot, :half, each(0, 7), -59.8, -0.3)
  expect spacing.is_dashed() and spacing.gaps.size >= 15
  expect ink_at(pot, :half, 0, 0, 84).gaps == []
}

test "a guessed flange is dashed above and below, on both sides" {
  readings = [
    reading(80, 90, 6), angle(70, 90, 6), angle(70, 117, none), angle(64, 117, none),
    angle(64, 88, 6), reading(0, 50, 7),
  ]
  (bowl, height) = (restored(readings, 0, 40), Mm.units(each(700, 640)))
  expect ink_at(bowl, :half, height, -116, -91).is_dashed()
  expect ink_at(bowl, :half, height, 91, 116).is_dashed()
  expect ink_at(bowl, :half, height, 1, 87).is_dashed()
}

test "a guessed flat rim is dashed underneath, and what survives stays solid" {
  readings = [
    reading(90, 119, 7), angle(83, 119, none), angle(83, 95, 6), angle(45, 90, 6),
    reading(0, 40, 7),
  ]
  bowl = Vessel { ..restored(readings, 0, 60), rim: :flat }
  expect ink_at(bowl, :half, 83, -118, -96).is_dashed()
  expect ink_at(bowl, :half, 83, 96, 118).is_dashed()
  expect ink_at(bowl, :half, 0, -40, 40).gaps == [] and ink_at(bowl, :half, 45, 0, 90).gaps == []
}

test "a flange that hangs below the break is drawn whole, above the vessel's number" {
  sheet = Plate(report_of(broken_mortarium(), :quarter), 1)

  // The center line is at 104.5 across, and the rim line at 18 down.
  for corner in ["M69.50 18.00L139.50 18.00", "L61.00 29.25", "L148.00 29.25"] {
    expect sheet.shapes.any(shape => shape.path.contains(corner))
  }

  expect sheet.labels[0].text == "1" and sheet.labels[0].y - sheet.labels[0].size > 29.25
}

const bases: List<BaseKind> = [:flat, :domed, :foot_ring]

fn summary_of(vessel: Vessel) -> Summary {
  Summary(vessel, report_of(vessel, :half).entries[0].outcome)
}

fn capacity_of(vessel: Vessel) -> Text? { summary_of(vessel).milliliters.map(capacity.describe) }

test "a bowl has a base line on any kind of base, which is dashed if it's guessed" {
  bowl = carinated_bowl(each(bases))
  expect ink_at(bowl, :half, 0, 0, 40).gaps == []
  guessed = ink_at(surviving(bowl, 30, 90), :half, 0, 0, 40)
  expect guessed.is_dashed() and guessed.gaps.size >= 10
  expect guessed.dashes.sum() + guessed.gaps.sum() == 2000
}

test "the hollow in a foot-ring stays open on the left" {
  bowl = carinated_bowl(:foot_ring)
  expect ink_at(bowl, :half, 0, -34, -1).dashes == [] and capacity_of(bowl) == "1.7 L"
}

test "a mortarium has a base line, and its flange still hides what's behind it" {
  expect ink_at(mortarium(), :quarter, -95, 0, 55).gaps == []
  expect ink_at(mortarium(), :quarter, each(-18, -22), 1, 170).dashes == []
  expect capacity_of(mortarium()) == "2.9 L"
}

test "a jar with an undercut rim has a base line, unless its base is round" {
  expect ink_at(undercut_jar(38), :half, 0, 0, 38).gaps == []
  expect ink_at(undercut_jar(0), :half, 0, 15, 38).dashes == []
}

test "a wide, flat rim has a line right across, which is dashed if it's guessed" {
  bowl = wide_rimmed_bowl(each(bases))
  expect ink_at(bowl, :half, 80, -108, 108).gaps == []
  expect is_dashed_all_along(surviving(bowl, 0, 40), each(Scale.half, Scale.quarter), 80, -108, 108)
  expect summary_of(bowl).rim_diameter?.size == 180
}

test "a level flange has unbroken lines from the center line, above and below" {
  expect ink_at(flanged_bowl(each(bases)), :half, each(70, 62), 0, 108).gaps == []
}

// A line that meets this one may add its own width to a dash.
fn is_dashed_all_along(vessel: Vessel, scale: Scale, height: Mm, from: Mm, to: Mm) -> Bool {
  ink_at(vessel, scale, height, from, to, counts_crossings: false).is_dashed()
    and ink_at(vessel, scale, height, from, to).dashes.all(dash => dash <= 122)
}

test "the lines of a guessed level flange are dashed all along" {
  bowl = surviving(flanged_bowl(each(bases)), 0, 40)
  expect is_dashed_all_along(bowl, each(Scale.half, Scale.quarter), each(70, 62), 0, 108)
}

test "a level shoulder joins the neck to the body, even under an undercut rim" {
  var bottle = standing_on(:domed, [
    reading(200, 25, 6), reading(170, 22, 5), angle(150, 24, 5), reading(150, 60, 5),
    reading(130, 80, 5), reading(60, 80, 5), reading(0, 70, 6),
  ])
  if each(true, false) {
    bottle.readings.insert(1, reading(186, 38, none))
    bottle.readings.insert(2, angle(190, 26, 6))
  }

  expect ink_at(bottle, :half, 150, 0, 60).gaps == []
}

test "a rim sherd has a rim line across both halves, and no base line" {
  expect ink_at(beaded_rim_sherd(), :quarter, 0, -60, 60).dashes == [3000]

  // The center line is at 104.5 across.
  expect Plate(report_of(beaded_rim_sherd(), :quarter), 1)
    .svg()
    .contains("M89.50 18.00L119.50 18.00M")
  expect ink_at(beaded_rim_sherd(), :quarter, -55, 1, 96).dashes == []
}

// The left, top, right and bottom of all the lines in these shapes.
fn box_round(shapes: [Shape]) -> (F64, F64, F64, F64) {
  ends = shapes
    .flat_map(shape => dabs_along(shape.path, "none", 0.0))
    .flat_map(dab => [dab.from, dab.from.plus(dab.direction.times(dab.length))])
  (xs, ys) = (ends.map(end => end.x), ends.map(end => end.y))
  (some(left), some(top), some(right), some(bottom)) =
    (xs.min(), ys.min(), xs.max(), ys.max()) else panic("something is drawn")
  (left, top, right, bottom)
}

test "at every scale, the bar is as long as it says, and so is a drawing" {
  scale = each(Scale.all)
  sheet = Plate(report_of(tankard(), scale), 1)
  [_, caption, _, end] = sheet.labels else panic("it has a number, a caption and a bar")
  reduction = caption.text.cut(':').1?.strip_suffix(".")?.to_float() else panic("it names a scale")
  centimeters = end.text.strip_suffix(" cm")?.to_float() else panic("it names a length")
  bar = sheet.shapes.size - 5
  (start, _, finish, _) = box_round(sheet.shapes[bar..])
  expect (finish - start).is_near(10.0 * centimeters / reduction, 0.011)
  (left, top, right, bottom) = box_round(sheet.shapes[..bar])
  expect [right - left, bottom - top].all(side => side.is_near(110.0 / reduction, 0.011))
}

test "each sample's black section is once on the plates, in the place that its entry gives" {
  var work = samples.gathered()
  work.settings.scale = each(Scale.half, Scale.third, Scale.tenth)
  work.settings.paper = each(Paper.all)
  for pot in copy work.vessels { work.update(Vessel { ..pot, extent: :whole }) }
  whole = Report(work)
  var found = List<Int?>()
  for number in whole.plates() {
    for shape in Plate(whole, number).shapes
        .filter(one => one.is_filled and one.line_width == 0.0) {
      (left, top, right, bottom) = box_round([shape])
      found.push(entry_at(whole, number, left, top)?.number)
      expect entry_at(whole, number, right, bottom)?.number == found.size
    }
  }

  expect found == List.filled_by(12, index => some(index + 1))
}

test "a band's marks are printed in their places, on the right and between the sherds' edges" {
  pot = surviving(tub([band(:rouletting, 60, 45, width: 10, height: 6)]), 52, 100)
  row = ink_at(pot, :half, 58, 1, 59)
  expect row.dashes == List.filled(8, 12) and row.gaps[0] == 194
  expect ink_at(pot, :half, 53, 1, 59).dashes.size == 7
  expect ink_at(pot, :half, each(61, 55, 51.5, 47), 1, 59).dashes == []
  expect ink_at(pot, :half, 58, -54, -1).dashes == []
}

test "bands add their marks to the plates, and change nothing else on them" {
  var plain = samples.gathered()
  plain.settings.scale = each(Scale.half, Scale.fifth)
  var decorated = copy plain
  for pot in copy plain.vessels {
    plain.update(pot.without_bands_or_plate())
    whole_wall = band(:lattice, pot.readings[0].height, pot.lowest_height() else 0)
    decorated.update(Vessel { ..pot, bands: [whole_wall] })
  }

  (before, after) = (Report(plain), Report(decorated))
  expect after.plates() == before.plates()
  for number in before.plates() {
    sheet = Plate(after, number)
    others = sheet.shapes.filter(shape => shape.line_width != 0.12)
    expect Plate { ..sheet, shapes: others } == Plate(before, number)
    expect sheet.shapes.size - others.size == before.on_plate(number).size
  }
}
