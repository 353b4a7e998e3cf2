import ./pots { angle, broken_mortarium, gathered, mm, reading, restored, restored_jar }
import ./printing { Pattern, marks_in, pattern_across }
import ./vessel { Mm, Vessel }

fn report_of(vessel: Vessel, scale: Scale) -> Report {
  var work = gathered([vessel])
  work.settings.scale = scale
  Report(work)
}

// The ink of a saved plate, along one of a vessel's heights between two distances from its axis.
fn ink_at(vessel: Vessel, scale: Scale, height: Mm, from: Mm, to: Mm) -> Pattern {
  whole = report_of(vessel, scale)
  projection = projection_of(whole.entries[0], scale) else panic("it's drawn")
  (left, y) = projection.on_paper(mm(from, height))
  pattern_across(marks_in(Plate(whole, 1).svg()), left, projection.on_paper(mm(to, height)).0, y)
}

test "a guessed base shows its gaps on the right" {
  expect ink_at(restored_jar(48), :half, 0, 0, 48).gaps.size >= 12
  expect ink_at(restored_jar(48), :quarter, 0, 0, 48).gaps.size >= 6
}

test "a guessed base is dashed, whatever its radius" {
  scale = each(Scale.half, Scale.third, Scale.quarter)
  radius = Mm.units(10 * each(20..91))
  expect ink_at(restored_jar(radius), scale, 0, 1, radius - 1).is_dashed()
}

test "a guessed flange is dashed above and below, on both sides" {
  readings = [
    reading(80, 90, 6), angle(70, 90, 6), angle(70, 117, none), angle(64, 117, none),
    angle(64, 88, 6), reading(0, 50, 7),
  ]
  (bowl, height) = (restored(readings, 0, 40), Mm.units(each(700, 640)))
  expect ink_at(bowl, :half, height, -116, -91).is_dashed()
  expect ink_at(bowl, :half, height, 91, 116).is_dashed()
  expect ink_at(bowl, :half, height, 1, 87).is_dashed()
}

test "a guessed flat rim is dashed underneath, and what survives stays solid" {
  readings = [
    reading(90, 119, 7), angle(83, 119, none), angle(83, 95, 6), angle(45, 90, 6),
    reading(0, 40, 7),
  ]
  bowl = Vessel { ..restored(readings, 0, 60), rim: :flat }
  expect ink_at(bowl, :half, 83, -118, -96).is_dashed()
  expect ink_at(bowl, :half, 83, 96, 118).is_dashed()
  expect ink_at(bowl, :half, 0, -40, 40).gaps == [] and ink_at(bowl, :half, 45, 0, 90).gaps == []
}

test "a flange that hangs below the break is drawn whole, above the vessel's number" {
  sheet = Plate(report_of(broken_mortarium(), :quarter), 1)

  // The center line is at 104.5 across, and the rim line at 18 down.
  for corner in ["M104.50 18.00L139.50 18.00", "L61.00 29.25", "L148.00 29.25"] {
    expect sheet.shapes.any(shape => shape.path.contains(corner))
  }

  expect sheet.labels[0].text == "1" and sheet.labels[0].y - sheet.labels[0].size > 29.25
}
