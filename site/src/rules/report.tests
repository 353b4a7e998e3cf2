import ./pots { fine_reading, gathered, reading, sherd, tankard }

test "tankards at half size go six to a plate, whose numbers follow on from the first" {
  // Each takes 61 by 69 mm, of a plate's 180 by 247.
  var assemblage = gathered(List.filled(7, tankard()))
  assemblage.settings = Settings { scale: :half, first_plate: 14 }
  report = Report(assemblage)
  expect report.plates() == [14, 15] and report.oversized() == []
  expect report.on_plate(14).map(entry => entry.number) == [1, 2, 3, 4, 5, 6]
  expect report.on_plate(15).map(entry => entry.number) == [7]
}

test "a vessel that's too wide makes the scale smaller for all, and is named" {
  var assemblage = gathered([tankard(), sherd([reading(40, 300, 9), reading(0, 300, 9)])])
  assemblage.settings.scale = :half
  expect Report(assemblage).scale == :quarter
  expect Report(assemblage).oversized().map(entry => entry.number) == [2]
}

fn scale_for(width: Int, height: Int, asked: Scale, paper: Paper) -> Scale {
  readings = [fine_reading(height, width / 2, 50, false), fine_reading(0, width / 2, 50, false)]
  var assemblage = gathered([Vessel { ..tankard(), readings }])
  assemblage.settings = Settings { scale: asked, paper }
  Report(assemblage).scale
}

// The sizes are in tenths of a millimeter. A drawing may be 174 by 233 mm on A4, and 179 by 215 on
// US Letter.
test scale_for {
  1740, 2330, :full, :a4     => :full
  1742, 2330, :full, :a4     => :half
  1740, 2331, :full, :a4     => :half
  1790, 2150, :full, :letter => :full
  1790, 2151, :full, :letter => :half
  10_442, 500, :half, :a4    => :eighth
  500, 500, :tenth, :a4      => :tenth
}

test "the largest vessel that can be typed still fits" {
  var assemblage =
    gathered([sherd([reading(2000, 1000, 200), reading(0, 300, 200), reading(-2000, 1000, 200)])])
  assemblage.settings.paper = :letter
  expect Report(assemblage).entries[0].outcome is :drawn(_)
}

test "a rejected vessel keeps its number and a place" {
  report = Report(gathered([sherd([]), tankard()]))
  expect report.on_plate(1).map(entry => entry.outcome is :drawn(_)) == [false, true]
}

expect Report(Assemblage()).plates() == []
