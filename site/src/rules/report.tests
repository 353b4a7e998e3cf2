import ./builders { fine_reading, gathered, reading, sherd }
import ./pots { tankard, tub }
import ./samples
import ./vessel { PlateNumber }

test "tankards at half size go six to a plate, whose numbers follow on from the first" {
  // Each takes 61 by 69 mm, of a plate's 180 by 247.
  var assemblage = gathered(List.filled(7, tankard()))
  assemblage.settings = Settings { scale: :half, first_plate: 14 }
  report = Report(assemblage)
  expect report.plates() == [14, 15] and report.oversized() == []
  expect report.on_plate(14).map(entry => entry.number) == [1, 2, 3, 4, 5, 6]
  expect report.on_plate(15).map(entry => entry.number) == [7]
}

test "a vessel that's too wide makes the scale smaller for all, and is named" {
  var assemblage = gathered([tankard(), sherd([reading(40, 300, 9), reading(0, 300, 9)])])
  assemblage.settings.scale = :half
  expect Report(assemblage).scale == :quarter
  expect Report(assemblage).oversized().map(entry => entry.number) == [2]
}

fn scale_for(width: Int, height: Int, asked: Scale, paper: Paper) -> Scale {
  readings = [fine_reading(height, width / 2, 50, false), fine_reading(0, width / 2, 50, false)]
  var assemblage = gathered([Vessel { ..tankard(), readings }])
  assemblage.settings = Settings { scale: asked, paper }
  Report(assemblage).scale
}

// The sizes are in tenths of a millimeter. A drawing may be 174 by 233 mm on A4, and 179 by 215 on
// US Letter.
test scale_for {
  1740, 2330, :full, :a4     => :full
  1742, 2330, :full, :a4     => :half
  1740, 2331, :full, :a4     => :half
  1790, 2150, :full, :letter => :full
  1790, 2151, :full, :letter => :half
  10_442, 500, :half, :a4    => :eighth
  500, 500, :tenth, :a4      => :tenth
}

test "the largest vessel that can be typed still fits" {
  var assemblage =
    gathered([sherd([reading(2000, 1000, 200), reading(0, 300, 200), reading(-2000, 1000, 200)])])
  assemblage.settings.paper = :letter
  expect Report(assemblage).entries[0].outcome is :drawn(_)
}

test "a rejected vessel keeps its number and a place" {
  report = Report(gathered([sherd([]), tankard()]))
  expect report.on_plate(1).map(entry => entry.outcome is :drawn(_)) == [false, true]
}

expect Report(Assemblage()).plates() == []

// Ten tubs at 1:2, which go six to a plate. Each start has a vessel's number and its plate's.
fn tubs(starts: [(Int, PlateNumber?)], first_plate: PlateNumber = 1) -> Assemblage {
  var assemblage = gathered(List.filled(10, tub([])))
  assemblage.settings = Settings { scale: :half, first_plate }
  for (id, plate_number) in starts {
    assemblage.update(Vessel { ..tub([]), id, begins_plate: true, plate_number })
  }

  assemblage
}

// Each plate's number, and its first and last vessel's.
fn layout(report: Report) -> Text {
  report.plates()
    .map(plate => {
      entries = report.on_plate(plate)
      "{plate}: {entries[0].number}-{entries[entries.size - 1].number}"
    })
    .join(", ")
}

fn numbered(starts: [(Int, PlateNumber?)], first_plate: PlateNumber) -> Text {
  layout(Report(tubs(starts, first_plate: first_plate)))
}

test numbered {
  [(3, 12)], 1                              => "1: 1-2, 12: 3-8, 13: 9-10"
  [(3, 12), (5, none), (10, 20)], 1         => "1: 1-2, 12: 3-4, 13: 5-9, 20: 10-10"
  [(3, 12), (5, none), (10, 20)], 5         => "5: 1-2, 12: 3-4, 13: 5-9, 20: 10-10"
  [(1, 8), (3, 12), (5, none), (10, 20)], 5 => "8: 1-2, 12: 3-4, 13: 5-9, 20: 10-10"
  [(1, 2)], 5                               => "2: 1-6, 3: 7-10"
  [(1, none)], 5                            => "5: 1-6, 6: 7-10"
  [(3, 9999)], 1                            => "1: 1-2, 9999: 3-8, 10000: 9-10"
}

test "a number that's no higher than the plate before gives way to the next one" {
  expect numbered([(3, each(1, 2))], 1) == "1: 1-2, 2: 3-8, 3: 9-10"
  expect numbered([(3, 12), (10, each(1, 5, 12, 13))], 1) == "1: 1-2, 12: 3-8, 13: 9-9, 14: 10-10"
  expect numbered([(3, 12)], 20) == "20: 1-2, 21: 3-8, 22: 9-10"
}

test "a vessel that's too large makes the scale smaller in every phase" {
  var assemblage = tubs([(3, 12)])
  _ = assemblage.add(Vessel { ..tub([]), readings: [reading(600, 100, 10), reading(0, 100, 10)] })
  report = Report(assemblage)
  expect report.scale == :third and layout(report) == "1: 1-2, 12: 3-8, 13: 9-11"
}

test "a sample begins plate 7" {
  var assemblage = samples.gathered()
  expect assemblage.vessels.all(vessel => not vessel.begins_plate and vessel.plate_number is none)
  assemblage.update(Vessel { ..assemblage.vessels[3], begins_plate: true, plate_number: 7 })
  report = Report(assemblage)
  expect report.scale == :third and layout(report) == "1: 1-3, 7: 4-11, 8: 12-12"
}
