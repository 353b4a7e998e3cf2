import ./builders { angle, band, reading, surviving }
import ./pots { dish, tub }
import ./vessel { Mm, Repeat, Span, micrometers }

fn marks_of(pot: Vessel, scale: Scale = :half) -> List<Stroke> {
  outcome = drawing.of(pot)
  expect outcome is :drawn(_)
  of(pot, outcome, scale).strokes
}

// The corners of each unbroken line.
fn lines_of(pot: Vessel, scale: Scale = :half) -> List<List<Point>> {
  var lines = List<List<Point>>()
  for mark in marks_of(pot, scale: scale) {
    if lines.last()?.last() != mark.from.point { lines.push([mark.from.point]) }
    lines[lines.size - 1].push(mark.to.point)
  }

  lines
}

fn tenths(length: Int) -> Text { (F64(length) / 1000.0).to_fixed(1) }
fn place(point: Point) -> Text { "{tenths(point.x)} at {tenths(point.y)}" }

fn ends_of(pot: Vessel) -> List<Text> {
  lines_of(pot).map(line => "{place(line[0])} to {place(line[line.size - 1])}")
}

// Whether the marks meet this height at just these distances from the center line.
fn meet_at(pot: Vessel, height: Mm, distances: [F64]) -> Bool {
  level = micrometers(height)
  found = marks_of(pot).filter_map(mark => {
    (from, to) = (mark.from.point, mark.to.point)
    if not (min(from.y, to.y) <= level <= max(from.y, to.y)) { return none }
    F64(from.x + (to.x - from.x) * (level - from.y) / (to.y - from.y)) / 1000.0
  })

  found.all(x => distances.any(wanted => x.is_near(wanted, 0.1)))
    and distances.all(wanted => found.any(x => x.is_near(wanted, 0.1)))
}

test "a lattice has a corner where its top meets the center line, and stops 75 degrees round" {
  pot = tub([each(band(:lattice, 80, 40), band(:lattice, 40, 80))])
  expect lines_of(pot).map(line => line[0].x < line[line.size - 1].x)
    == List.filled(5, true) + List.filled(5, false)
  expect [Mm.units(800), 60, 40].all(height => meet_at(pot, height, [0.0, 19.6, 37.1, 50.5]))
  expect [Mm.units(700), 50].all(height => meet_at(pot, height, [10.0, 28.8, 44.4, 55.2]))
  expect marks_of(pot).map(mark => mark.to.point.x).max() == 57_956
  expect marks_of(pot).all(mark => mark.from.point.y > mark.to.point.y)
}

test "diagonals on a cone go by the radius at each height" {
  cone = Vessel { ..tub([]), readings: [reading(100, 80, 5), reading(0, 40, 5)] }
  expect ends_of(Vessel { ..cone, bands: [band(:falling_right, 75, 25, height: 50)] }) == [
    "0.0 at 75.0 to 19.5 at 25.0", "19.7 at 75.0 to 35.9 at 25.0", "37.9 at 75.0 to 46.6 at 25.0",
    "52.9 at 75.0 to 54.4 at 40.8", "63.7 at 75.0 to 62.7 at 62.4",
  ]
  expect ends_of(Vessel { ..cone, bands: [band(:falling_left, 75, 25, height: 50)] }) == [
    "19.7 at 75.0 to 0.0 at 25.0",
    "37.9 at 75.0 to 19.5 at 25.0",
    "52.9 at 75.0 to 35.9 at 25.0",
    "63.7 at 75.0 to 46.6 at 25.0",
  ]
}

test "a wavy line is one line, with a crest on the center line" {
  pot = tub([band(:wavy, 30, 20, width: 30)])
  expect lines_of(pot).size == 1
  expect meet_at(pot, 30, [0.0, 28.8, 50.5]) and meet_at(pot, 20, [14.8, 40.9, 56.9])
}

test "rouletting's rows are staggered, and the last is cut off at the band's edge" {
  ends = ends_of(tub([band(:rouletting, 60, 45, width: 10, height: 6)]))
  expect ends.size == 23
  expect [0, 7, 8, 14, 15, 22].map(index => ends[index]) == [
    "5.0 at 60.0 to 5.0 at 56.0", "56.9 at 60.0 to 56.9 at 56.0", "10.0 at 54.0 to 10.0 at 50.0",
    "55.2 at 54.0 to 55.2 at 50.0", "5.0 at 48.0 to 5.0 at 45.0", "56.9 at 48.0 to 56.9 at 45.0",
  ]
}

test "marks are cut off between sherds and in a groove, and the rest stay where they were" {
  pot = Vessel {
    ..tub([band(:lattice, 80, 40)]),
    extent: :parts([Span { from: 0, to: 50 }, Span { from: 65, to: 100 }]),
    grooves: [Groove { top: 76 }],
  }

  expect [Mm.units(501), 60, 64.9, 74.1, 75.9].all(height => meet_at(pot, height, []))
  expect [Mm.units(800), 40].all(height => meet_at(pot, height, [0.0, 19.6, 37.1, 50.5]))
  expect [Mm.units(700), 50].all(height => meet_at(pot, height, [10.0, 28.8, 44.4, 55.2]))
  expect meet_at(pot, 76, [4.0, 15.8, 23.4, 33.9, 40.2, 48.2, 52.5, 57.3])
  expect marks_of(surviving(pot, 80, 100)) == []
}

test "there are no marks level with a guessed floor, whatever the sherd says" {
  pot = surviving(Vessel { ..dish(), bands: [band(:lattice, 44, 0)] }, 2, 44)
  expect marks_of(pot).map(mark => mark.to.point.y).min() == 7001
}

test "a line breaks off under a flange, and goes on down the wall" {
  readings = [
    reading(80, 90, 6), angle(60, 90, 6), angle(60, 110, none), angle(40, 110, none),
    angle(40, 104, none), angle(54, 104, none), angle(54, 90, 6), reading(0, 90, 6),
  ]
  ends = ends_of(Vessel { ..tub([band(:falling_right, 50, 20, width: 60, height: 60)]), readings })
  expect ends == [
    "0.0 at 50.0 to 10.0 at 40.0", "10.0 at 40.0 to 29.4 at 20.0", "57.1 at 50.0 to 65.4 at 40.0",
    "63.2 at 40.0 to 75.7 at 20.0", "97.6 at 50.0 to 101.8 at 40.0",
  ]
}

test "an ignored band has no marks, and nor has a rejected vessel" {
  expect marks_of(tub([band(:wavy, 60, 60), band(:lattice, 500, 500)])) == []
  pot = tub([band(:lattice, 80, 40), band(:lattice, 50, 20)])
  expect of(pot, drawing.of(pot), :half).strokes == []
}

test "fine work is drawn a whole number of times coarser" {
  (scale, width, height, count): (Scale, Repeat, Repeat, Int) =
    each((:half, 2, 3, 234), (:third, 4, 6, 59), (:quarter, 4, 6, 59), (:fifth, 6, 9, 26))
  marks = lines_of(tub([band(:rouletting, 60, 42, width: 2, height: 3)]), scale: scale)
  expect marks.size == count
  expect marks
    == lines_of(tub([band(:rouletting, 60, 42, width: width, height: height)]), scale: :full)
}

test "a coarser wave is longer, but keeps to its band" {
  expect marks_of(tub([band(:wavy, 30, 29.5, width: 1.5)]), scale: :quarter)
    == marks_of(tub([band(:wavy, 30, 29.5, width: 4.5)]), scale: :full)
}
