import ./builders { band, gathered, holed, reading, surviving }
import ./pots { dish, flagon, tankard, tub }
import ./vessel { Base, Mm, Span, Vessel }

// The rim's diameter, the base's, the height and whether there's a capacity, from the spreadsheet.
fn sizes_of(pot: Vessel) -> (Text, Text, Text, Bool) {
  saved = spreadsheet(lines(Report(gathered([pot]))))
  cells = csv.rows(saved, ',')[1]
  (cells[5], cells[7], cells[8], not cells[9].is_empty())
}

// Its girth is neither of its diameters, and its heights don't begin at 0.
fn jar() -> Vessel {
  Vessel {
    ..tankard(),
    readings: [reading(20.5, 50.3, 5), reading(-30, 70, 5), reading(-80, 40, 5)],
  }
}

fn jar_with(spans: [Span]) -> Vessel { Vessel { ..jar(), extent: :parts(spans) } }

test "just the sizes that are restored are in brackets" {
  expect sizes_of(jar()) == ("100.6", "80", "100.5", true)
  expect sizes_of(jar_with([Span { from: 20.5, to: -80 }])) == ("100.6", "80", "100.5", true)
  expect sizes_of(jar_with([Span { from: -80, to: 20.4 }])) == ("[100.6]", "80", "[100.5]", false)
  expect sizes_of(jar_with([Span { from: -79.9, to: 99 }])) == ("100.6", "[80]", "[100.5]", false)
  expect sizes_of(jar_with([])) == ("[100.6]", "[80]", "[100.5]", false)
}

test "the height is a guess unless the rim's sherd reaches the base's" {
  base = Span { from: -80, to: 0 }
  expect sizes_of(jar_with([base, Span { from: 0, to: 20.5 }])) == ("100.6", "80", "100.5", true)
  expect sizes_of(jar_with([base, Span { from: 0.1, to: 20.5 }]))
    == ("100.6", "80", "[100.5]", false)
}

test "a part that's missing has no size, and nor has a round base or a rejected vessel" {
  expect sizes_of(Vessel { ..jar(), rim: :missing }) == ("", "80", "", false)
  expect sizes_of(Vessel { ..jar(), base: Base { kind: :missing } }) == ("100.6", "", "", false)
  var pot = jar()
  pot.readings[2].radius = 0
  expect sizes_of(pot) == ("100.6", "", "100.5", true)
  pot.readings[1].wall = 80
  expect sizes_of(pot) == ("", "", "", false)
}

test "every size that a vessel can have is written with its own digits" {
  for tenths in 0..=40_000 {
    digits = if tenths % 10 == 0 { "{tenths / 10}" } else { "{tenths / 10}.{tenths % 10}" }
    expect cell(Dimension { size: Mm.units(tenths), is_guessed: false }) == digits
  }
}

test "a lost floor takes the capacity, and puts brackets only on what wasn't measured" {
  expect sizes_of(surviving(dish(), each(5, 7), 44)) == ("196", "[168]", "[44]", false)
  expect sizes_of(holed(dish(), each(0.1, 60, 84))) == ("196", "168", "44", false)
  expect sizes_of(holed(dish(), each(none, some(0)))) == ("196", "168", "44", true)
  expect sizes_of(surviving(holed(dish(), 60), 0, 30)) == ("[196]", "168", "[44]", false)
  expect sizes_of(holed(flagon(), 30)) == ("56", "76", "240", false)
}

// The first vessel's cell in the spreadsheet.
fn decoration_of(pots: [Vessel], scale: Scale = :half) -> Text {
  var work = gathered(pots)
  work.settings.scale = scale
  rows = csv.rows(spreadsheet(lines(Report(work))), ',')
  expect rows[0][9..12] == ["Capacity", "Decoration", "Notes"]
  rows[1][10]
}

test "bands are listed from the top down, whichever way their heights were typed" {
  pot = tub([
    band(:falling_left, 0, 10, width: 20.5, height: 50),
    band(:lattice, 60, 60),
    band(:wavy, 20, 100, width: 30, height: 1),
    band(:falling_right, 20, 10, height: 50),
  ])
  expect decoration_of([pot]) == "Wavy line 30; Diagonals 20 × 50; Diagonals 20.5 × 50"
}

test "a band keeps its typed sizes, and is said to be coarser at the scale that's really used" {
  pot = tub([band(:rouletting, 60, 42, width: 2, height: 3), band(:wavy, 80, 70, width: 30)])
  coarser = "Wavy line 30; Rouletting 2 × 3 (drawn coarser)"
  expect decoration_of([pot]) == "Wavy line 30; Rouletting 2 × 3"
  expect decoration_of([pot], scale: each(Scale.third, Scale.quarter, Scale.fifth)) == coarser
  tall = Vessel { ..tub([]), readings: [reading(600, 100, 10), reading(0, 100, 10)] }
  expect decoration_of([pot, tall]) == coarser
}

test "a band is only listed if a stretch of it survives, on a vessel that's drawn" {
  pot = tub([band(:lattice, 80, 40)])
  expect decoration_of([surviving(pot, 79.9, 100)]) == "Lattice 20 × 20"
  expect decoration_of([
    each(surviving(pot, 80, 100), surviving(pot, 0, 40), surviving(pot, 60, 60)),
  ]) == ""
  expect decoration_of([tub([band(:lattice, 80, 40), band(:lattice, 40.1, 20)])]) == ""

  // The top of its guessed floor is at 6.
  expect decoration_of([surviving(tub([band(:lattice, 6, 0)]), 2, 100)]) == ""
  expect decoration_of([surviving(tub([band(:lattice, 6.1, 0)]), 2, 100)]) == "Lattice 20 × 20"
}
