import ./pots { dish, flagon, gathered, holed, reading, surviving, tankard }
import ./vessel { Base, Mm, Span, Vessel }

// The rim's diameter, the base's, the height and whether there's a capacity, from the spreadsheet.
fn sizes_of(pot: Vessel) -> (Text, Text, Text, Bool) {
  saved = spreadsheet(lines(Report(gathered([pot]))))
  cells = csv.rows(saved, ',')[1]
  (cells[5], cells[7], cells[8], not cells[9].is_empty())
}

// Its girth is neither of its diameters, and its heights don't begin at 0.
fn jar() -> Vessel {
  Vessel {
    ..tankard(),
    readings: [reading(20.5, 50.3, 5), reading(-30, 70, 5), reading(-80, 40, 5)],
  }
}

fn jar_with(spans: [Span]) -> Vessel { Vessel { ..jar(), extent: :parts(spans) } }

test "just the sizes that are restored are in brackets" {
  expect sizes_of(jar()) == ("100.6", "80", "100.5", true)
  expect sizes_of(jar_with([Span { from: 20.5, to: -80 }])) == ("100.6", "80", "100.5", true)
  expect sizes_of(jar_with([Span { from: -80, to: 20.4 }])) == ("[100.6]", "80", "[100.5]", false)
  expect sizes_of(jar_with([Span { from: -79.9, to: 99 }])) == ("100.6", "[80]", "[100.5]", false)
  expect sizes_of(jar_with([])) == ("[100.6]", "[80]", "[100.5]", false)
}

test "the height is a guess unless the rim's sherd reaches the base's" {
  base = Span { from: -80, to: 0 }
  expect sizes_of(jar_with([base, Span { from: 0, to: 20.5 }])) == ("100.6", "80", "100.5", true)
  expect sizes_of(jar_with([base, Span { from: 0.1, to: 20.5 }]))
    == ("100.6", "80", "[100.5]", false)
}

test "a part that's missing has no size, and nor has a round base or a rejected vessel" {
  expect sizes_of(Vessel { ..jar(), rim: :missing }) == ("", "80", "", false)
  expect sizes_of(Vessel { ..jar(), base: Base { kind: :missing } }) == ("100.6", "", "", false)
  var pot = jar()
  pot.readings[2].radius = 0
  expect sizes_of(pot) == ("100.6", "", "100.5", true)
  pot.readings[1].wall = 80
  expect sizes_of(pot) == ("", "", "", false)
}

test "every size that a vessel can have is written with its own digits" {
  for tenths in 0..=40_000 {
    digits = if tenths % 10 == 0 { "{tenths / 10}" } else { "{tenths / 10}.{tenths % 10}" }
    expect cell(Dimension { size: Mm.units(tenths), is_guessed: false }) == digits
  }
}

test "a lost floor takes the capacity, and puts brackets only on what wasn't measured" {
  expect sizes_of(surviving(dish(), each(5, 7), 44)) == ("196", "[168]", "[44]", false)
  expect sizes_of(holed(dish(), each(0.1, 60, 84))) == ("196", "168", "44", false)
  expect sizes_of(holed(dish(), each(none, some(0)))) == ("196", "168", "44", true)
  expect sizes_of(surviving(holed(dish(), 60), 0, 30)) == ("[196]", "168", "[44]", false)
  expect sizes_of(holed(flagon(), 30)) == ("56", "76", "240", false)
}
