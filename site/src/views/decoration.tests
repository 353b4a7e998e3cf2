import test_tabs { BrowserTab, css }
import ../rules/builders { band, reading }
import ../rules/pots { tub }
import ../rules/vessel { Groove, Vessel }
import ../visits { click_at, enter, figures, listed, open_copy, open_with, red_fields }

with test_tabs

fn fields_of(tab: BrowserTab, number: Int) -> List<Text> {
  ["", " from", " to", " width", " height"].map(field => tab.value("Band {number}{field}"))
}

const lattice: List<Text> = ["lattice", "80.0", "40.0", "20.0", "30.0"]

test "a new band covers nothing, and what's typed in it is saved and duplicated" {
  tab = open_with([tub([])])
  tab.click("Add a band")
  expect fields_of(tab, 1) == ["lattice", "0.0", "0.0", "10.0", "10.0"]
  for (field, text) in [("from", "80"), ("to", "40"), ("width", "20"), ("height", "30")] {
    enter(tab, "Band 1 {field}", text)
  }

  tab.reload()
  expect fields_of(tab, 1) == lattice and figures(tab)[3] == "about 890 ml"
  tab.click("Duplicate vessel")
  expect listed(tab).size == 2 and fields_of(tab, 1) == lattice
}

test "the right band is removed, in one step to undo" {
  tab = open_with([tub([band(:rouletting, 30, 10), band(:lattice, 80, 40, height: 30)])])
  tab.click("Remove band 1")
  expect fields_of(tab, 1) == lattice and not tab.is_visible("Band 2 from")
  tab.click("Undo")
  expect tab.value("Band 1") == "rouletting" and fields_of(tab, 2) == lattice
}

test "a wavy line has no Height, which comes back with another kind" {
  tab = open_with([tub([band(:lattice, 80, 40, height: 30)])])
  tab.type("Band 1", "Wavy line")
  expect tab.is_visible("Band 1 width") and not tab.is_visible("Band 1 height")
  tab.type("Band 1", "Lattice")
  expect fields_of(tab, 1) == lattice
}

test "a size that's out of range is turned down in its field" {
  tab = open_with([tub([band(:lattice, 80, 40, height: 30)])])
  enter(tab, each("Band 1 width", "Band 1 height"), each("0.9", "200.1"))
  expect red_fields(tab) == 1
  tab.reload()
  expect fields_of(tab, 1) == lattice
}

test "a vessel whose band is at fault isn't drawn, and the page says which" {
  tab = open_with([tub([band(:lattice, 80, 40), band(:wavy, 40, 20)])])
  (field, text, reason) = each(
    ("Band 2 from", "40.1", "Two bands overlap"),
    ("Band 2 to", "-0.1", "A band is off the wall"),
  )
  expect tab.count(css(".board .ink")) == 1
  enter(tab, field, text)
  expect tab.is_visible(reason) and tab.count(css(".ink")) == 0
  tab.click("Go to band 2")
  expect tab.is_focused("Band 2")
}

test "a saved copy keeps the bands, and an older copy has none" {
  tab = open_with([tub([band(:lattice, 80, 40, height: 30)])])
  tab.click("Save a copy")
  saved = tab.downloads()[0].text()
  older = saved.cut_text(`,"bands":`).0 + `}]}`
  for (text, count) in [(older, 0), (saved, 1)] {
    open_copy(tab, text)
    expect listed(tab) == ["1. Tub"] and tab.count(css(".band")) == count
  }

  expect fields_of(tab, 1) == lattice
}

const marks = `.ink path[stroke-width="0.12"]`

fn path_of_marks(tab: BrowserTab, selector: Str) -> Text {
  expect tab.attribute(css("{selector} {marks}"), "stroke-dasharray") == "none"
  tab.attribute(css("{selector} {marks}"), "d") else panic("it's a path")
}

fn count_lines(tab: BrowserTab, selector: Str) -> Int {
  path_of_marks(tab, selector).bytes.count(letter => letter == 'M')
}

fn open_at(scale: Str, vessels: [Vessel]) -> BrowserTab {
  tab = open_with(vessels)
  tab.click("Plates")
  tab.type("Scale", scale)
  tab
}

fn rouletted() -> Vessel { tub([band(:rouletting, 60, 42, width: 2, height: 3)]) }

test "the preview has the plate's marks, and the form says how much coarser they are" {
  (scale, count, times) = each(("1:2", 234, 1), ("1:3", 59, 2), ("1:4", 59, 2), ("1:5", 26, 3))
  tab = open_at(scale, [rouletted()])
  expect count_lines(tab, ".plate") == count
  tab.click("Measure")
  expect count_lines(tab, ".board") == count and fields_of(tab, 1)[3..] == ["2.0", "3.0"]
  note = "It's drawn {times} times coarser, so that it doesn't print as a blot at {scale}."
  expect tab.texts(css(".band .hint")).join("") == if times > 1 { note } else { "" }
}

test "marks go by the scale that the plates drop to" {
  tall = Vessel { ..tub([]), readings: [reading(600, 100, 10), reading(0, 100, 10)] }
  tab = open_at("1:2", [rouletted(), tall])
  expect count_lines(tab, ".plate") == 59
  tab.click("Measure")
  expect count_lines(tab, ".board") == 59 and tab.screen().contains("2 times coarser")
  tab.click("Open 2, Tub")
  tab.click("Delete vessel")
  expect count_lines(tab, ".board") == 234 and not tab.screen().contains("times coarser")
}

test "marks follow each edit, and are in a duplicate and a saved plate" {
  tab = open_with([tub([band(:lattice, 80, 40)])])
  drawn = path_of_marks(tab, ".board")
  expect count_lines(tab, ".board") == 10
  tab.type("Band 1", "Diagonals falling left")
  expect count_lines(tab, ".board") == 5
  tab.click("Remove band 1")
  expect tab.count(css(marks)) == 0
  for _ in 0..2 { tab.click("Undo") }
  tab.click("Duplicate vessel")
  expect path_of_marks(tab, ".board") == drawn
  tab.click("Delete vessel")
  tab.click("Plates")
  tab.click("Save plate 1 as SVG")
  expect tab.downloads()[0].text().contains(path_of_marks(tab, ".plate"))
}

// Its second band has a crossing at 28.8 across and height 70, and a corner on the groove's edge.
fn grooved_tub() -> Vessel {
  Vessel { ..tub([band(:wavy, 20, 10), band(:lattice, 80, 40)]), grooves: [Groove { top: 40 }] }
}

// The last has a mark that's nearer than the groove's line.
const clicks: List<(F64, F64, Text)> = [
  (28.8, 70.0, "Band 2"), (60.0, 70.0, "Height 1"), (57.0, 71.0, "Height 1"),
  (19.6, 20.0, "Band 1"), (21.5, 42.0, "Top of groove 1"),
]

// On the board, the tub is 1.1 times life size, and the middle of its base is at 80 and 125.
test "a click on a mark finds its band, unless it finds a contour" {
  tab = open_with([grooved_tub()])
  for (across, height, field) in clicks {
    click_at(tab, ".board", 80.0 + 1.1 * across, 125.0 - 1.1 * height)
    expect tab.is_focused(field)
  }

  click_at(tab, ".board", 80.0 - 1.1 * 28.8, 125.0 - 1.1 * 70.0)
  expect tab.count(css(".measurement")) == 0
}

// At 1:2, the middle of its base is at 105 and 68.
test "so does a click on a plate" {
  tab = open_at("1:2", [grooved_tub()])
  for (across, height, field) in clicks {
    click_at(tab, ".plate", 105.0 + across / 2.0, 68.0 - height / 2.0)
    expect tab.is_focused(field)
    tab.click("Plates")
  }
}

test "going to a band's field picks out its marks, and describes it" {
  tab = open_with([tub([band(:falling_left, 40, 80, height: 30)])])
  tab.focus("Band 1 width")
  expect tab.texts(css(".measurement")) == ["Band 1: diagonals falling left 20 × 30, from 40 to 80"]
  expect tab.attribute(css(".stretch"), "d") == path_of_marks(tab, ".board")
}
