import test_tabs { BrowserTab, css }
import ../rules/pots { band, tub }
import ../visits { enter, figures, listed, open_with, red_fields }

with test_tabs

fn fields_of(tab: BrowserTab, number: Int) -> List<Text> {
  ["", " from", " to", " width", " height"].map(field => tab.value("Band {number}{field}"))
}

const lattice: List<Text> = ["lattice", "80.0", "40.0", "20.0", "30.0"]

test "a new band covers nothing, and what's typed in it is saved and duplicated" {
  tab = open_with([tub([])])
  tab.click("Add a band")
  expect fields_of(tab, 1) == ["lattice", "0.0", "0.0", "10.0", "10.0"]
  for (field, text) in [("from", "80"), ("to", "40"), ("width", "20"), ("height", "30")] {
    enter(tab, "Band 1 {field}", text)
  }

  tab.reload()
  expect fields_of(tab, 1) == lattice and figures(tab)[3] == "about 890 ml"
  tab.click("Duplicate vessel")
  expect listed(tab).size == 2 and fields_of(tab, 1) == lattice
}

test "the right band is removed, in one step to undo" {
  tab = open_with([tub([band(:rouletting, 30, 10), band(:lattice, 80, 40, height: 30)])])
  tab.click("Remove band 1")
  expect fields_of(tab, 1) == lattice and not tab.is_visible("Band 2 from")
  tab.click("Undo")
  expect tab.value("Band 1") == "rouletting" and fields_of(tab, 2) == lattice
}

test "a wavy line has no Height, which comes back with another kind" {
  tab = open_with([tub([band(:lattice, 80, 40, height: 30)])])
  tab.type("Band 1", "Wavy line")
  expect tab.is_visible("Band 1 width") and not tab.is_visible("Band 1 height")
  tab.type("Band 1", "Lattice")
  expect fields_of(tab, 1) == lattice
}

test "a size that's out of range is turned down in its field" {
  tab = open_with([tub([band(:lattice, 80, 40, height: 30)])])
  enter(tab, each("Band 1 width", "Band 1 height"), each("0.9", "200.1"))
  expect red_fields(tab) == 1
  tab.reload()
  expect fields_of(tab, 1) == lattice
}

test "a vessel whose band is at fault isn't drawn, and the page says which" {
  tab = open_with([tub([band(:lattice, 80, 40), band(:wavy, 40, 20)])])
  (field, text, reason) = each(
    ("Band 2 from", "40.1", "Two bands overlap"),
    ("Band 2 to", "-0.1", "A band is off the wall"),
  )
  expect tab.count(css(".board .ink")) == 1
  enter(tab, field, text)
  expect tab.is_visible(reason) and tab.count(css(".ink")) == 0
  tab.click("Go to band 2")
  expect tab.is_focused("Band 2")
}

test "a saved copy keeps the bands, and an older copy has none" {
  tab = open_with([tub([band(:lattice, 80, 40, height: 30)])])
  tab.click("Save a copy")
  saved = tab.downloads()[0].text()
  older = saved.cut_text(`,"bands":`).0 + `}]}`
  for (text, count) in [(older, 0), (saved, 1)] {
    tab.add_file("copy.json", "application/json", text.bytes)
    tab.type(css("input[type=file]"), "copy.json")
    tab.click("Replace")
    expect listed(tab) == ["1. Tub"] and tab.count(css(".band")) == count
  }

  expect fields_of(tab, 1) == lattice
}
