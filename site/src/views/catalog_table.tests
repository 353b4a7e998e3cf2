import csv
import test_tabs { BrowserTab, css, open_tab }
import ../rules/builders { angle, band, reading, restored, sherd }
import ../rules/pots { tankard, tub }
import ../rules/vessel { Vessel }
import ../visits { enter, open_with }

with test_tabs

fn column_of(tab: BrowserTab, position: Int) -> List<Text> {
  tab.texts(css("tbody tr > :nth-child({position})"))
}

fn three_vessels() -> List<Vessel> {
  // Its foot makes the base wider than the rim, and leaves the inside a cylinder.
  var mug = Vessel { ..tankard(), form: "Mug", fabric: "Gray", context: "Pit 3", rim_percent: 40 }
  mug.readings = [reading(120, 55, 5), reading(5, 55, 5), reading(0, 58, none)]
  [
    mug,
    Vessel { ..tankard(), rim: :missing, rim_percent: 90 },
    Vessel { ..sherd([]), rim: :flat, rim_percent: 5, notes: "Lost, sadly" },
  ]
}

test "each vessel is on just the plate that the catalog gives, after it's been moved" {
  set_time_limit(2m)
  tab = open_tab("/")
  tab.press_in("Move Storage jar", "space")
  for _ in 0..3 { tab.press("up") }
  tab.press("space")
  tab.click("Plates")
  tab.type("Scale", "1:2")
  enter(tab, "First plate's number", "1001")

  var numbers = List<Text>(), plates = List<Text>()
  for plate in 1001..1001 + tab.count(css(".plate")) {
    for number in tab.texts(css("#plate-{plate} text[font-size='4']")) {
      numbers.push(number)
      plates.push("{plate}")
    }
  }

  tab.click("Catalog")
  expect numbers == List.filled_by(12, index => "{index + 1}") and plates[11] != "1001"
  expect column_of(tab, 1) == numbers and column_of(tab, 2) == plates
  expect tab.texts(css("tbody .link"))[8] == "Storage jar"
  tab.click("Storage jar")
  expect tab.texts(css(".vessel small")) == plates.map(plate => "Plate {plate}")
  expect tab.texts(css(".preview .badge")) == ["Plate {plates[8]}"]
}

test "an entry has its vessel's figures, and only rims that survive are added up" {
  tab = open_with(three_vessels())
  tab.click("Catalog")
  expect tab.texts(css("tbody tr:first-child > *"))
    == ["1", "1", "Mug", "Gray", "Pit 3", "110", "40", "116", "120", "860 ml", ""]
  expect tab.texts(css(".totals")) == ["3 vessels, 0.45 rim EVEs"]
  expect tab.is_visible("Not drawn. Not enough readings yet.")
  enter(tab, css("input[type=search]"), "sadly")
  expect column_of(tab, 1) == ["3"] and tab.texts(css(".totals")) == ["1 vessel, 0.05 rim EVEs"]
  tab.click("Unnamed vessel")
  expect tab.value("Notes") == "Lost, sadly"
}

test "the spreadsheet has every entry" {
  tab = open_with(three_vessels())
  tab.click("Catalog")
  tab.click("Save all as CSV")
  expect tab.downloads()[0].text().lines()[1..] == [
    "1,1,Mug,Gray,Pit 3,110,40,116,120,860 ml,,,",
    "2,1,Tankard,,,,,110,,,,,",
    `3,1,Unnamed vessel,,,,5,,,,,"Lost, sadly",Not enough readings yet`,
  ]
}

fn two_jars() -> List<Vessel> {
  readings = [
    reading(190, 68, 8), reading(176, 59, 5), angle(160, 60, 6), reading(112, 92, 5),
    reading(0, 41, 8),
  ]
  [
    Vessel { ..restored(readings, 0, 100), rim_percent: 35 },
    Vessel { ..restored(readings, 100, 190), rim_percent: 20 },
  ]
}

test "a restored rim isn't counted until a sherd reaches it" {
  tab = open_with(two_jars())
  tab.click("Catalog")
  expect tab.texts(css(".totals")) == ["2 vessels, 0.20 rim EVEs"]
    and column_of(tab, 7) == ["", "20"]
  tab.click("Save all as CSV")
  expect csv.rows(tab.downloads()[0].text(), ',')[1..].map(cells => cells[6]) == ["", "20"]
  tab.click("Measure")
  expect tab.value("Rim surviving (%)") == "35" and tab.screen().contains("isn't counted")
  enter(tab, "Sherd 1 to", "190")
  expect not tab.screen().contains("isn't counted")
  tab.click("Catalog")
  expect tab.texts(css(".totals")) == ["2 vessels, 0.55 rim EVEs"]
    and column_of(tab, 7) == ["35", "20"]
}

test "decoration has a column after the capacity, which is searched" {
  waved = tub([band(:wavy, 30, 20, width: 30), band(:rouletting, 60, 45, width: 10, height: 6)])
  tab = open_with([tub([band(:lattice, 80, 40)]), waved])
  tab.click("Catalog")
  expect tab.texts(css("thead th"))[9..] == ["Capacity", "Decoration"]
  expect column_of(tab, 11) == ["Lattice 20 × 20", "Rouletting 10 × 6; Wavy line 30"]
  enter(tab, css("input[type=search]"), "wavy")
  expect column_of(tab, 1) == ["2"]
}

test "three of the samples are decorated, and none is drawn coarser" {
  tab = open_tab("/")
  tab.click("Plates")
  expect tab.count(css(".plate")) == 2 and tab.count(css(`path[stroke-width="0.12"]`)) == 3
  tab.click("Catalog")
  expect column_of(tab, 11)
    == ["Wavy line 24", "", "Rouletting 3 × 4", "", "", "", "", "", "", "", "Lattice 12 × 30", ""]
}

test "a printed catalog has room for its last column" {
  tab = open_tab("/")
  tab.click("Catalog")
  tab.resize(680, 1000)  // That's A4, with margins of 15 mm.
  tab.set_printing(true)
  last = tab.bounding_box(css("thead th:last-child"))
  expect last.width > 60.0 and last.x + last.width <= 680.0
}

test "the spreadsheet has the vessels that a search leaves out, and nothing in it is a formula" {
  tab = open_tab("/")
  tab.type("Context", "+")
  tab.click("Catalog")
  enter(tab, css("input[type=search]"), "samian")
  expect tab.texts(css(".totals")) == ["3 vessels, 1.37 rim EVEs"]
  tab.click("Save all as CSV")
  saved = tab.downloads()[0].text()
  expect saved.starts_with("\u{feff}No.,Plate,Form,Fabric,Context,")
  rows = csv.rows(saved, ',')[1..]
  expect rows.map(cells => cells[0]) == List.filled_by(12, index => "{index + 1}")
  expect rows[0][4] == "'+"
}
