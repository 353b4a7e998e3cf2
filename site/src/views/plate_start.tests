import test_tabs { BrowserTab, css }
import ../rules/pots { tub }
import ../visits { enter, open_copy, open_with }

with test_tabs

const checkbox = "Begins a new plate"
const field = "Plate number"

// Left to themselves, six of these fill a plate.
fn open_tubs() -> BrowserTab {
  tab = open_with(List.filled(10, tub([])))
  tab.click("Plates")
  tab.type("Scale", "1:2")
  tab.click("Measure")
  tab
}

fn toggle(tab: BrowserTab, number: Int) {
  tab.click("Open {number}, Tub")
  tab.click(checkbox)
}

fn captions(tab: BrowserTab) -> List<Text> {
  tab.click("Plates")
  found = tab.texts(css(".plate text[text-anchor='start']"))
  tab.click("Measure")
  found
}

// Each plate's number, with the numbers that are printed under its drawings.
fn plates(tab: BrowserTab) -> Text {
  tab.click("Plates")
  found = tab.texts(css("figcaption h2")).map(heading => {
    number = heading.replace("Plate ", "")
    "{number}: {tab.texts(css("#plate-{number} text[font-size='4']")).join(" ")}"
  })

  tab.click("Measure")
  found.join(", ")
}

const usual_plates = "1: 1 2 3 4 5 6, 2: 7 8 9 10"

test "a ticked vessel begins a plate, until that's undone" {
  tab = open_tubs()
  expect plates(tab) == usual_plates
  toggle(tab, 3)
  expect plates(tab) == "1: 1 2, 2: 3 4 5 6 7 8, 3: 9 10"
  tab.click("Undo")
  expect plates(tab) == usual_plates and not tab.is_checked(checkbox)
}

fn save_files(tab: BrowserTab) {
  tab.click("Plates")
  for number in [1, 2] { tab.click("Save plate {number} as SVG") }
  tab.click("Catalog")
  tab.click("Save all as CSV")
  tab.click("Measure")
}

test "ticking vessels that were first on their plates changes no saved plate, and not the CSV" {
  tab = open_tubs()
  save_files(tab)
  for number in [1, 7] { toggle(tab, number) }
  save_files(tab)
  files = tab.downloads().map(file => file.text())
  expect files.size == 6 and files[..3] == files[3..] and plates(tab) == usual_plates
}

test "with every vessel ticked, each has a plate of its own" {
  tab = open_tubs()
  for number in 1..=10 { toggle(tab, number) }
  expect plates(tab) == "1: 1, 2: 2, 3: 3, 4: 4, 5: 5, 6: 6, 7: 7, 8: 8, 9: 9, 10: 10"
  expect captions(tab)[9] == "Plate 10. No. 10. Scale 1:2."
}

// No. 3 is open, and is ticked and given 12.
fn open_phases() -> BrowserTab {
  tab = open_tubs()
  toggle(tab, 3)
  enter(tab, field, "12")
  tab
}

const phased_plates = "1: 1 2, 12: 3 4 5 6 7 8, 13: 9 10"

type Visit = same | reloaded | reopened

test "a plate has the number that it's given, wherever that's shown and however it's saved" {
  set_time_limit(2m)
  tab = open_phases()
  match each(Visit.all) {
    :same => {}
    :reloaded => tab.reload()
    :reopened => {
      tab.click("Save a copy")
      tab.click(checkbox)
      open_copy(tab, tab.downloads()[0].text())
    }
  }

  expect plates(tab) == phased_plates and captions(tab)[1] == "Plate 12. Nos. 3–8. Scale 1:2."
  expect tab.texts(css(".vessel small"))[8] == "Plate 13"
  tab.click("Plates")
  tab.click("Save plate 12 as SVG")
  tab.click("Catalog")
  expect tab.texts(css("tbody tr:nth-child(9) > *"))[..2] == ["9", "13"]
  tab.click("Save all as CSV")
  [.., sheet, spreadsheet] = tab.downloads() else panic("both were saved")
  expect sheet.name == "plate-12.svg" and sheet.text().contains("Plate 12. Nos. 3–8. Scale 1:2.")
  expect spreadsheet.text().lines()[9].starts_with("9,13,Tub,")
}

test "older work has no ticks or numbers" {
  tab = open_tubs()
  tab.click("Save a copy")
  older = tab.downloads()[0].text().replace(`,"begins_plate":false`, "")
  expect not older.contains("begins_plate") and not older.contains("plate_number")
  toggle(tab, 3)
  open_copy(tab, older)
  expect plates(tab) == usual_plates
  toggle(tab, 3)
  expect tab.value(field) == ""
}

test "unticking hides the number and keeps it, and clearing it is a step to undo" {
  tab = open_phases()
  tab.click(checkbox)
  expect not tab.is_visible(field) and plates(tab) == usual_plates
  tab.click(checkbox)
  expect tab.is_visible(field) and tab.value(field) == "12" and plates(tab) == phased_plates
  enter(tab, field, "")
  expect plates(tab) == "1: 1 2, 2: 3 4 5 6 7 8, 3: 9 10"
  tab.click("Undo")
  expect tab.value(field) == "12" and plates(tab) == phased_plates
}

test "a number that no plate can have is turned down" {
  set_time_limit(2m)
  tab = open_phases()
  saved = tab.stored(:unsent, "assemblage")
  enter(tab, field, each("0", "10000", "12.5"))
  expect tab.count(css(".plate-start :invalid")) == 1
  expect plates(tab) == phased_plates and tab.stored(:unsent, "assemblage") == saved
}

test "the tick and its number move with their vessel" {
  tab = open_phases()
  tab.type("Form", "Vat")
  tab.press_in("Move Vat", "space")
  for _ in 0..2 { tab.press("down") }
  tab.press("space")
  expect plates(tab) == "1: 1 2 3 4, 12: 5 6 7 8 9 10"
}

test "a duplicate has no tick or number, and nor has a new vessel" {
  tab = open_phases()
  tab.click(each("Duplicate vessel", "New vessel"))
  expect not tab.is_checked(checkbox) and plates(tab) == "1: 1 2, 12: 3 4 5 6 7 8, 13: 9 10 11"
  tab.click(checkbox)
  expect tab.value(field) == ""
}

test "the tick and its number go when their vessel is deleted" {
  tab = open_phases()
  tab.click("Delete vessel")
  expect plates(tab) == "1: 1 2 3 4 5 6, 2: 7 8 9"
}

test "a rejected vessel's square still begins its plate" {
  tab = open_phases()
  tab.click("Move or remove reading 2")
  tab.click("Remove")
  expect plates(tab) == "1: 1 2, 12: 3 4 5 6 7 8 9, 13: 10"
  tab.click("Plates")
  expect tab.texts(css("#plate-12 text"))[..2] == ["3", "not drawn"]
}

fn hints(tab: BrowserTab) -> List<Text> { tab.texts(css("#plate-hint")) }

test "a number that's taken gives way, and the page says so until it's free again" {
  tab = open_phases()
  toggle(tab, 10)
  enter(tab, field, "13")
  expect plates(tab) == "1: 1 2, 12: 3 4 5 6 7 8, 13: 9, 14: 10" and tab.value(field) == "13"
  expect hints(tab)
    == ["This is plate 14 instead, since the one before it is plate 13 and the numbers only go up."]
  tab.click("Open 3, Tub")
  expect hints(tab) == []
  tab.click("Plates")
  expect tab.texts(css(".warning button")) == ["10. Tub"]

  // At this scale, Nos. 3 to 9 fit on one plate.
  tab.type("Scale", "1:3")
  expect tab.count(css(".warning")) == 0
  expect plates(tab) == "1: 1 2, 12: 3 4 5 6 7 8 9, 13: 10"
  tab.click("Open 10, Tub")
  expect hints(tab) == []
}

test "nothing is said of a number that's hidden" {
  tab = open_phases()
  tab.click("Plates")
  enter(tab, "First plate's number", "20")
  tab.click("3. Tub")
  expect hints(tab).size == 1
  tab.click(checkbox)
  expect hints(tab) == []
  tab.click("Plates")
  expect tab.count(css(".warning")) == 0
}
