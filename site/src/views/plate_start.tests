import test_tabs { BrowserTab, css }
import ../rules/pots { tub }
import ../visits { open_with }

with test_tabs

const tick = "Begins a new plate"

// With no ticks, six of these fill a plate.
fn open_tubs() -> BrowserTab {
  tab = open_with(List.filled(10, tub([])))
  tab.click("Plates")
  tab.type("Scale", "1:2")
  tab.click("Measure")
  tab
}

fn toggle(tab: BrowserTab, number: Int) {
  tab.click("Open {number}, Tub")
  tab.click(tick)
}

fn captions(tab: BrowserTab) -> List<Text> {
  tab.click("Plates")
  found = tab.texts(css(".plate text[text-anchor='start']"))
  tab.click("Measure")
  found
}

// Each plate's number, with the numbers that are printed under its drawings.
fn plates(tab: BrowserTab) -> Text {
  tab.click("Plates")
  found = tab.texts(css("figcaption h2")).map(heading => {
    number = heading.replace("Plate ", "")
    "{number}: {tab.texts(css("#plate-{number} text[font-size='4']")).join(" ")}"
  })

  tab.click("Measure")
  found.join(", ")
}

const unticked_plates = "1: 1 2 3 4 5 6, 2: 7 8 9 10"

test "a ticked vessel begins a plate, until that's undone" {
  tab = open_tubs()
  expect plates(tab) == unticked_plates
  toggle(tab, 3)
  expect plates(tab) == "1: 1 2, 2: 3 4 5 6 7 8, 3: 9 10"
  tab.click("Undo")
  expect plates(tab) == unticked_plates and not tab.is_checked(tick)
}

fn save_files(tab: BrowserTab) {
  tab.click("Plates")
  for number in [1, 2] { tab.click("Save plate {number} as SVG") }
  tab.click("Catalog")
  tab.click("Save all as CSV")
  tab.click("Measure")
}

test "ticking vessels that were first on their plates changes no saved plate, and not the CSV" {
  tab = open_tubs()
  save_files(tab)
  for number in [1, 7] { toggle(tab, number) }
  save_files(tab)
  files = tab.downloads().map(file => file.text())
  expect files.size == 6 and files[..3] == files[3..] and plates(tab) == unticked_plates
}

test "with every vessel ticked, each has a plate of its own" {
  tab = open_tubs()
  for number in 1..=10 { toggle(tab, number) }
  expect plates(tab) == "1: 1, 2: 2, 3: 3, 4: 4, 5: 5, 6: 6, 7: 7, 8: 8, 9: 9, 10: 10"
  expect captions(tab)[9] == "Plate 10. No. 10. Scale 1:2."
}

test "a duplicate isn't ticked, and nor is a new vessel" {
  tab = open_tubs()
  toggle(tab, 3)
  tab.click(each("Duplicate vessel", "New vessel"))
  expect not tab.is_checked(tick) and plates(tab) == "1: 1 2, 2: 3 4 5 6 7 8, 3: 9 10 11"
}
