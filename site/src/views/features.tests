import test_tabs { BrowserTab, css, open_tab }
import ../rules/builders { holed, surviving }
import ../rules/pots { broken_mortarium, dish, tankard }
import ../rules/vessel { Vessel }
import ../visits { add_reading, corners, enter, figures, listed, open_with }

with test_tabs

// The tankard's 110 mm run from 126 on the board up to 14. These are the heights that a path spans.
fn heights_of(tab: BrowserTab, selector: Str) -> Text {
  heights = corners(tab, ".board .ink {selector}").map(((_, y)) => (126.0 - y) * 110.0 / 112.0)
  "{(heights.min() else 0.0).to_fixed(0)} to {(heights.max() else 0.0).to_fixed(0)}"
}

const black = `path[fill="#000"]`
const dashed = `path:not([stroke-dasharray="none"])`

test "what's outside the surviving extent is dashed, and isn't black" {
  tab = open_with([tankard()])
  expect heights_of(tab, black) == "0 to 110" and tab.count(css(".board .ink {dashed}")) == 0
  tab.click("Part of this profile is reconstructed")
  enter(tab, "Sherd 1 from", "70")
  expect heights_of(tab, black) == "70 to 110" and heights_of(tab, dashed) == "0 to 70"
  tab.click("Add a sherd")
  enter(tab, "Sherd 2 to", "25")
  expect heights_of(tab, dashed) == "25 to 70"
  expect figures(tab) == ["110 mm", "110 mm", "[110] mm", "Part of the profile is guessed"]
  tab.click("Remove sherd 1")
  expect heights_of(tab, black) == "0 to 25" and figures(tab)[0] == "[110] mm"
}

test "a new sherd leaves a guessed base dashed and in brackets, until it's given its heights" {
  tab = open_with([surviving(tankard(), 70, 110)])
  before = corners(tab, ".board .ink {dashed}")
  tab.click("Add a sherd")
  expect figures(tab)[1] == "[110] mm" and corners(tab, ".board .ink {dashed}") == before
}

test "nothing survives of a vessel that was marked as reconstructed before it was measured" {
  tab = open_with([Vessel { ..tankard(), readings: [] }])
  tab.click("Part of this profile is reconstructed")
  add_reading(tab, "110", "55", "5")
  add_reading(tab, "0", "55", "5")
  expect figures(tab)[..3] == ["[110] mm", "[110] mm", "[110] mm"]
}

test "the floor and the recess both take from the capacity" {
  tab = open_with([tankard()])
  enter(tab, "Floor", "30")
  expect figures(tab)[3] == "about 630 ml"
  tab.type("Base", "Foot-ring")
  enter(tab, "Raised by", "20")
  expect figures(tab)[3] == "about 470 ml"
  tab.type("Rim", "Missing")
  expect figures(tab)[3] == "The rim is missing"
}

test "a new groove takes the last one's size, and the right one is removed" {
  tab = open_with([tankard()])
  enter(tab, "Next groove's height", "90")
  enter(tab, "Width 1", "3.5")
  enter(tab, "Depth 1", "1.5")
  enter(tab, "Next groove's height", "80")
  tab.click("Remove groove 1")
  expect ["Top of groove 1", "Width 1", "Depth 1"].map(field => tab.value(field))
    == ["80.0", "3.5", "1.5"]
}

test "words are saved as they're typed, and each field's are one step to undo" {
  tab = open_with([tankard()])
  for typed in ["M", "Mu", "Mug"] { tab.type("Form", typed) }
  for typed in ["Pit", "Pit 9"] { tab.type("Context", typed) }
  tab.click("Undo")
  expect listed(tab) == ["1. Mug"] and tab.value("Context") == ""
  tab.click("Undo")
  expect listed(tab) == ["1. Tankard"]
  tab.type("Notes", "Burnt")
  tab.reload()
  expect tab.value("Notes") == "Burnt"
}

test "the other vessels' fabrics are offered" {
  tab = open_with([tankard(), Vessel { ..tankard(), fabric: "Severn Valley ware" }])
  tab.type("Fabric", "sev")
  tab.click("Severn Valley ware")
  expect tab.value("Fabric") == "Severn Valley ware"
}

test "renaming two vessels in a row is two steps to undo" {
  tab = open_with([tankard(), tankard()])
  tab.type("Form", "Mug")
  tab.click("Open 2, Tankard")
  tab.type("Form", "Cup")
  tab.click("Undo")
  expect listed(tab) == ["1. Mug", "2. Tankard"]
}

test "a foot-ring is drawn as wide as it's typed" {
  tab = open_with([tankard()])
  tab.type("Base", "Foot-ring")
  enter(tab, "Ring width", "27.5")
  expect corners(tab, ".board .ink {black}").has((52.0, 126.0))
}

test "a flange may hang below a break, but not below a base" {
  tab = open_with([broken_mortarium()])
  expect figures(tab) == ["280 mm", "–", "–", "The base is missing"]
  tab.type("Base", "Flat")
  expect tab.is_visible("The readings are out of order")
}

const lost = "Floor lost within radius"

test "a lost floor's radius is only asked for, and only counts, while a base is reconstructed" {
  tab = open_with([holed(dish(), none)])
  expect tab.value(lost) == "" and figures(tab) == ["196 mm", "168 mm", "44 mm", "about 910 ml"]
  enter(tab, lost, "0")
  expect figures(tab)[3] == "about 910 ml"
  enter(tab, lost, "84")
  expect figures(tab) == ["196 mm", "168 mm", "44 mm", "The floor is guessed"]
  enter(tab, lost, "84.1")
  expect tab.is_visible("The lost floor is wider than the base") and figures(tab) == []
  tab.type("Base", "Missing")
  expect not tab.is_visible(lost) and figures(tab)[3] == "The base is missing"
  tab.type("Base", "Flat")
  tab.click("Part of this profile is reconstructed")
  expect not tab.is_visible(lost) and figures(tab)[3] == "about 910 ml"
  tab.click("Part of this profile is reconstructed")
  expect tab.value(lost) == "84.1"
}

test "a lost floor's radius is saved, undone and duplicated, and can be made blank again" {
  tab = open_with([holed(dish(), none)])
  enter(tab, lost, "60")
  drawn = corners(tab, ".board .ink {black}")
  tab.click("Undo")
  expect tab.value(lost) == "" and corners(tab, ".board .ink {black}") != drawn
  tab.click("Redo")
  tab.click("Duplicate vessel")
  expect listed(tab).size == 2 and tab.value(lost) == "60.0"
  tab.reload()
  expect tab.value(lost) == "60.0" and corners(tab, ".board .ink {black}") == drawn
  enter(tab, lost, "")
  expect figures(tab)[3] == "about 910 ml"
}

// The heights in each sherd's two fields.
fn sherds(tab: BrowserTab) -> List<Text> {
  List.filled_by(tab.count(css(`button[aria-label^="Remove sherd"]`)), index => {
    "{tab.value("Sherd {index + 1} from")} to {tab.value("Sherd {index + 1} to")}"
  })
}

test "turning reconstruction off and on leaves the upper half as the one sherd, until that's undone" {
  tab = open_tab("/")
  for _ in 0..2 { tab.click("Part of this profile is reconstructed") }
  expect sherds(tab) == ["95.0 to 190.0"]
  for _ in 0..2 { tab.click("Undo") }
  expect sherds(tab) == ["88.0 to 190.0", "0.0 to 38.0"]
  for _ in 0..2 { tab.press("control+shift+z") }
  expect sherds(tab) == ["95.0 to 190.0"]
}
