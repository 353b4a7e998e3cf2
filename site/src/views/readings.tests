import test_tabs { BrowserTab, css }
import ../rules/builders { reading, sherd }
import ../rules/pots { tankard }
import ../rules/vessel { Mm }
import ../visits { add_reading, corners, enter, figures, open_with, red_fields }

with test_tabs

test "readings can be typed with the keys alone" {
  tab = open_with([])
  tab.click("New vessel")
  add_reading(tab, "0", "30", "5")
  add_reading(tab, "80", "45.5", "8")
  add_reading(tab, "40", "50", "")
  expect [1, 2, 3].map(number => tab.value("Radius {number}")) == ["45.5", "30.0", "50.0"]
  expect tab.value("Wall 3") == ""
  expect tab.is_focused("Next height") and tab.value("Next radius") == ""
  tab.press_in("Sort by height", "enter")
  expect [1, 2, 3].map(number => tab.value("Radius {number}")) == ["45.5", "50.0", "30.0"]
  expect figures(tab)[0] == "91 mm"
}

test "a corrected reading changes the figures, and is one step to undo" {
  tab = open_with([tankard()])
  enter(tab, "Height 1", "210")
  expect figures(tab) == ["110 mm", "110 mm", "210 mm", "about 1.6 L"]
  tab.click("Undo")
  expect tab.value("Height 1") == "110.0" and tab.is_disabled("Undo")
}

test "text that isn't a possible radius changes nothing" {
  tab = open_with([tankard()])
  for typed in ["wide", "-4", "1000.1", ""] { enter(tab, "Radius 1", typed) }
  expect figures(tab)[0] == "110 mm" and tab.is_disabled("Undo")
}

test "a half-typed reading isn't added, and doesn't follow her to another vessel" {
  tab = open_with([tankard(), tankard()])
  enter(tab, "Next height", "30")
  expect tab.count(css("input[aria-label^=Height]")) == 3
  tab.click("Open 2, Tankard")
  expect tab.value("Next height") == ""
}

test "a reading can be moved and removed" {
  tab = open_with([tankard()])
  tab.click("Move or remove reading 2")
  tab.click("Move up")
  expect [1, 2, 3].map(number => tab.value("Height {number}")) == ["60.0", "110.0", "0.0"]
  tab.click("Move or remove reading 1")
  tab.click("Move down")
  tab.click("Move or remove reading 2")
  tab.click("Remove")
  expect [1, 2].map(number => tab.value("Height {number}")) == ["110.0", "0.0"]
}

test "a long profile has a row for every reading" {
  tab = open_with([sherd(List.filled_by(60, index => reading(Mm.units(-20 * index), 50, 5)))])
  expect tab.value("Height 60") == "-118.0"
}

test "pasted readings replace the vessel's, but only if every line can be read" {
  tab = open_with([tankard()])
  tab.click("Paste…")
  tab.type(css("textarea"), "0 30 5\n70 4o 5")
  expect tab.is_visible("Line 2 isn't a possible height, radius and wall.")
  expect tab.is_disabled("Use these readings")
  tab.type(css("textarea"), "0;30;5\n1,070;40;5")
  expect tab.screen().contains("On line 2, a comma could mark thousands or decimals.")
  expect tab.is_disabled("Use these readings")
  tab.type(css("textarea"), "0 30 5\n70 40 5")
  tab.click("Use these readings")
  expect figures(tab)[..3] == ["80 mm", "60 mm", "70 mm"]
}

test "a paste under the wrong headings is refused, and leaves the readings alone" {
  tab = open_with([tankard()])
  tab.click("Paste…")
  tab.type(css("textarea"), "Height,Diameter,Wall\n44,196,6\n0,168,7")
  expect tab.is_visible(
    "Line 1 doesn't have the right headings. It needs height, radius and wall, in that order and in millimeters."
  )
  expect tab.is_disabled("Use these readings")
  tab.click("Cancel")
  expect figures(tab)[..3] == ["110 mm", "110 mm", "110 mm"]
}

test "a correction that's left without Enter goes to its own vessel" {
  tab = open_with([tankard(), tankard()])
  tab.type("Radius 1", "60")
  tab.click("Open 2, Tankard")
  expect figures(tab)[0] == "110 mm"
  tab.click("Open 1, Tankard")
  expect figures(tab)[0] == "120 mm"
}

fn heights(tab: BrowserTab) -> List<Text> {
  count = tab.count(css("input[aria-label^=Height]"))
  List.filled_by(count, index => tab.value("Height {index + 1}").replace(".0", ""))
}

const hooked_rim = [
  ("0", "140", "10"), ("-4", "150", ""), ("-10", "168", ""), ("-26", "174", ""), ("-28", "168", ""),
  ("-18", "158", ""), ("-22", "142", "13"), ("-60", "110", "12"),
]

test "a hooked rim that's typed in a finger's order is drawn as it is when pasted" {
  tab = open_with([])
  tab.click("New vessel")
  for (height, radius, wall) in hooked_rim { add_reading(tab, height, radius, wall) }
  expect heights(tab) == ["0", "-4", "-10", "-26", "-28", "-18", "-22", "-60"]
  typed = corners(tab, `.board path[fill="#000"]`)
  tab.click("New vessel")
  tab.click("Paste…")
  tab.type(css("textarea"), hooked_rim.map(row => "{row.0} {row.1} {row.2}").join("\n"))
  tab.click("Use these readings")
  expect corners(tab, `.board path[fill="#000"]`) == typed
}

test "a forgotten reading is refused until it's sorted, which is one step to undo" {
  tab = open_with([])
  tab.click("New vessel")
  for (height, radius) in [("0", "60"), ("-50", "70"), ("-25", "68")] {
    add_reading(tab, height, radius, "6")
  }

  expect heights(tab) == ["0", "-50", "-25"] and tab.is_visible("The readings are out of order")
  tab.click("Sort by height")
  expect heights(tab) == ["0", "-25", "-50"] and figures(tab)[0] == "120 mm"
  tab.click("Undo")
  expect heights(tab) == ["0", "-50", "-25"]
}

test "readings that are typed from the bottom up need no sorting" {
  tab = open_with([])
  tab.click("New vessel")
  for (height, radius) in [("-50", "70"), ("-25", "68"), ("0", "60")] {
    add_reading(tab, height, radius, "6")
  }

  expect heights(tab) == ["0", "-25", "-50"]
}

test "no field is red after a good reading" {
  tab = open_with([tankard()])
  add_reading(tab, "-10", "50", "5")
  expect red_fields(tab) == 0
}

test "a bad reading is marked, and is left there to be mended" {
  tab = open_with([tankard()])
  (radius, wall) = each(("wide", "5"), ("", "5"), ("-4", "5"), ("50", "thin"))
  add_reading(tab, "-10", radius, wall)
  expect red_fields(tab) == 1 and heights(tab).size == 3
  expect tab.value("Next height").starts_with("-10") and tab.value("Next wall") == wall
}

test "a space for a radius adds nothing, and clears nothing" {
  tab = open_with([tankard()])
  add_reading(tab, "-10", " ", "5")
  expect heights(tab).size == 3
  expect tab.value("Next height").starts_with("-10") and tab.value("Next wall") == "5"
}

test "readings in the paste dialog outlast turning a tablet round" {
  tab = open_with([tankard()])
  tab.resize(1024, 768)
  tab.click("Paste…")
  tab.type(css("textarea"), "70 40 5\n0 30 5")
  tab.resize(768, 1024)
  expect tab.count(css("textarea")) == 1 and tab.value(css("textarea")) == "70 40 5\n0 30 5"
}
