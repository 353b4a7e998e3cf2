import json
import test_tabs { css, open_tab }
import ./rules/assemblage { Assemblage }
import ./rules/builders { gathered, reading }
import ./rules/pots { tankard }
import ./rules/vessel { Vessel }
import ./visits { enter, figures, listed, open_with, red_fields }

with test_tabs

test "the page draws each sample" { expect open_tab("/").count(css(".vessel .ink")) == 12 }

// This is README.md's example.
test "a bowl goes from its readings to a plate and a catalog line" {
  tab = open_tab("/")
  for button in ["New", "Replace", "New vessel"] { tab.click(button) }
  tab.type("Form", "Bowl")
  tab.click("Paste…")
  tab.type(css("textarea"), "60 95 5\n0 50 4")
  tab.click("Use these readings")
  tab.type("Rim", "Flat")
  tab.type("Base", "Flat")
  enter(tab, "Floor", "8")
  expect figures(tab) == ["190 mm", "100 mm", "60 mm", "about 830 ml"]
  tab.click("Plates")
  expect tab.is_visible("Plate 1. No. 1. Scale 1:4.")
  tab.click("Catalog")
  tab.click("Save all as CSV")
  expect tab.downloads()[0].text().lines()[1..] == ["1,1,Bowl,,,190,,100,60,830 ml,,,"]
}

test "deleting renumbers the rest, and can be undone and redone" {
  tab = open_with([tankard(), Vessel { ..tankard(), form: "Mug" }])
  tab.click("Delete vessel")
  expect listed(tab) == ["1. Mug"]
  tab.press("control+z")
  expect listed(tab) == ["1. Tankard", "2. Mug"]
  tab.click("Redo")
  tab.reload()
  expect listed(tab) == ["1. Mug"]
}

test "two tabs share the work, and neither undoes the other's" {
  first = open_with([tankard()])
  second = open_tab("/")
  first.click("Duplicate vessel")
  expect not first.is_disabled("Undo")
  second.click("New vessel")
  expect listed(first) == ["1. Tankard", "2. Tankard", "3. Unnamed vessel"]
  expect first.is_disabled("Undo")
}

test "each screen says so when there are no vessels" {
  tab = open_with([])
  for screen in ["Measure", "Plates", "Catalog"] {
    tab.click(screen)
    expect tab.screen().contains("There are no vessels")
  }
}

test "the samples aren't passed off as her work when that can't be read" {
  tab = open_tab("/")
  expect tab.count(css(".unreadable")) == 0
  tab.store(:unsent, "assemblage", "damaged")
  expect tab.count(css(".unreadable")) == 1
}

test "the guide opens and closes" {
  tab = open_with([])
  tab.click("How to measure")
  expect tab.is_visible("Rim sherds") and tab.is_visible("Decoration")
  expect tab.is_visible("A new plate") and tab.is_visible("Under the rim")
  expect tab.screen().contains("Its Width is measured straight down")
  tab.click("Close")
  expect not tab.is_visible("Rim sherds")
}

test "undo goes back to the vessel that it changes" {
  tab = open_with([tankard(), Vessel { ..tankard(), form: "Mug" }])
  tab.click("Angle 2")
  tab.click("Open 2, Mug")
  tab.click("Undo")
  expect tab.value("Form") == "Tankard" and not tab.is_checked("Angle 2")
}

test "the drawing fills its frame, and no screen is too wide for its window" {
  tab = open_with([tankard()])
  tab.resize(each(390, 1280), 800)
  expect tab.bounding_box(css(".board")).width.is_near(tab.bounding_box(css(".frame")).width, 2.0)
  for screen in ["Measure", "Plates", "Catalog"] {
    tab.click(screen)
    expect not tab.overflows_horizontally(css("html"))
  }
}

test "clicking and typing at random never stops the page" {
  set_time_limit(2m)
  tab = open_with([tankard(), tankard()])
  expect tab.run_random_steps(60) succeeds
}

test "a tab that slept through another's save doesn't erase it" {
  tab = open_with([tankard()])
  tab.store(:unsent, "assemblage", json.encode(gathered([tankard(), tankard()])), is_heard: false)
  tab.type("Form", "Mug")
  expect listed(tab) == ["1. Mug", "2. Tankard"]
}

test "a form is red after a bad entry and not after a good one, however that's sent" {
  (fields, button): (List<Text>, Text) = each(
    (["Next height", "Next radius", "Next wall"], "Add reading"),
    (["Next height", "Next radius"], "Add reading"),
    (["Next radius", "Next height"], "Add reading"),
    (["Next groove's height"], "Add groove"),
  )
  is_clicked = each(false, true)
  tab = open_with([tankard()])
  for entry in ["20", "30"] {
    tab.click(button)
    expect red_fields(tab) > 0
    rows = tab.count(css("input"))
    for field in fields { tab.type(field, entry) }
    if is_clicked { tab.click(button) } else { tab.press("enter") }
    expect tab.count(css("input")) > rows and fields.all(field => tab.value(field) == "")
    expect red_fields(tab) == 0
    tab.focus("Form")
    expect red_fields(tab) == 0
  }
}

test "the open vessel stays open when it's renumbered" {
  tab = open_with([tankard(), Vessel { ..tankard(), form: "Mug" }])
  tab.press_in("Move Tankard", "space")
  tab.press("down")
  tab.press("space")
  expect listed(tab) == ["1. Mug", "2. Tankard"] and tab.value("Form") == "Tankard"
}

test "a tab that slept through its vessel's deletion doesn't write over the next one" {
  var both = gathered([tankard(), Vessel { ..tankard(), form: "Mug" }])
  tab = open_with(both.vessels)
  both.remove(1)
  tab.store(:unsent, "assemblage", json.encode(both), is_heard: false)
  tab.type("Form", "Tankards")
  expect listed(tab) == ["1. Mug"]
}

type Elsewhere = moved | deleted | remeasured | replaced
type Edit = rename | correct | remove_reading | delete

test "in a tab that slept, a change is only ever made to the vessel as it was shown" {
  set_time_limit(2m)
  (elsewhere, chosen) = (each(Elsewhere.all), each(Edit.all))
  var newer = gathered([tankard(), Vessel { ..tankard(), form: "Mug" }])
  tab = open_with(newer.vessels)
  var shown = copy newer.vessels[0]
  match elsewhere {
    :moved => newer.move(1, 1)
    :deleted => newer.remove(1)
    :remeasured =>
      newer.update(Vessel { ..shown, readings: [reading(120, 50, 5)] + shown.readings })
    :replaced => newer = gathered([Vessel { ..tankard(), form: "Jar" }])
  }

  tab.store(:unsent, "assemblage", json.encode(newer), is_heard: false)
  match chosen {
    :rename => {
      tab.type("Form", "C")  // After one key, the tab shows what's new.
      shown.form = "C"
    }
    :correct => {
      enter(tab, "Radius 2", "60")
      shown.readings[1].radius = 60
    }
    :remove_reading => {
      tab.click("Move or remove reading 2")
      tab.click("Remove")
      _ = shown.readings.remove(1)
    }
    :delete => tab.click("Delete vessel")
  }

  if elsewhere == :moved {
    if chosen == :delete { newer.remove(1) } else { newer.update(shown) }
  }

  expect json.try_decode<Assemblage>(tab.stored(:unsent, "assemblage") else "") == newer
  expect tab.screen().contains("changed in another tab") == (elsewhere != :moved)
}

test "no field loses its entry or the focus when the window changes size" {
  (screen, field) = each(
    ("Measure", "Radius 2"),
    ("Measure", "Next height"),
    ("Measure", "Next groove's height"),
    ("Plates", "First plate's number"),
  )
  tab = open_with([tankard()])
  tab.click(screen)
  tab.type(field, "57")
  for width in [390, 1280, 999, 1000] {
    tab.resize(width, 800)
    expect tab.value(field) == "57" and tab.is_focused(field)
  }
}
