import test_tabs
import ../rules/builders { holed }
import ../rules/pots { dish, tankard }
import ../visits { choose_file, figures, listed, open_copy, open_with }

with test_tabs

test "a saved copy brings back the vessels after starting afresh" {
  tab = open_with([tankard()])
  tab.click("Save a copy")
  tab.click("New")
  tab.click("Cancel")
  expect listed(tab) == ["1. Tankard"]
  tab.click("New")
  tab.click("Replace")
  expect listed(tab) == []
  choose_file(tab, "copy.json", tab.downloads()[0].text())
  expect listed(tab) == ["1. Tankard"] and figures(tab)[3] == "about 790 ml"
}

test "some other file is turned down, and nothing is lost" {
  tab = open_with([tankard()])
  choose_file(tab, "other.json", `{}`)
  expect tab.is_visible("other.json isn't an assemblage that this page saved.")
  expect listed(tab) == ["1. Tankard"]
}

test "a saved copy keeps a lost floor's radius, which is blank in an older copy" {
  tab = open_with([holed(dish(), 60)])
  tab.click("Save a copy")
  saved = tab.downloads()[0].text()
  older = saved.replace(`,"lost_within":60.0`, "")
  expect not older.contains("lost_within")
  for (text, radius, capacity) in [
    (older, "", "about 910 ml"),
    (saved, "60.0", "The floor is guessed"),
  ] {
    open_copy(tab, text)
    expect tab.value("Floor lost within radius") == radius and figures(tab)[3] == capacity
  }
}
