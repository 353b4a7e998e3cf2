import test_tabs { open_tab }
import ../rules/pots { pedestal_cup, tankard }
import ../visits { figures, open_with }

with test_tabs

test "each vessel's figures are shown, with brackets round what's restored" {
  tab = open_tab("/")
  expect figures(tab) == ["136 mm", "82 mm", "[190] mm", "Part of the profile is guessed"]
  tab.click("Open 7, Mortarium")
  expect figures(tab) == ["256 mm", "–", "–", "The base is missing"]
  tab.click("Open 8, Carinated bowl")
  expect figures(tab) == ["204 mm", "[76] mm", "[96] mm", "Part of the profile is guessed"]
  tab.click("Open 10, Jar base")
  expect figures(tab) == ["–", "84 mm", "–", "The rim is missing"]
}

test "a complete profile has a capacity" {
  expect figures(open_with([tankard()])) == ["110 mm", "110 mm", "110 mm", "about 790 ml"]
}

test "a cup on a flaring foot is drawn, and has its capacity" {
  expect figures(open_with([pedestal_cup(30, 42)])) == ["140 mm", "84 mm", "80 mm", "about 510 ml"]
}
