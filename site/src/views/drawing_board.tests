import test_tabs { css }
import ../rules/builders { holed, mm, reading }
import ../rules/pots { dish, flagon, flanged_bowl, restored_jar, sample, tankard, tub }
import ../rules/printing { spacing_across }
import ../rules/vessel { Groove, Vessel }
import ../visits { click_at, corners, dabs_on, enter, figures, on_board, open_with }

with test_tabs

// On the board, the tankard reaches from 24 to 136 across, and from 14 to 126 down.
test "clicking a contour goes to its measurement" {
  tab = open_with([Vessel { ..tankard(), grooves: [Groove { top: 90 }] }])
  click_at(tab, ".board", 135.0, 70.0)
  expect tab.is_focused("Height 2")
  expect tab.texts(css(".measurement")) == ["Reading 2: height 60, radius 55, wall 5"]
  click_at(tab, ".board", 100.0, 35.0)
  expect tab.is_focused("Top of groove 1")
  expect tab.texts(css(".measurement")) == ["Groove 1: top 90, width 2, depth 1"]
  click_at(tab, ".board", 70.0, 125.0)
  expect tab.is_focused("Base") and tab.texts(css(".measurement")) == ["Base: flat, floor 10"]
  click_at(tab, ".board", 60.0, 70.0)
  expect tab.count(css(".measurement")) == 0
}

test "a contour is still found when the drawing is zoomed" {
  tab = open_with([Vessel { ..tankard(), grooves: [Groove { top: 80 }] }])
  tab.click("Zoom in")
  click_at(tab, ".board", 100.0, 45.0)
  expect tab.is_focused("Top of groove 1")
}

test "going to a field shows its measurement on the drawing" {
  tab = open_with([tankard(), tankard()])
  tab.focus("Wall 3")
  expect tab.texts(css(".board text")) == ["h 0", "r 55"]
  tab.click("Open 2, Tankard")
  expect tab.count(css(".board text")) == 0
}

test "the black wall passes through a reading that's been moved" {
  tab = open_with([tankard()])
  enter(tab, "Height 2", "55")
  enter(tab, "Radius 2", "27.5")
  expect corners(tab, `.board .ink path[fill="#000"]`).has((52.0, 70.0))
}

test "a crossed wall isn't drawn until it's mended, and the page says where to look" {
  var pot = tankard()
  pot.readings = [reading(110, 55, 5), reading(85, 55, none), reading(60, 55, 5), reading(0, 55, 5)]
  tab = open_with([pot])
  enter(tab, "Radius 2", "49.9")
  expect tab.is_visible("The inside crosses the outside") and tab.is_visible("Not drawn")
  expect tab.count(css(".ink")) == 0 and figures(tab) == []
  tab.click("Go to reading 2")
  expect tab.is_focused("Height 2")
  enter(tab, "Wall 2", "5")
  expect not tab.is_visible("The inside crosses the outside") and tab.count(css(".board .ink")) == 1
}

test "the keys take over from a pointer that's left on a contour" {
  tab = open_with([tankard()])
  click_at(tab, ".board", 135.0, 70.0)
  tab.focus("Wall 3")
  expect tab.texts(css(".board text")) == ["h 0", "r 55"]
}

// On the board, the right half of the jar's base reaches from 80 to 113.3 across.
test "a guessed base is dashed, and a click in one of its gaps still finds it" {
  tab = open_with([restored_jar(48)])
  expect spacing_across(dabs_on(tab, ".board"), 80.5, 113.0, 122.1).is_dashed()
  click_at(tab, ".board", 90.4, 122.1)
  expect tab.is_focused("Base")
}

// On the board, the bowl is 132 / 226 of life size, and its height of 40 is at 70 down.
test "a flanged bowl on a foot-ring shows each level line, and a click on one finds its reading" {
  tab = open_with([flanged_bowl(:foot_ring)])
  dabs = dabs_on(tab, ".board")
  for (y, left, right, field) in [
    (46.64, 27.5, 132.5, "Height 1"),
    (52.48, 80.0, 143.0, "Height 2"),
    (57.15, 80.0, 143.0, "Height 6"),
    (93.36, 80.0, 109.1, "Height 7"),
  ] {
    expect spacing_across(dabs, left, right, y).gaps == []
    click_at(tab, ".board", 100.0, y)
    expect tab.is_focused(field)
  }
}

// On the board, the dish's radius of 60 is at 40.8 across, and its floor is from 79.8 to 84.4 down.
test "a lost floor's top and underside are dashed, and a click on either finds the base" {
  tab = open_with([holed(dish(), 60)])
  y = each(79.8, 84.38)
  expect spacing_across(dabs_on(tab, ".board"), 41.0, 79.7, y).is_dashed()
  click_at(tab, ".board", 45.0, y)
  expect tab.is_focused("Base")
}

test "a long run of blank walls isn't drawn, and the page says where a thickness is needed" {
  tab = open_with([flagon()])
  enter(tab, "Wall 4", "")
  expect tab.is_visible("A wall thickness is missing") and tab.count(css(".ink")) == 0
  expect tab.screen().contains("A thickness is needed here.") and tab.is_visible("Go to reading 4")
}

// On the board, the tub is 1.1 times life size, and its height of 70 is at 48 down.
test "a click near a contour finds it, and one further off finds nothing" {
  tab = open_with([tub([])])
  click_at(tab, ".board", 80.0 + 1.1 * 56.0, 48.0)
  expect tab.texts(css(".measurement")) == ["Reading 1: height 100, radius 60, wall 5"]
  click_at(tab, ".board", 80.0 + 1.1 * 55.0, 48.0)
  expect tab.count(css(".measurement")) == 0
}

test "a click on either line of a shallow groove goes to it" {
  tab = open_with([sample(2)])
  enter(tab, "Next groove's height", "155")
  enter(tab, "Width 1", "3")
  enter(tab, "Depth 1", "0.3")
  (x, y) = on_board(sample(2)).on_paper(mm(20, each(155, 152)))
  click_at(tab, ".board", x, y)
  expect tab.texts(css(".measurement")) == ["Groove 1: top 155, width 3, depth 0.3"]
}
