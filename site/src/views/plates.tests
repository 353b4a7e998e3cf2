import test_tabs { BrowserTab, css }
import ../rules/builders { reading, sherd }
import ../rules/pots { beaded_rim_sherd, restored_jar, tankard, tub }
import ../rules/printing { spacing_across }
import ../rules/vessel { Span, Vessel }
import ../visits { click_at, corners, dabs_on, enter, open_with }

with test_tabs

fn open_plates(vessels: [Vessel]) -> BrowserTab {
  tab = open_with(vessels)
  tab.click("Plates")
  tab
}

// The left, top, right and bottom of a path on the first plate.
fn box_of(tab: BrowserTab, path: Str) -> List<F64> {
  points = corners(tab, "#plate-1 {path}")
  (xs, ys) = (points.map(point => point.0), points.map(point => point.1))
  [xs.min(), ys.min(), xs.max(), ys.max()].filter_map(edge => edge)
}

test "the drawing and the scale bar are both at the scale in the caption" {
  tab = open_plates([tankard()])
  expect tab.texts(css(".plate text")) == ["1", "Plate 1. No. 1. Scale 1:4.", "0", "10 cm"]
  expect box_of(tab, "path:first-child") == [91.25, 18.0, 105.0, 45.5]
  expect box_of(tab, "path:nth-last-child(5)")[0] == 165.0
    and box_of(tab, "path:last-child")[2] == 190.0
  tab.type("Scale", "1:2")

  // Its slot is now 61 mm wide and begins on a whole millimeter, so it's just off center.
  expect box_of(tab, "path:first-child") == [77.0, 18.0, 104.5, 73.0]
  expect box_of(tab, "path:nth-last-child(5)")[0] == 140.0
}

test "vessels run on to the next plate, which takes the next number" {
  tab = open_plates(List.filled(8, tankard()))
  tab.type("Scale", "1:2")
  tab.type("Caption", "Kiln 2")
  enter(tab, "First plate's number", "14")
  expect tab.texts(css("#plate-15 text"))
    == ["7", "8", "Plate 15. Nos. 7–8. Scale 1:2.", "Kiln 2", "0", "10 cm"]
}

test "the page names a vessel that's too large, and one that isn't drawn" {
  dolium = Vessel { ..sherd([reading(90, 500, 30), reading(0, 500, 30)]), form: "Dolium" }
  tab = open_plates([dolium, sherd([])])
  expect tab.is_visible("All are drawn at 1:6, since these don't fit on a plate at 1:4:")
  expect tab.texts(css(".warning button")) == ["1. Dolium", "2. Unnamed vessel"]
  expect tab.texts(css(".plate text"))
    == ["1", "2", "not drawn", "Plate 1. Nos. 1–2. Scale 1:6.", "0", "25 cm"]
  wall = box_of(tab, "path:first-child")
  expect (wall[3] - wall[1]).is_near(15.0, 0.01)
}

test "clicking a contour on a plate opens that vessel at its measurement" {
  tab = open_plates([tankard(), Vessel { ..tankard(), form: "Mug" }])
  tab.type("Scale", "1:1")
  click_at(tab, "#plate-2", 160.0, 70.0)
  expect tab.value("Form") == "Mug" and tab.is_focused("Height 2")
}

test "a saved plate has its true size, and the same lines as on the screen" {
  tab = open_plates([Vessel { ..tankard(), extent: :parts([Span { from: 50, to: 110 }]) }])
  tab.type("Caption", "Pits <1> & 2")
  tab.click("Save plate 1 as SVG")
  saved = tab.downloads()[0].text()
  expect saved.contains(`width="210mm" height="297mm"`) and saved.contains("Pits &lt;1&gt; &amp; 2")
  guess =
    tab.attribute(css(`.plate path:not([stroke-dasharray="none"])`), "d") else panic("it's dashed")
  expect saved.split('<')
    .any(tag => tag.contains(guess) and tag.contains(`stroke-dasharray="1 0.8"`))
}

test "a plate is printed alone, at the size of its paper" {
  tab = open_plates([tankard()])
  (paper, millimeters) = each(("A4", 210.0), ("US Letter", 215.0))
  tab.type("Paper", paper)
  tab.set_printing(true)
  printed = tab.bounding_box(css(".plate"))
  expect printed.y == 0.0 and (printed.width / 96.0 * 25.4).is_near(millimeters, 0.05)
  expect not tab.is_visible("Caption")
}

test "a drawing in a later row and column is drawn there, and is found there" {
  tab = open_plates(List.filled(3, tankard()) + [Vessel { ..tankard(), form: "Mug" }])
  tab.type("Scale", "1:2")

  // Each slot is 61 by 69 mm, and the gaps in a row are 19 mm.
  expect box_of(tab, `path:nth-child(4 of [fill="#000"])`) == [117.0, 87.0, 144.5, 142.0]
  expect tab.attribute(css(".plate text:nth-of-type(4)"), "x") == "144.5"
  click_at(tab, ".plate", 118.0, 112.0)
  expect tab.value("Form") == "Mug" and tab.is_focused("Height 2")
}

// The right half of the jar's base reaches from 105 to 117 across.
test "a guessed base is dashed on a plate, and a click in one of its gaps still finds it" {
  tab = open_plates([restored_jar(48)])
  expect spacing_across(dabs_on(tab, ".plate"), 105.2, 116.8, 55.5).is_dashed()
  click_at(tab, ".plate", 108.2, 55.5)
  expect tab.is_focused("Base")
}

// The rim line reaches from 89.5 to 119.5 across.
test "a click on either half of a rim line finds the top reading" {
  tab = open_plates([beaded_rim_sherd()])
  expect spacing_across(dabs_on(tab, ".plate"), 89.5, 119.5, 18.0).gaps == []
  click_at(tab, ".plate", each(97.0, 112.0), 18.0)
  expect tab.is_focused("Height 1")
}

// At 1:2, the middle of the tub's base is at 105 and 68, so its height of 70 is at 33.
test "a click near a contour finds it, and one further off only opens the vessel" {
  tab = open_plates([tub([])])
  tab.type("Scale", "1:2")
  (radius, found): (F64, List<Text>) =
    each((55.0, ["Reading 1: height 100, radius 60, wall 5"]), (53.0, []))
  click_at(tab, ".plate", 105.0 + radius / 2.0, 33.0)
  expect tab.value("Form") == "Tub" and tab.texts(css(".measurement")) == found
}

test "a plate that's saved on US Letter has that size, and a long caption is set smaller" {
  tab = open_plates([tub([])])
  tab.type("Scale", "1:2")
  tab.type("Paper", "US Letter")
  (letters, size) = each((83, "3.40"), (100, "2.85"))
  caption = "m".repeat(letters)
  tab.type("Caption", caption)
  tab.click("Save plate 1 as SVG")
  saved = tab.downloads()[0].text()
  expect saved.contains(`width="215mm" height="279mm"`)
  tag = saved.split('<').list().first_where(one => one.ends_with(caption)) else panic("it's there")
  expect printing.attribute(tag, "font-size").to_float()?.to_fixed(2) == size
}
