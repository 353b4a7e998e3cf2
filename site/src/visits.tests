// Ways for the page's tests to begin, and to read what it shows.
import json
import test_tabs { BrowserTab, css, open_tab, wait }
import ./rules/artwork { Projection }
import ./rules/builders { gathered }
import ./rules/calipers { figure_of }
import ./rules/geometry { Bounds }
import ./rules/printing { Dab, dabs_along }
import ./rules/vessel { Vessel }

pub fn open_with(vessels: [Vessel]) -> BrowserTab {
  tab = open_tab("/")
  tab.store(:unsent, "assemblage", json.encode(gathered(vessels)))
  tab
}

// Picks a file with this text, as Open does.
pub fn choose_file(tab: BrowserTab, name: Str, text: Str) {
  tab.add_file(name, "application/json", text.bytes)
  tab.type(css("input[type=file]"), name)
}

// Opens a saved copy in place of the vessels that are there.
pub fn open_copy(tab: BrowserTab, text: Str) {
  choose_file(tab, "copy.json", text)
  tab.click("Replace")
}

pub fn listed(tab: BrowserTab) -> List<Text> { tab.texts(css(".vessel .name")) }
pub fn figures(tab: BrowserTab) -> List<Text> { tab.texts(css(".figures dd")) }

pub fn red_fields(tab: BrowserTab) -> Int { tab.count(css(`:user-invalid, [aria-invalid="true"]`)) }

pub fn enter(tab: BrowserTab, field: Str, text: Str) {
  tab.type(field, text)
  tab.press("enter")
}

pub fn add_reading(tab: BrowserTab, height: Str, radius: Str, wall: Str) {
  tab.type("Next height", height)
  tab.type("Next radius", radius)
  enter(tab, "Next wall", wall)
}

// The corners of the one path that the selector finds.
pub fn corners(tab: BrowserTab, selector: Str) -> List<(F64, F64)> {
  path = tab.attribute(css(selector), "d") else panic("that isn't a path")
  path.replace("M", "L").split('L').list().filter_map(pair => {
    (x, y) = pair.cut(' ')
    (try x.to_float(), try (try y).to_float())
  })
}

// The ink of the lines in the one drawing or plate that the selector finds.
pub fn dabs_on(tab: BrowserTab, selector: Str) -> List<Dab> {
  var dabs = List<Dab>()
  for number in 1..=tab.count(css("{selector} .ink path")) {
    [path, dashes, width] = ["d", "stroke-dasharray", "stroke-width"].map(name => {
      tab.attribute(css("{selector} .ink path:nth-child({number})"), name) else panic("it's set")
    }) else panic("there are three")

    dabs.append(dabs_along(path, dashes, width.to_float() else panic("a width is a number")))
  }

  dabs
}

// The place is in the SVG's own coordinates. The wait keeps two clicks from making a double click.
pub fn click_at(tab: BrowserTab, selector: Str, x: F64, y: F64) {
  wait(1s)
  tab.point_at(css(selector), x, y)
  tab.pointer_down()
  tab.pointer_up()
}

// Where the preview puts a vessel, on a board that's 160 by 140 with a border of 14.
pub fn on_board(pot: Vessel) -> Projection {
  Projection.fitted(Bounds.around(figure_of(pot).points()), 160.0, 140.0, 14.0)
}
