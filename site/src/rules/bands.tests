import ./builders { band, sherd }
import ./calipers { rejection_of }
import ./drawing
import ./pots { broken_mortarium, tub }
import ./vessel { Height }

fn tub_with(spans: [(Height, Height)]) -> Vessel {
  tub(spans.map(((from, to)) => band(:lattice, from, to)))
}

test "a band may reach the top reading and the lowest, but not go past them" {
  expect rejection_of(tub_with([each((100, 0), (0, 100))])) is none
  expect rejection_of(tub_with([each((100.1, 0), (100, -0.1), (0, 100.1), (500, 400))]))
    is some((:band_off_wall, some(:band(0))))
}

test "a band may go down a flange that hangs below the break" {
  expect rejection_of(Vessel { ..broken_mortarium(), bands: [band(:wavy, -10, -45)] }) is none
  expect rejection_of(Vessel { ..broken_mortarium(), bands: [band(:wavy, -10, -45.1)] })
    is some((:band_off_wall, some(:band(0))))
}

test "bands may touch, and of two that overlap, the later in the list is at fault" {
  expect rejection_of(tub_with([(80, 40), (40, 20)])) is none
  expect rejection_of(tub_with([
    (80, 40),
    each((40.1, 20), (79.9, 90), (50, 60), (90, 10), (40, 80)),
  ])) is some((:bands_overlap, some(:band(1))))
  expect rejection_of(tub_with([(80, 40), (30, 20), (90, 70)]))
    is some((:bands_overlap, some(:band(2))))
}

test "a band whose heights are equal is ignored, wherever it is" {
  empty: (Height, Height) = each((60, 60), (500, 500))
  expect drawing.of(tub_with([empty, (80, 40), empty])) == drawing.of(tub([]))
}

test "a fault in the wall is given before one in a band" {
  expect rejection_of(Vessel { ..sherd([]), bands: [band(:lattice, 80, 40)] })
    is some((:too_few_readings, none))
}

test coarseness {
  band(:lattice, 80, 40, width: 3, height: 3), :third           => 1
  band(:lattice, 80, 40, width: 2.9, height: 200), :third       => 2
  band(:falling_left, 80, 40, width: 200, height: 1), :fiftieth => 50
  band(:wavy, 80, 79.9, width: 4, height: 1), :quarter          => 1
}
