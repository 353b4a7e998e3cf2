# Half Section

A web page that turns caliper readings into conventional pottery drawings, with the cut wall on the
left and the outside on the right. It sets them out on numbered plates at one scale, and keeps a
catalog to match. It has no server, and keeps the work in the browser. It's written in Stet, whose
pages are experimental, and has been tried only in Chromium.

    stet run --watch    # serves the page
    stet test           # runs the tests, which need Node 22.15 or later and Chromium
    stet prove          # proves the claims
    stet release        # writes the site to site/dist

## Using it

It opens with twelve sample vessels, whose measurements are invented. **New** clears them.

- **Measure.** Type or paste each reading's height, radius and wall, in millimeters. Then give the
  rim, the base, any grooves, and the heights that survive. Click a contour to go to its
  measurement, and drag a vessel in the list to renumber it. The **?** button says where to take
  the readings.
- **Plates.** Choose the scale and the paper, and then print at 100% or save each plate as SVG.
- **Catalog.** This has each vessel's plate, sizes and capacity, to filter, print or save as CSV.

**Save a copy** writes everything to a file that **Open** reads back.

## The rules, and what's proved

The claims are in site/src/rules, and are about calls that return. They stop at the lists of strokes
and entries. Turning those into SVG, and all that the page itself does, is only tested.

| Rule | Proved | Only tested |
|-|-|-|
| The outline passes through every measured point. | Each reading's height and radius is the end of a stroke on the cut side, whatever the rim, base and grooves (drawing.stet). | The curve between readings, and the wall's thickness. |
| With a rim and a base, the outside half is closed. | Only its rim line and base line, as below. | That the outline between them has no hole, that each level stretch and ticked angle in sight has its line, and that nothing hidden is drawn. These are compared with a model of what's seen from the side, on generated pots. |
| A rim has a rim line. | Whatever its kind, a level stroke runs from the top reading on the left to the top reading on the right. It's solid exactly if its height survives (drawing.stet). | That a Missing rim has none, and that no other line crosses the center line. |
| A base has a base line. | Whatever its kind, a level stroke runs from the last reading to the center line on the right, unless that reading's radius is 0. It's solid exactly if its height survives (drawing.stet). | That a Missing base has none. |
| Typing doesn't reorder a profile. | A reading goes first if it's higher than all the others, and otherwise last. Sorting keeps every reading, and puts them from the highest down (vessel.stet). | That sorting keeps ties in their order, and that the outline follows the table's order. |
| Guessed stretches are never solid. | Every solid stroke and black shape lies within the heights of one surviving part (figure.stet). | That what survives is solid, and the ink itself: that each guessed line shows its dashes and gaps, in a model of a printer, on generated bowls at every scale. |
| A wall whose inside crosses its outside is rejected. | This is checked on every drawing, in whole micrometers. No wall is accepted without that check (section.stet), and it misses no crossing or touch (geometry.stet). | That ordinary pots are accepted, and the other reasons for rejecting one. |
| Only a flange may hang below a break. | The check on one reading calls it out of order exactly when it breaks the limits below (section.stet). | That every reading gets that check, and that sound hooked rims are drawn whole. |
| Each vessel appears once, on the plate that the catalog gives. | Each has one entry, numbered in order. A plate's list has just the entries with its number, and the catalog's lines have the same numbers (report.stet, catalog.stet). | That a plate draws its list, and that no plate number is skipped. |
| Drawings don't collide. | The places that they're given are in reading order, don't overlap, and are within the room on the plate (packing.stet). | That a drawing sits in its place, at the scale that the caption and the bar give. |
| Only a complete profile has a capacity. | A drawn vessel has an estimate exactly when its rim, its base and all of its outside survive (capacity.stet). | The amount, against a cylinder and a hemisphere. |

## Other rules

- A rejected vessel's measurements are kept so that they can be mended. It keeps its catalog number
  too, and its place on the plate is marked "not drawn".
- A reconstructed profile isn't complete. It gets no capacity, and its restored sizes are in
  [brackets].
- If a vessel is too large for the scale, all the plates drop to the next scale at which it fits,
  and the page names the vessel.
- A typed reading goes last, unless it's higher than all the others, when it goes first. So an
  overhang is typed from the rim down, in the order that a finger would meet it. For a forgotten
  reading, **Sort by height** puts the highest first, keeps ties in their order, and is one step to
  undo.
- Where the base is Missing, a reading with a blank wall may be lower than the last reading, which
  is the break. On the right, such a flange hides the wall behind it. A reading that's lower than the
  last is out of order if it has a wall, or if the vessel has a base. So is one that's higher than
  the first.
- On the right, a place is hidden only if the pot is wider both just above it and just below it.
  Each ticked angle in sight has a line from the center line, but a break has none, even if it's
  ticked. Where such lines share a height, a click finds the innermost ticked angle.
- The base line is part of the outline, and is as heavy. A click on it finds the last reading, or on
  the inner half of a Flat one, the base.
- Lengths are to a tenth of a millimeter. A radius can be up to 1000, a height from -2000 to 2000,
  and a thickness from 0.1 to 200.
- The rim's diameter is taken at the top reading, and capacity is to the brim.
- The lip's width and the floor take the place of a wall thickness that's read within them. At an
  angle, the thickness is the diagonal one.
- A groove may be anywhere down to the tip of a flange, even one that hangs below the break.
- A groove that would cut away a reading is rejected, as is an outline that runs into itself.
- What survives is given by height, so a hole in the middle of a floor can't be shown.
- On a plate, a guessed line is 1 mm of ink and then 0.8 mm of clear paper, except where lines meet
  or cross. Where two run together, one dash or gap is adjusted so that they fall into step. A guess
  that's too short for a dash and a gap has a shorter dash, and a gap before the next solid line.
- Where many guessed lines meet, their dashes may run together.
- A solid line is never broken to show a guess, so it hides one that lies within its width.
- Handles, spouts, decoration and grooves on the inside aren't drawn.
- Undo goes back 200 steps. A reload or a change in another tab clears it.

## The code

site/src/rules has plain functions, from vessel.stet (what's typed) through section.stet and
figure.stet to report.stet and plate.stet. Every drawing gets its ink from artwork.stet, and its
dashes from dashing.stet. site/src/workspace.stet has the state, and site/src/views has the screens.

The page uses Stet's look, data_table, sortable, panes, zoomable, undo, uploads, icons, dialog,
toasts, tabs, menus, tooltips, shortcuts and combobox. It leaves data_table's grid, because that
draws only the rows in view and its paste can't add rows, so the readings are a data table with
plain fields. Readings are moved by a menu, since sortable doesn't suit a table. Plates aren't
zoomable, since a click on one opens the large drawing, which is.
