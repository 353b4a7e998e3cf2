# Half Section

A web page that turns caliper readings into conventional pottery drawings, with the cut wall on the
left and the outside on the right. It sets them out on numbered plates at one scale, and keeps a
catalog to match. It has no server, and keeps the work in the browser. It's written in Stet, whose
pages are experimental, and has been tried only in Chromium.

    stet run --watch    # serves the page
    stet test           # runs the tests, which need Node 22.15 or later and Chromium
    stet prove          # proves the claims
    stet release        # writes the site to site/dist

## Using it

It opens with twelve sample vessels, whose measurements are invented. **New** clears them.

- **Measure.** Type or paste each reading's height, radius and wall, in millimeters. Then give the
  rim, the base, any grooves and bands of decoration, the heights that survive and how much of the
  floor is lost. Click a contour or a mark to go to its measurement, and drag a vessel in the list
  to renumber it. The **?** button says where to take the readings.
- **Plates.** Choose the scale and the paper, and then print at 100% or save each plate as SVG. To
  start a phase on a fresh plate, tick **Begins a new plate** in its first vessel's form.
- **Catalog.** This has each vessel's plate, sizes, capacity and decoration, to filter, print or
  save as CSV.

**Save a copy** writes everything to a file that **Open** reads back.

## The rules, and what's proved

The claims are in site/src/rules. Two words in the table need explaining:

- A height **survives** if a sherd covers it and it's above any guessed floor.
- The **hole** is the part of the bottom that's a guess whatever its height. It's the part within
  "Floor lost within radius", or else a guessed floor that's dished.

These gaps apply to the whole table:

- What's proved of a drawing is only for a vessel that's accepted. That ordinary pots are accepted,
  and that odd ones never stop the page, is only tested.
- Reading pasted text, putting the drawings on paper, writing SVG and CSV, saving, and all that the
  screens do are only tested.
- Outside the hole, what survives goes by height alone. So a restored flange that's level with a
  sherd is drawn solid, and doesn't take away the capacity.

| Rule | Proved | Only tested |
|-|-|-|
| The outline passes through every measured point. | On the left, one unbroken line of strokes passes through all the readings in the table's order, whatever the rim, base and grooves. The outside does so on the right too, and a stretch of it is only left out if the pot is wider both just above and just below its middle (drawing.stet). | The curve between readings, and the way that the dashes beyond a break point. |
| A click on the cut wall finds its measurement. | Each point of the cut wall is labeled with a measurement, and keeps that label when it's drawn. In the hole or on its edge, the label is the base (drawing.stet). | That it's the right measurement, and that a click takes the nearest stroke. |
| The wall is as thick as it was measured. | Nothing. | Each thickness between the lip and the floor, and the floor's own, on the samples and on steep, thick and flanged generated pots. A neck that's read right under the lip, on 1,000 generated rims. Between readings, that a smooth wall never swells, and that an ordinary one loses at most a tenth. |
| A foot-ring is as wide as it was measured. | Nothing. | Its width at each height, and that a foot which is sound when it's solid is accepted as a ring, on generated feet. |
| Each groove is drawn as it was measured. | Each groove's hollow is put into the outline, and no other groove takes it away. No groove cuts away a reading (grooves.stet). | Its width and its depth, and that the grooves' order makes no difference, on generated rows of them. That it has a line at each edge that's in sight, and adds no other. |
| With a rim and a base, the outside half is closed. | Its rim line, its base line and the stretches in sight are all drawn (drawing.stet). No claim rules out an extra line across it. | That they leave no gap where one goes behind another, that each ticked angle in sight has its line, and that nothing hidden is drawn. These are compared with a model of what's seen from the side, on generated pots. That what survives adds no line across it, and that a Rounded lip has none unless it's ticked. |
| A rim has a rim line. | Whatever its kind, a level stroke runs from the top reading on the left to the top reading on the right. It's solid exactly if its height survives (drawing.stet). | That a Missing rim has none, and that no other line crosses the center line. |
| A base has a base line. | Whatever its kind, a level stroke runs from the last reading to the center line on the right, unless that reading's radius is 0. It's solid exactly if its height survives (drawing.stet). | That a Missing base has none. |
| Typing doesn't reorder a profile. | A reading goes first if it's higher than all the others, and otherwise last. Sorting keeps every reading, and puts them from the highest down (vessel.stet). | That sorting keeps ties in their order. |
| Guessed stretches are never solid. | Every solid stroke and black shape lies within the heights of one surviving part (drawing.stet). Only those are given solid ink, and every other line is dashed. Where level guesses are joined into one line, nothing is lost or added (artwork.stet). Along each line, a planned dash is at most 1 mm, and the next is at least 0.8 mm further on (dashing.stet). | That SVG prints just the planned dashes, that other lines don't fill their gaps, and that no guessed line is lost. These use a model of a printer, on 480 generated pots at each of the ten scales. |
| A guessed floor is never solid. | If the radius is blank and no sherd reaches the last reading, every solid stroke and corner of the black is above the height of the floor's top at the center line. If a radius is given, no solid stroke of the cut and no corner of the black is within it, at or below that height. Nor is one anywhere else in the hole (drawing.stet). | That the black between its corners stays out too, and ends in an upright edge. That the hole takes in a dished floor or a stem. |
| What survives is solid. | Apart from the lines beyond a break and those in the hole, a stroke is only dashed if no height between its ends survives. A reading is a corner of the black exactly if its height survives and it isn't in the hole. A whole pot has no dashed stroke (drawing.stet). There's only a hole if the floor is guessed or a radius is given. It's as wide as that radius, and never wider than the last reading (section.stet). Every solid stroke is given solid ink (artwork.stet). | The shape of the black between the readings. How high the hole goes, and so that it spares a neck. |
| A wall whose inside crosses its outside is rejected. | This is checked on every drawing, in whole micrometers, as is that neither face runs into itself or goes past the axis, and that the inside only meets the axis where it ends. No wall is accepted without those checks (section.stet), and they miss no crossing or touch (geometry.stet). | That a wall is rejected if its faces change places without meeting, and the other reasons for rejecting one. |
| Walls are only blank for a short way. | Where walls are blank, the next wall or the floor's top is lower by at most ten times the wall before them (section.stet). Only height counts, so a shallow dish may be blank for a long way across. | That a shorter run is accepted, and which reading a rejection points to. |
| Only a flange may hang below a break. | A reading is called out of order exactly when it breaks the limits below, and no accepted wall has such a reading (section.stet). | That sound hooked rims are accepted. |
| Each vessel appears once, on the plate that the catalog gives. | Each has one entry, numbered in order, and the catalog's lines have the same numbers. Two vessels have the same plate number exactly if they were packed on the same sheet. A plate adds just the entries with its number, once each (report.stet, catalog.stet, plate.stet). | That its drawing and its number reach the paper, and that the caption has the plate's number. |
| A ticked vessel begins a plate. | Every vessel before it is on a plate with a lower number, whether or not either is rejected. Each plate that's listed has a vessel (report.stet). | That the rest are packed as usual, with each phase as it would be alone, and that ticking one that was first anyway moves nothing. Saving, undoing, moving and duplicating. |
| Plates have the numbers that were asked for, and only go up. | The first has its first vessel's number if that's ticked and given one, and otherwise First plate's number. A later plate has its ticked vessel's number if that's higher than the plate before, and otherwise the next. The vessels that are picked out for a warning are just the ticked ones that didn't get the number that was typed (report.stet). | That the page shows the warning, and that the field turns down what isn't a whole number from 1 to 9999. |
| Ticks change nothing else. | With its tick and number and without them, a vessel has the very same lines, black, bounds, capacity and marks, or the same fault (drawing.stet, decoration.stet). Its number comes from its place in the list, and the scale from the drawings and the settings alone (report.stet). | That with no ticks the drawings are placed as they used to be. |
| Drawings don't collide. | The places that they're given are in reading order, don't overlap, and are within the room on the plate (packing.stet). | That a drawing sits in its place. |
| All the plates share one scale. | It's the one that was asked for, or else the largest below that at which every drawing fits. The vessels that are listed as too large are just those that don't fit at the one asked for (report.stet). Each drawing, caption and bar is given that same scale (plate.stet). | That a drawing and the bar measure what the caption says, at every scale, and that the largest vessel fits at the smallest. |
| Only a complete profile has a capacity. | A vessel only has an estimate if it has a rim and a base, every height between them survives, and none of its floor is guessed or lost. It always has one if it has both, no floor is lost, and every height that's drawn survives (drawing.stet). | That no drawing with dashes has one. The amount. It's worked out by hand for cylinders, cones and round pots, with domed bases, foot-rings and incurved rims, and compared with a model that fills generated pots in slices. Both take the floor's top to be level over a dome, as it's drawn, so a pot that's domed inside holds more than the page says. |
| The catalog has each vessel's sizes, with the restored ones in [brackets]. | The diameters are twice the top and the last radius, and the height is from one to the other. A diameter is in brackets exactly if its reading doesn't survive, and the height exactly if the vessel has no capacity, unless that's only because of "Floor lost within radius". A size is left out just for a missing part, a round base's diameter or a rejected vessel (summary.stet, catalog.stet). | How the digits are written, and which column each size goes in. |
| Only a rim that survives counts in the EVEs. | A line of the catalog has the typed percentage if the vessel has a rim whose height survives, and otherwise has none (catalog.stet). | Adding them up, and writing them in the CSV. |
| Bands lie on the wall, and don't overlap. | A vessel is drawn exactly if its wall is sound and each band that isn't ignored is between the top reading and the lowest, and overlaps no other. A band's fault points to the first that breaks this, counting the later of two that overlap (drawing.stet, bands.stet). | Which of the two reasons is given, and that the page shows it. |
| Decoration is only on the right, inside the outline, in its band and at heights that survive. | Each straight piece of a mark lies between the center line and one solid stretch of the outline, within the band that it's labeled with, and in no groove. All its heights survive (decoration.stet). Staying inside the outline and the band is checked for every point as it's drawn (strip.stet). | That the check never fails, and that there are any marks at all. Their pattern, their wrapping, the stop at 75° and the break at a flange. These are compared with the worked cases, and with a model on 200 generated pots. |
| Accepted bands change nothing else. | With them and without them, a vessel has the very same lines, black, bounds and capacity (drawing.stet). Where a click finds a contour, the marks don't change what it finds (finding.stet). | That the samples' plates differ only by the marks, and so in no scale or place. That a click on a mark finds its band. |
| Fine work is drawn coarser. | The multiple that's chosen is the smallest whole one that makes a repeat at least 1 mm on the paper, at the plate's scale (bands.stet, decoration.stet, plate.stet). | That the pattern is laid out at that multiple, that the preview has the same marks, and the note in the form. |
| The catalog gives a band's typed sizes, and says if it's drawn coarser. | A line lists just the bands that have a surviving height between their edges, from the top down, and none if it's rejected. Each has its typed sizes, and "(drawn coarser)" exactly if one is under 1 mm at the scale that the plates use (catalog.stet, bands.stet, remains.stet). | How the digits are written, which column it goes in, and that Search covers it. |

### Known limits

A reading is written here as (height, radius, wall). These four bugs are left for now.

- A pasted third column of numbers that's headed Angle is taken for the walls. The three lines
  `Height,Radius,Angle`, `96,60,30` and `0,40,25` should be refused, but give walls of 30 and 25.
- While the notice "This isn't valid" is showing, the plates print with a blank page at the end, so
  dismiss it first. To see this, type 4.25 for a sample's wall, click in another field, and print
  the plates to PDF. The two plates take three pages.
- A groove on a hooked flange is rejected if any reading is between its edges' heights, even one
  that's under the flange or on the wall behind it. On sample No. 7, a groove at -24 or -26 gives
  "A groove would cut away a reading", while one at -20 is drawn.
- A level rim of even thickness may be rejected with "The wall stands higher than the rim". That
  happens to (26, 147, 8), (18, 135, 8), (6, 125, 8), (0, 79, 8), with a Rounded rim and a Flat base
  with Floor 8. Taking 0.1 off the second wall gets it drawn.

These are meant to stay, but could mislead.

- Close readings round a carination can be rejected as running into themselves, until the walls
  beside it are left blank.
- A Domed base is level inside, so its floor thickens toward the edge and can swallow a wall that's
  read there. A pot that's domed inside holds more than the page says, and may hold much more.
- A flange can't be shown as restored while the wall that's level with it survives.
- The middle of a round base can't be marked as lost, since any "Floor lost within radius" above 0
  rejects it. A sherd that stops just short of the tip has a sliver of black in to the center line.
- Blank walls are limited by their drop alone. So a platter may have a long stretch that wasn't
  measured, and is drawn solid and perhaps too thin, and counts toward its capacity.
- Lids aren't drawn properly. One is rejected if it's typed from a radius of 0. If it's typed from
  its knob, that has a hole through it, and is taken for the rim.
- A click on the outer half of the floor's top may find a reading, and not the base.
- A pasted 1.200 is read as 1.2, and never as 1200.
- A typed 6.50 is turned down, though 6.5 is accepted, and pasted hundredths are rounded.
- A catalog that's printed after a search has just the vessels that were found, and their EVEs, and
  doesn't say that others are left out.
- In the CSV, words that a spreadsheet would take for a formula get an apostrophe in front. So a
  context of + is written as '+, and no longer matches the site records.

These came from wider runs than the tests make.

- Of 100,000 wholly guessed drawings, six miss the ink test's limits, all where lines meet. Five are
  at 1:20, where dashes run together round a flange or a row of grooves, or a flange's tip falls in
  a gap. The sixth has a hairline crack in a dash. artwork.tests keeps all six, with looser limits.
- Where the readings make a bend that's tighter than the wall is thick, the wall may be drawn much
  thinner between them. Of 2,416 steep, thick sherds, 28 fell below half of their thinnest reading.
  Beside a very sharp ticked angle it's thinner too, since the thickness there is the diagonal one.
- A rim can be rejected for its neck if its hook all but touches that, or if the sherd is barely
  longer than it's thick. Each was seen once in 48,000 generated rims. It can also be rejected if
  its readings zigzag within the lip's width, with walls that couldn't all be true.
- A dish that's nearly a solid disc, with its floor almost level with the rim, can be rejected. That
  was seen in five of 20,000 generated shallow dishes. For example, (16, 90, 10), (10, 82, 5),
  (0, 67, 5), with a Rounded rim and a Flat base with Floor 15, gives "The base doesn't fit".
- Narrow, deep grooves that touch on a tight curve, such as a lip, are rejected if their hollows run
  into one another.
- A sherd's edge is placed to a micrometer, so it can make a wall be rejected whose lines were only
  that far apart. That has only been seen in generated pots that are under a millimeter tall.
- At a Missing rim or base, a groove through the broken edge, or a break that curls outward, can
  leave the right half's outline open at that edge.
- A mark is made of straight pieces, which keep within about 0.05 mm of the pot's true curve. So a
  crest that only grazes the 75° limit may be left out.
- The finest lattice or wave, all over a pot that's 4 m tall and has 101 readings, takes up to a
  second to redraw.

## Other rules

- A rejected vessel's measurements are kept so that they can be mended. It keeps its catalog number
  too, and its place on the plate is marked "not drawn".
- A reconstructed profile isn't complete. It gets no capacity, and its restored sizes are in
  [brackets].
- A rim's percentage is only in the catalog, the CSV and the EVEs if the top reading's height
  survives, which it can't in a reconstructed vessel that has no readings. What was typed is kept,
  and the form says that it isn't counted.
- Turning "Part of this profile is reconstructed" off and on gives the upper half as the one sherd,
  and only Undo brings the others back.
- If a vessel is too large for the scale, all the plates drop to the next scale at which it fits,
  and the page names the vessel. A drawing may be 174 by 233 mm on A4, and 179 by 215 on US Letter.
- A typed reading goes last, unless it's higher than all the others, when it goes first. So an
  overhang is typed from the rim down, in the order that a finger would meet it. For a forgotten
  reading, **Sort by height** puts the highest first, keeps ties in their order, and is one step to
  undo.
- Where the base is Missing, a reading with a blank wall may be lower than the last reading, which
  is the break. On the right, such a flange hides the wall behind it. A reading that's lower than the
  last is out of order if it has a wall, or if the vessel has a base. So is one that's higher than
  the first.
- Walls may be blank for a drop of ten times the wall just before them. The drop is from that reading
  to the next one with a wall, or to the top of the floor if that's higher or there's no such
  reading. A longer run rejects the vessel, which points to the run's first reading.
- Beyond a break, both faces are carried on by dashes that are square to the broken edge.
- On the right, a place is hidden only if the pot is wider both just above it and just below it.
  Each ticked angle in sight has a line from the center line, but a break has none, even if it's
  ticked. Where such lines share a height, a click finds the innermost ticked angle.
- An unticked bend of more than 35° has a line too, except on a Rounded lip or where that meets the
  neck, and on a bead whose nook is ticked. The hem of an overhang always has one.
- What survives decides which lines across the pot are dashed, and never adds or removes one.
- The base line is part of the outline, and is as heavy. A click on it finds the last reading, or on
  the inner half of a Flat one, the base.
- Lengths are to a tenth of a millimeter. A radius can be up to 1000, a height from -2000 to 2000,
  and a thickness from 0.1 to 200.
- In pasted cells that tabs or semicolons divide, a point or a comma marks decimals. A height or a
  radius such as 1,200, which could be two lengths, is refused.
- A pasted line above the readings that has no digits must say Height, Radius, then perhaps Wall or
  Thickness, and then perhaps Angle. Capitals don't matter, and each may be followed by "(mm)". Any
  other such line refuses the paste, and is named.
- The rim's diameter is taken at the top reading, and capacity is to the brim.
- A wall that's read within a Rounded or Beaded lip's width of the crown gives way to that width,
  until the lip meets the neck. That's at the first reading with a wall where the outline turns
  outward from the lip's curve by more than 35°, making a nook. From there down, each wall is drawn
  at its thickness.
- Walls on a hook before that nook give way too, and a vessel's last wall never does. The outline
  may turn sharply at the nook even if it isn't ticked. A neck that's too thick to fit under the
  crown is cut off level with it.
- The floor takes the place of a wall thickness that's read within it. At an angle, the thickness is
  the diagonal one.
- All the way up to **Raised by**, a foot-ring is at least **Ring width** across, measured level,
  less any groove in it. Its hollow never widens as it rises, and ends where the stem is too narrow
  for a ring. A Domed base stays level inside.
- A groove's Width is measured straight down, so on a slope it's drawn wider than that across. Its
  Depth is from a straight line between its edges. The order of the grooves makes no difference.
- However shallow it is, a groove has a line from the center line to each edge that's in sight, even
  an edge that's at a break. The line is solid if its height survives, and otherwise dashed.
- A groove may be anywhere down to the tip of a flange, even one that hangs below the break.
- A groove that would cut away a reading is rejected, as is an outline that runs into itself, or a
  wall that's so thick that it closes the pot. A solid foot is given as a thick floor.
- A sherd whose two heights are the same covers nothing, and that's how a new one begins.
- **Floor lost within radius** is there while a vessel with a base is partly reconstructed, and has
  no effect while it's hidden. On the left, the bottom is a guess from the center line out to that
  radius, whatever heights survive, and a click on it finds the base. Further out, on the right and
  on the center line itself, heights decide. A radius above 0 takes away the capacity, and adds no
  brackets. One that's greater than the last reading's rejects the vessel.
- That bottom includes a solid stem. It ends where the inside reaches the radius, or turns up more
  steeply than 4 in 1, so it never takes in an upright wall or a neck.
- A blank radius means 0 if the last reading's height survives. Otherwise the floor is a guess, and
  nothing at or below the height of its top, taken at the center line, survives.
- Where a guessed floor is dished, the curve of its top is a guess too, out to the last reading's
  radius at most. A round base has no such radius, so there the black tapers to the center line just
  above the floor's top.
- On a plate, a guessed line is 1 mm of ink and then 0.8 mm of clear paper, except where lines meet
  or cross. Where two run together, one dash or gap is adjusted so that they fall into step. A guess
  that's too short for a dash and a gap has a shorter dash, and a gap before the next solid line.
- Where many guessed lines meet, their dashes may run together.
- A solid line is never broken to show a guess, so it hides one that lies within its width.
- Handles, spouts, other kinds of decoration and grooves on the inside aren't drawn.
- If a tab has slept through another's change to the open vessel, its next edit is turned down with
  a notice, and it shows the newer work.
- Undo goes back 200 steps. A reload or a change in another tab clears it.

### Beginning a new plate

- A vessel that's ticked **Begins a new plate** goes first on a plate, and those after it are packed
  as usual. No plate is left empty, so ticking one that was first anyway moves nothing. Ticks change
  no vessel's number or drawing, and not the scale.
- Its **Plate number**, from 1 to 9999, is the number that its plate gets, and later plates count on
  from there. Blank means the next number. On the first vessel, it takes the place of **First
  plate's number**. It's hidden while the vessel isn't ticked, and is then kept but has no effect.
- Plate numbers may skip, but always go up, and may count on past 9999. A number that's no higher
  than the plate before is kept, and the plate takes the next number for as long as that's so. The
  form says so under the field, and the Plates screen names the vessel.
- The tick and its number belong to the vessel, and apply even while it's rejected. A new vessel, a
  duplicate, the samples and older work have neither.

### Decoration

- A band has a kind, two heights in either order, and a repeat's Width and Height, each from 1 to
  200 mm. Width goes round the pot, and Height straight down. A band whose heights are equal is
  ignored, and a new one begins like that, as a lattice of 10 by 10.
- **Lattice** is diamonds, with a corner where the band's top meets the center line. **Diagonals**
  are its lines that fall to the right, or those that fall to the left.
- **Rouletting** is rows of upright marks, each in its row's upper two thirds. The rows begin half a
  Width and a whole Width from the center line, by turns.
- **Wavy line** is one sine curve between the band's top and bottom, with a crest on the center
  line. It has no Height. One that was typed for another kind is kept, and has no effect.
- Marks are solid lines on the right half, and are lighter than a groove's. A point that's s round
  from the center line, where the outermost radius is r, is drawn r × sin(s ÷ r) from it. Marks stop
  75° round, and break off where r jumps.
- They're cut off at the band's edges, between a groove's edges, and at heights that don't survive,
  which include those of a guessed floor. The rest of the pattern doesn't shift.
- If a repeat's Width or Height would be under 1 mm at the scale that the plates really use, both
  are multiplied by the smallest whole number that brings each to 1 mm. The preview has the same
  marks as the plate, and the form gives the multiple beside each such band that isn't ignored. The
  small pictures in the list of vessels have none, since they'd be blots.
- A band that goes above the top reading or below the lowest rejects the vessel, as does one that
  overlaps an earlier one in the list. Bands may touch. A fault in the wall is reported first.
- A click finds a mark's band only where no contour is within reach.
- The catalog lists, from the top down, the bands of which some stretch survives, even if a groove
  takes all of that. It gives their typed sizes, and adds "(drawn coarser)" where that's so. A
  rejected vessel has none listed.

## The code

site/src/rules has plain functions, from vessel.stet (what's typed) through section.stet and
figure.stet to report.stet and plate.stet. lip.stet says where a lip meets the neck, and neck.stet
draws the inside there. remains.stet says which heights survive, and hole.stet which part of the
bottom doesn't. Every drawing gets its ink from artwork.stet, and its dashes from dashing.stet.
bands.stet checks and describes the bands of decoration. Their marks are a second figure, which
decoration.stet makes from pattern.stet's unrolled lines and strip.stet's wrapping.
(In elevation.stet and artwork.stet, a "band" is a level line across the pot.) route.stet is only
for the proofs, and says what it means to pass through points in order. site/src/workspace.stet has
the state, and site/src/views has the screens.

The page uses Stet's look, data_table, sortable, panes, zoomable, undo, uploads, icons, dialog,
toasts, tabs, menus, tooltips, shortcuts and combobox. It leaves data_table's grid, because that
draws only the rows in view and its paste can't add rows, so the readings are a data table with
plain fields. Readings are moved by a menu, since sortable doesn't suit a table. Plates aren't
zoomable, since a click on one opens the large drawing, which is.
