# Half Section

Half Section is a web page for a pottery specialist who has caliper readings and a report to write.
It turns each pot's readings into a conventional drawing, with the cut wall on the left and the
outside on the right. It sets the drawings out on numbered plates at one scale, and keeps a catalog
to match. It has no server, and keeps the work in the browser. It's written in Stet, whose pages are
experimental, and has been tried only in Chromium.

## From readings to a plate

You need Stet and Node 22.15 or later. Run this in the project's folder, and open the address that
it prints.

    stet run --watch

The page opens with twelve sample vessels, whose measurements are invented. To draw your own bowl:

1. Choose **New** and then **Replace**, which clears the samples.
2. Choose **New vessel**, and type `Bowl` for its **Form**.
3. Choose **Paste…**, put in these two lines, and choose **Use these readings**. Each line is a
   *reading*: a height, the radius there and the wall's thickness, all in millimeters.

       60 95 5
       0 50 4

4. Make the **Rim** Flat and the **Base** Flat. Type `8` for **Floor**, and press Enter. Under the
   drawing, the rim's diameter is 190 mm, the base's is 100 mm, the height is 60 mm and the capacity
   is about 830 ml.
5. Choose **Plates**. The bowl is on a plate whose caption is "Plate 1. No. 1. Scale 1:4." Here you
   can choose the scale and the paper, and then print at 100% or save each plate as SVG.
6. Choose **Catalog**, which you can filter and print, and then **Save all as CSV**. The bowl's line
   in that file is:

       1,1,Bowl,,,190,,100,60,830 ml,,,

A vessel's form also takes its grooves, its bands of decoration and how much of it survives. Click a
contour to go to its measurement, and drag a vessel in the list to renumber it. The **?** button
says where to take the readings. **Save a copy** writes everything to a file that **Open** reads
back.

## What's proved, and what's only tested

A rule that's proved holds for every input, and one that's only tested has been tried on examples.
The files that are named below are in site/src/rules. SPEC.md gives four rules.

**The outline passes through every measured point.** It's proved that one unbroken line on the left
goes through all the readings in the table's order, whatever the rim, base and grooves. So does the
outside on the right, except for a stretch whose middle the pot itself hides (drawing.stet). The
curve between the readings is only tested.

**Guessed stretches are never drawn solid.** It's proved that every solid stroke and black shape
lies within the heights of one surviving part (drawing.stet). Only those are given solid ink, and
every other line is dashed (artwork.stet). That the dashes and their gaps reach the paper is only
tested.

**A wall whose inside crosses its outside is rejected.** This is checked on every drawing, in whole
micrometers. So is that neither face runs into itself or goes past the axis, and that the inside
only meets the axis where it ends. It's proved that no wall is accepted without those checks
(section.stet), and that they miss no crossing or touch (geometry.stet). It's only tested that a
wall is rejected if its faces change places without meeting.

**Each vessel appears once, with a plate number that matches its catalog entry.** It's proved that
each has one entry, numbered in order, and that the catalog's lines have the same numbers. Two
vessels have the same plate number exactly if they were packed on the same sheet, and a plate adds
just the entries with its number, once each (report.stet, catalog.stet, plate.stet). It's only
tested that a drawing and its number reach the paper, and that the caption has the plate's number.

More is proved of the plates, the catalog and what survives, and is marked among the rules below.

What's proved of a drawing is only for a vessel that's accepted. That ordinary pots are accepted,
and that odd ones never stop the page, is only tested. So are the wall's thickness, the shapes of
lips and feet, and the amount that a pot holds. So are reading pasted text, putting the drawings on
paper, writing SVG and CSV, saving, and all that the screens do.

## The rules

Here, only the items marked **Proved** are proved. Those marked **Tested** say how far the tests go.

### Readings

- Lengths are to a tenth of a millimeter. A radius can be up to 1000, a height from -2000 to 2000,
  and a thickness from 0.1 to 200.
- **Proved.** A typed reading goes last, unless it's higher than all the others, when it goes first.
  **Sort by height** keeps every reading, and puts them from the highest down (vessel.stet).
- So an overhang is typed from the rim down, in the order that a finger would meet it. Sorting is
  for a forgotten reading. It keeps ties in their order, and is one step to undo.
- **Proved.** A reading is called out of order exactly when it's higher than the first or lower than
  the last, except that one with a blank wall may be lower if the base is Missing. That's a flange
  hanging below the break, which is the last reading. No accepted wall has a reading out of order
  (measurements.stet, section.stet).
- In pasted cells that tabs or semicolons divide, a point or a comma marks decimals. A height or a
  radius such as 1,200, which could be two lengths, is refused.
- A pasted line above the readings that has no digits must say Height, Radius, then perhaps Wall or
  Thickness, and then perhaps Angle. Capitals don't matter, and each may be followed by "(mm)". Any
  other such line refuses the paste, and is named.
- A rejected vessel's measurements are kept so that they can be mended. It keeps its catalog number
  too, and its place on the plate is marked "not drawn".

### Walls

- The wall is as thick as it was measured. At an angle, the thickness is the diagonal one. The floor
  takes the place of a thickness that's read within it.
- **Proved.** Where walls are blank, the next wall or the floor's top is lower by at most ten times
  the wall just before them (section.stet).
- A run of blank walls that keeps to that is accepted. A longer one's rejection points to its first
  reading.
- A wall that's so thick that it closes the pot is rejected. A solid foot is given as a thick floor.
- Handles, spouts and grooves on the inside aren't drawn.
- **Tested.** Each thickness between the lip and the floor, and the floor's own, is measured on the
  samples and on steep, thick and flanged generated pots. Between readings, a smooth wall never
  swells, and an ordinary one loses at most a tenth. Sound hooked rims are accepted.

### Lips, necks and feet

- A wall that's read within a Rounded or Beaded lip's width of the crown gives way to that width,
  until the lip meets the neck. That's at the first reading with a wall where the outline turns
  outward from the lip's curve by more than 35°, making a nook. From there down, each wall is drawn
  at its thickness.
- Walls on a hook before that nook give way too, and a vessel's last wall never does. The outline
  may turn sharply at the nook even if Angle isn't ticked there. A neck that's too thick to fit
  under the crown is cut off level with it.
- All the way up to **Raised by**, a foot-ring is at least **Ring width** across, measured level,
  less any groove in it. Its hollow never widens as it rises, and ends where the stem is too narrow
  for a ring.
- **Tested.** A neck that's read right under the lip is measured on 1,000 generated rims. Generated
  feet are measured at each height, and one that's sound when it's solid is accepted as a ring.

### Grooves

- A groove's Width is measured straight down, so on a slope it's drawn wider than that across. Its
  Depth is from a straight line between its edges. The order of the grooves makes no difference.
- A groove may be anywhere down to the tip of a flange, even one that hangs below the break. One
  that would cut away a reading is rejected.
- **Proved.** Each groove's hollow is put into the outline, and no other groove takes it away. No
  groove cuts away a reading (grooves.stet).
- However shallow it is, a groove has a line from the center line to each edge that's in sight, even
  an edge that's at a break, and adds no other.
- **Tested.** Widths, depths, order and lines are checked on generated rows of grooves.

### Lines on the outside

- On the right, a place is hidden only if the pot is wider both just above it and just below it. So
  a flange hides the wall behind it, even where it hangs below the break.
- **Proved.** A rim of any kind has a level line from the top reading on the left to that on the
  right. A base of any kind has one from the last reading to the center line on the right, unless
  that reading's radius is 0. Each is solid exactly if its height survives (drawing.stet).
- A Missing rim or base has no such line, and only the rim's line crosses the center line. The base
  line is part of the outline, and is as heavy. With a rim and a base, the outside half is closed.
- Each angle that's ticked and in sight has a line from the center line, but a break has none, even
  if it's ticked.
- An unticked bend of more than 35° has a line too, except on a Rounded lip or where that meets the
  neck, and on a bead whose nook is ticked. The hem of an overhang always has one.
- A line across the pot is solid if its height survives, and otherwise dashed. What survives never
  adds or removes one. No claim rules out an extra line.
- Beyond a break, both faces are carried on by dashes that are square to the broken edge.
- **Tested.** Generated pots are compared with a model of what's seen from the side. The outline has
  no gap where one stretch goes behind another, and nothing hidden is drawn.

### What survives

A height *survives* if a sherd covers it and it's above any guessed floor. The *hole* is the part of
the bottom that's a guess whatever its height. It's the part within **Floor lost within radius**, or
else a guessed floor that's dished. Outside the hole, what survives goes by height alone.

- A sherd whose two heights are the same covers nothing, and that's how a new one begins.
- Turning **Part of this profile is reconstructed** off and on gives the upper half as the one
  sherd, and only Undo brings the others back.
- **Proved.** Apart from the lines beyond a break and those in the hole, a stroke is only dashed if
  no height between its ends survives. A reading is a corner of the black exactly if its height
  survives and it isn't in the hole. A whole pot has no dashed stroke (drawing.stet). Every solid
  stroke is given solid ink (artwork.stet).
- No claim gives the shape of the black between the readings.

### Lost floors

- **Floor lost within radius** is there while a vessel with a base is partly reconstructed, and has
  no effect while it's hidden. On the left, the bottom is a guess from the center line out to that
  radius, whatever heights survive. Further out, on the right and on the center line itself, heights
  decide. A radius that's greater than the last reading's rejects the vessel.
- That bottom includes a solid stem. It ends where the inside reaches the radius, or turns up more
  steeply than 4 in 1, so it never takes in an upright wall or a neck.
- A blank radius means 0 if the last reading's height survives. Otherwise the floor is a guess, and
  nothing at or below the height of its top, taken at the center line, survives.
- Where a guessed floor is dished, the curve of its top is a guess too, out to the last reading's
  radius at most. A round base has no such radius, so there the black tapers to the center line just
  above the floor's top.
- **Proved.** If the radius is blank and no sherd reaches the last reading, every solid stroke and
  corner of the black is above the floor's top at the center line. If a radius is given, no solid
  stroke of the cut and no corner of the black is within it, at or below that height. Nor is one
  anywhere else in the hole (drawing.stet).
- **Proved.** There's only a hole if the floor is guessed or a radius is given. It's as wide as that
  radius, and never wider than the last reading (section.stet).
- **Tested.** The black between its corners stays out of the hole too, and ends in an upright edge.
  No claim says how high the hole goes.

### Dashes

- On a plate, a guessed line is 1 mm of ink and then 0.8 mm of clear paper, except where lines meet
  or cross. Where two run together, one dash or gap is adjusted so that they fall into step. A guess
  that's too short for a dash and a gap has a shorter dash, and a gap before the next solid line.
- **Proved.** Where level guesses are joined into one line, nothing is lost or added (artwork.stet).
  Along each line, a planned dash is at most 1 mm, and the next is at least 0.8 mm further on
  (dashing.stet).
- A solid line is never broken to show a guess, so it hides one that lies within its width.
- **Tested.** SVG prints just the planned dashes, other lines don't fill their gaps, and no guessed
  line is lost. This uses a model of a printer, on 480 generated pots at each of the ten scales.

### Decoration

- A band has a kind, two heights in either order, and a repeat's Width and Height, each from 1 to
  200 mm. Width goes round the pot, and Height straight down. A band whose heights are equal is
  ignored, and a new one begins like that, as a lattice of 10 by 10.
- **Lattice** is diamonds, with a corner where the band's top meets the center line. **Diagonals**
  are its lines that fall to the right, or those that fall to the left.
- **Rouletting** is rows of upright marks, each in its row's upper two thirds. The rows begin half a
  Width and a whole Width from the center line, by turns.
- **Wavy line** is one sine curve between the band's top and bottom, with a crest on the center
  line. It has no Height. One that was typed for another kind is kept, and has no effect. No other
  kind of decoration is drawn.
- Marks are solid lines, and are lighter than a groove's. A point that's s round from the center
  line, where the outermost radius is r, is drawn r × sin(s ÷ r) from it. Marks stop 75° round, and
  break off where r jumps. Where they're cut off, the rest of the pattern doesn't shift.
- **Proved.** Each straight piece of a mark is on the right, between the center line and one solid
  stretch of the outline. It's within the band that it's labeled with and in no groove, and all its
  heights survive (decoration.stet). Staying inside the outline and the band is checked for every
  point as it's drawn (strip.stet).
- **Proved.** A vessel is drawn exactly if its wall is sound and each band that isn't ignored is
  between the top reading and the lowest, and overlaps no other. Bands may touch. A band's fault
  points to the first that breaks this, counting the later of two that overlap (drawing.stet,
  bands.stet).
- A fault in the wall is reported before one in a band.
- **Proved.** With accepted bands and without them, a vessel has the very same lines, black, bounds
  and capacity (drawing.stet).
- **Proved.** Fine work is given the smallest whole multiple that makes a repeat's Width and Height
  at least 1 mm on the paper, at the plate's scale (bands.stet, decoration.stet, plate.stet).
- Both sizes are drawn at that multiple, and the form gives it beside each such band that isn't
  ignored. The preview has the same marks as the plate. The small pictures in the list of vessels
  have none, since they'd be blots.
- **Tested.** The marks are compared with worked cases, and with a model on 200 generated pots. That
  there are any marks at all, and that the check on each point never fails, is only tested. The
  samples' plates differ only by their marks.

### Clicking

- **Proved.** Each point of the cut wall is labeled with a measurement, and keeps that label when
  it's drawn. In the hole or on its edge, the label is the base (drawing.stet). Where a click finds
  a contour, the marks don't change what it finds (finding.stet).
- A click finds the measurement of the nearest contour. If none is within reach, a click on a mark
  finds its band. No claim says that a label is the right one.
- Where lines across the pot share a height, a click finds the innermost ticked angle.
- A click on the base line finds the last reading, or on the inner half of a Flat one, the base.

### Plates

- A drawing may be 174 by 233 mm on A4, and 179 by 215 on US Letter.
- **Proved.** The scale is the one that was asked for, or else the largest below that at which every
  drawing fits. The vessels that are listed as too large are just those that don't fit at the one
  asked for (report.stet). Each drawing, caption and bar is given that same scale (plate.stet).
- **Proved.** The drawings' places are in reading order, don't overlap, and are within the room on
  the plate (packing.stet).
- The page names each vessel that's too large.
- **Tested.** A drawing sits in its place. At every scale, a drawing and the bar measure what the
  caption says. The largest vessel fits at the smallest scale.

### Beginning a new plate

To start a phase on a fresh plate, turn on **Begins a new plate** in its first vessel's form.

- **Proved.** Every vessel before such a one is on a plate with a lower number, whether or not
  either is rejected. No plate is left empty (report.stet).
- Each phase is packed as it would be alone, so turning it on for a vessel that was first anyway
  moves nothing.
- The vessel's **Plate number** is a whole number from 1 to 9999, or blank for the next number. It's
  hidden while the vessel begins no plate, and is then kept but has no effect.
- **Proved.** The first plate has its first vessel's Plate number if that applies, and otherwise
  **First plate's number**. A later plate has its vessel's Plate number if that's higher than the
  plate before, and otherwise the next. The vessels that are picked out for a warning are just those
  that begin a plate and didn't get the number that was typed (report.stet).
- So plate numbers may skip, but always go up, and may count on past 9999. A number that can't be
  had is kept for when it can. The form says so under the field, and the Plates screen names the
  vessel.
- **Proved.** Whether or not it begins a plate, and with any number, a vessel has the very same
  lines, black, bounds, capacity and marks, or the same fault (drawing.stet, decoration.stet). Its
  own number comes from its place in the list, and the scale from the drawings and the settings
  alone (report.stet).
- The setting and its number belong to the vessel, so they're saved, undone and moved with it. A new
  vessel, a duplicate, the samples and older work have neither.

### The catalog

- **Proved.** A vessel only has a capacity if it has a rim and a base, every height between them
  survives, and none of its floor is guessed or lost. It always has one if it has both, no floor is
  lost, and every height that's drawn survives (drawing.stet).
- Capacity is to the brim, and no drawing with dashes has one.
- **Proved.** The diameters are twice the top and the last radius, and the height is from one to the
  other. A diameter is in [brackets] exactly if its reading doesn't survive. The height is exactly
  if the vessel has no capacity, unless that's only because of Floor lost within radius. A size is
  left out just for a missing part, a round base's diameter or a rejected vessel (summary.stet,
  catalog.stet).
- **Proved.** A line has the rim's typed percentage if the vessel has a rim whose height survives,
  and otherwise has none (catalog.stet).
- Only those percentages are in the CSV and the estimated vessel equivalents (EVEs). No rim survives
  on a reconstructed vessel that has no readings. What was typed is kept, and the form says that it
  isn't counted.
- **Proved.** A line lists just the bands that have a surviving height between their edges, from the
  top down, and none if it's rejected. That's so even if a groove takes all of that stretch. Each
  has its typed sizes, and "(drawn coarser)" exactly if one is under 1 mm at the scale that the
  plates use (catalog.stet, bands.stet, remains.stet).
- **Tested.** Capacity is worked out by hand for cylinders, cones and round pots, with domed bases,
  foot-rings and incurved rims, and is compared with a model that fills generated pots in slices.
  Both take the floor's top to be level over a dome, as it's drawn. The EVEs' total, the digits and
  their columns are only tested, as is that Search covers the decoration.

### Undo and other tabs

- Undo goes back 200 steps. A reload or a change in another tab clears it.
- If a tab has slept through another's change to the open vessel, its next edit is turned down with
  a notice, and it shows the newer work.

## Known limits

A reading is written here as (height, radius, wall). These four bugs are left for now.

- A pasted third column of numbers that's headed Angle is taken for the walls. The three lines
  `Height,Radius,Angle`, `96,60,30` and `0,40,25` should be refused, but give walls of 30 and 25.
- While the notice "This isn't valid" is showing, the plates print with a blank page at the end, so
  dismiss it first. To see this, type 4.25 for a sample's wall, click in another field, and print
  the plates to PDF. The two plates take three pages.
- A groove on a hooked flange is rejected if any reading is between its edges' heights, even one
  that's under the flange or on the wall behind it. On sample No. 7, a groove at -24 or -26 gives
  "A groove would cut away a reading", while one at -20 is drawn.
- A level rim of even thickness may be rejected with "The wall stands higher than the rim". That
  happens to (26, 147, 8), (18, 135, 8), (6, 125, 8), (0, 79, 8), with a Rounded rim and a Flat base
  with Floor 8. Taking 0.1 off the second wall gets it drawn.

These are meant to stay, but could mislead.

- Close readings round a carination can be rejected as running into themselves, until the walls
  beside it are left blank.
- A Domed base is level inside, so its floor thickens toward the edge and can swallow a wall that's
  read there. A pot that's domed inside holds more than the page says, and may hold much more.
- A flange can't be shown as restored while the wall that's level with it survives. It's drawn
  solid, and doesn't take away the capacity.
- The middle of a round base can't be marked as lost, since any "Floor lost within radius" above 0
  rejects it. A sherd that stops just short of the tip has a sliver of black in to the center line.
- Blank walls are limited by their drop alone. So a platter may have a long stretch that wasn't
  measured, and is drawn solid and perhaps too thin, and counts toward its capacity.
- Lids aren't drawn properly. One is rejected if it's typed from a radius of 0. If it's typed from
  its knob, that has a hole through it, and is taken for the rim.
- A click on the outer half of the floor's top may find a reading, and not the base.
- A pasted 1.200 is read as 1.2, and never as 1200.
- A typed 6.50 is turned down, though 6.5 is accepted, and pasted hundredths are rounded.
- A catalog that's printed after a search has just the vessels that were found, and their EVEs, and
  doesn't say that others are left out.
- In the CSV, words that a spreadsheet would take for a formula get an apostrophe in front. So a
  context of + is written as '+, and no longer matches the site records.

These came from wider runs than the tests make.

- Where many guessed lines meet, their dashes may run together. Of 100,000 wholly guessed drawings,
  six miss the ink test's limits, all where lines meet. Five are at 1:20, where dashes run together
  round a flange or a row of grooves, or a flange's tip falls in a gap. The sixth has a hairline
  crack in a dash. artwork.tests keeps all six, with looser limits.
- Where the readings make a bend that's tighter than the wall is thick, the wall may be drawn much
  thinner between them. Of 2,416 steep, thick sherds, 28 fell below half of their thinnest reading.
  Beside a very sharp ticked angle it's thinner too, since the thickness there is the diagonal one.
- A rim can be rejected for its neck if its hook all but touches that, or if the sherd is barely
  longer than it's thick. Each was seen once in 48,000 generated rims. It can also be rejected if
  its readings zigzag within the lip's width, with walls that couldn't all be true.
- A dish that's nearly a solid disc, with its floor almost level with the rim, can be rejected. That
  was seen in five of 20,000 generated shallow dishes. For example, (16, 90, 10), (10, 82, 5),
  (0, 67, 5), with a Rounded rim and a Flat base with Floor 15, gives "The base doesn't fit".
- Narrow, deep grooves that touch on a tight curve, such as a lip, are rejected if their hollows run
  into one another.
- A sherd's edge is placed to a micrometer, so it can make a wall be rejected whose lines were only
  that far apart. That has only been seen in generated pots that are under a millimeter tall.
- At a Missing rim or base, a groove through the broken edge, or a break that curls outward, can
  leave the right half's outline open at that edge.
- A mark is made of straight pieces, which keep within about 0.05 mm of the pot's true curve. So a
  crest that only grazes the 75° limit may be left out.
- The finest lattice or wave, all over a pot that's 4 m tall and has 101 readings, takes up to a
  second to redraw.

## The code

    stet test           # runs the tests, which need Chromium too
    stet prove          # proves the claims
    stet release        # writes the site to site/dist

site/src/rules has plain functions and their claims, site/src/workspace.stet has the state, and
site/src/views has the screens. A vessel goes through the rules in this order, and drawing.stet
joins the first four steps.

1. vessel.stet holds what's typed, and measurements.stet checks it.
2. wall.stet proposes the wall's two faces. lip.stet says where a lip meets the neck, and neck.stet
   draws the inside there.
3. section.stet cuts the grooves, and accepts the faces if flaws.stet finds nothing wrong with them.
   remains.stet says which heights survive, and hole.stet which part of the bottom doesn't.
4. figure.stet draws the strokes of left_half.stet, right_half.stet and breaks.stet.
5. decoration.stet makes the marks as a second figure, from pattern.stet's unrolled lines and
   strip.stet's wrapping. bands.stet checks and describes the bands.
6. report.stet numbers and places the drawings, for plate.stet and catalog.stet. Every drawing gets
   its ink from artwork.stet, and its dashes from dashing.stet.

conventions.stet and route.stet are only for the proofs, and say what the claims' words mean. The
tests get their vessels from builders.tests, pots.tests and generators.tests. They measure with
calipers.tests and printing.tests, and work the page with site/src/visits.tests.

The page uses Stet's look, data_table, sortable, panes, zoomable, undo, uploads, icons, dialog,
toasts, tabs, menus, tooltips, shortcuts and combobox. It leaves data_table's grid, because that
draws only the rows in view and its paste can't add rows, so the readings are a data table with
plain fields. Readings are moved by a menu, since sortable doesn't suit a table. Plates aren't
zoomable, since a click on one opens the large drawing, which is.
