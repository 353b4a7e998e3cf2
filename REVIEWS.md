# Reviews

The owner has answered both reviews' questions. The first review's bugs 1 and 2 are fixed, as are the
second's 1 to 3. README.md lists the other four among its known limits.

## 2027-01-08, at a8f735e

I read all the code, and used the built page in Chromium with its mouse and keys. I tried some 35
awkward pots, odd numbers and pastes, clicks on a zoomed drawing, ticks and plate numbers, dragging,
undo, two tabs, full storage, damaged files, and New followed by Undo or Open. I printed plates and
the catalog to PDF, and saved SVG and CSV. 400 vessels, or 1,000 readings, took at most a few
seconds. Tests that I didn't keep tried sherds, lost floors, bands and grooves on about 7,000
generated pots. I saw no lost work and no panic, and no plate number that differed from the catalog.

Readings below are (height, radius, wall), with "-" for a blank wall.

### Bugs, worst first

1. **A groove on a flat shoulder can be lost, without a warning.**
   - Input: (100, 25, 6), (80, 22, 6, angle), (70, 80, 6, angle), (0, 50, 6), with a Flat base. Add
     grooves at 77, 76 and 75, in that order, each with Width 0.5 and Depth 1.5. On this shoulder
     they're about 3 mm across and 3 mm apart.
   - Right: three grooves. None overlaps another or a reading, and the same three are drawn
     properly if they're added as 75, 76 and 77.
   - Seen: the vessel is accepted with two grooves, on both halves. The wall at 76 is uncut, and the
     first groove has a crack in its bottom that nobody measured. It goes on the plate like that.
2. **At some heights, a sherd's edge draws a solid line across the pot.**
   - Input: in the samples, open No. 8, the carinated bowl, and change "Sherd 1 from" to 27.5.
   - Right: no line there, as with 27.4 or 27.6. The wall is smooth, and a line across the outside
     tells a reader that there's an angle or a groove.
   - Seen: a solid line from the center line to the outline at 27.5, just like the carination's, in
     the preview and on the plate. No. 1 does the same with 116.4. It's rare: with a sherd's edge at
     each tenth of a millimeter, six of the twelve samples each had one height that adds a line.
3. **A pasted column that's headed Angle can be taken for the wall.**
   - Input: paste "Height,Radius,Angle", "96,60,30" and "0,40,25".
   - Right: the paste is refused, as it is when those numbers are in a fourth column. Headings are
     checked so that no column is taken for something that it isn't.
   - Seen: it's accepted, and the pot is drawn with walls that are 30 and 25 thick.
4. **After a number is turned down, the plates print with a blank page at the end.**
   - Input: in the samples, type 4.25 for a wall and click in another field. Leave the notice "This
     isn't valid" where it is, go to Plates, and print to PDF.
   - Right: two pages, for the two plates.
   - Seen: three. The last is blank, and was US Letter after two of A4. The notice doesn't go by
     itself, and the extra page only goes once it's dismissed.

### For the owner to decide

These look deliberate, or README.md allows them, but each could put something wrong in a report.

1. **Should a Domed base be domed inside too?** The floor's top is always level, so the floor gets
   thicker toward its edge and the capacity is low. (40, 90, 5), (20, 85, 5), (0, 60, 5) with floor 5
   holds 680 ml on a Flat base. Domed and raised by 20, it holds 340 ml, though such a dome takes up
   only about 110. The wall that was measured as 5 at height 20 is lost in the black.
2. **How should you say that a flange is restored?** What survives goes by height, so a lost flange
   can't be dashed while the wall behind it is solid. (80, 90, 6), (70, 92, 6, angle), (70, 108, -),
   (66, 113, -), (62, 108, -), (62, 90, 6, angle), (0, 50, 7), with a Flat base and a sherd from 0
   to 80, has a black flange and holds 1.2 L. SPEC.md says that guesses are never solid.
3. **How should you say that the middle of a round base is lost?** (80, 70, 5), (40, 65, 5),
   (10, 35, 5), (0, 0, 5), with a Flat base and a sherd from 5 to 80, has a sliver of black that runs
   in to the center line. Giving 25 for "Floor lost within radius" rejects the vessel.
4. **Should the limit on blank walls count distance across, as well as down?** The platter
   (30, 150, 6), (18, 145, 6, angle), (10, 100, -), (6, 60, -), (0, 60, -), on a Foot-ring with floor
   5, has 85 mm of wall that wasn't measured. That's drawn solid, about 2 mm thick, and it holds 1.1 L.
5. **Should a pasted 1.200 be refused, as 1,200 is?** Between tabs it's read as 1.2, and in some
   countries' spreadsheets it means 1200.
6. **Should a printed catalog say that it's filtered?** After a search for "samian" it prints as
   "Catalog. 3 vessels, 1.37 rim EVEs", with nothing to show that nine are left out.

I also saw a wall drawn thin beside a sharp angle, and the sherds replaced when reconstruction is
turned off and on. You've said that both are right as they stand.

## 2027-01-08, a second look, at 3720746

I read the rules and the screens, and used the built page in Chromium, looking where the review
above didn't. I didn't try its four bugs again, and the code hasn't changed since.

- Drawings: thick rims, pedestals, lids, spikes and platters, every rim and base on every sample,
  400 generated pots, and 334 grooves of five sizes. I measured their ink on the plates, and
  clicked each sample's readings and floor.
- Editing: a number left half typed before a click, a drag or another tab's save, Ctrl+Z in fields
  and dialogs, double clicks, a German browser, and a file without the newer fields opened twice.
- Output: odd text in the caption, the SVG and the CSV, searching and sorting the catalog, and PDFs
  in dark mode, on US Letter, from a phone's width and of a catalog of 400.

I saw no lost work and no panic. All the bugs are in the drawings. Readings are (height, radius,
wall), with "-" for a blank wall.

### Bugs, worst first

1. **A wall that's measured just under a thick rim is ignored, and the neck is drawn as a thread.**
   - Input: in the samples, open No. 12, the storage jar. Change Height 2 to 319 and Radius 2 to 98,
     and leave its wall at 12. That's the angle where the bead meets the shoulder.
   - Right: a neck about 12 thick. The reading is under the bead, so it isn't the lip's width. With
     Height 2 at 318, the neck is drawn 9.5 thick.
   - Seen: it's accepted with a neck 0.5 thick, so the bead all but floats free, in the preview and
     on the plate. Changing Wall 2 to 3 or to 20 changes nothing. At (320, 96) the jar is rejected
     as "The inside crosses the outside", and told to check a thickness that has no effect.
   - So is the rim sherd (0, 100, 20), (-17, 90, 10), (-60, 110, 10), Rounded or Beaded. Beaded and
     with -18, it's drawn with its full 10. This isn't the pinch between readings that you've
     accepted, since the thickness is lost at the reading itself.
2. **A shallow groove has no lines across the pot, or only one.**
   - Input: in the samples, open No. 2, the flagon, and add a groove at 155 with Width 3 and Depth
     0.3. Or open No. 11, the cooking pot, remove its band, and make its groove 125, 8 and 0.5.
   - Right: a line at each edge, as the flagon's groove has if it's at 80. On a plate, those lines
     are all that shows so shallow a groove.
   - Seen: the flagon has no line, so its groove can't be seen, and nothing warns of that. The
     cooking pot has one, at 117, which reads as an angle. Of 60 grooves of 8 by 0.5 on the samples,
     52 had no line and 3 had one. All 76 of 2 by 0.5 had both.
3. **A flaring foot is drawn far thinner than it was measured, or is rejected.**
   - Input: (80, 70, 5), (45, 60, 5), (22, 25, 6), (12, 24, -), (4, 32, -), (0, 40, -), on a
     Foot-ring with Floor 6, Raised by 14 and Ring width 6.
   - Right: a foot that keeps about its width of 6 as it rises, as it has at its top and bottom.
   - Seen: it's accepted, and the foot narrows to 0.8 thick, or 2.6 across at height 4. Giving 6 for
     the three blank walls leaves it as thin. With (4, 30, -), (0, 42, -) for the last two readings,
     it's rejected as "The outline runs into itself", and told to check their order, which is right.
4. **A groove on a hooked flange is rejected for a reading that it doesn't touch.**
   - Input: in the samples, open No. 7, the mortarium, and add a groove at -24, or at -26.
   - Right: a groove on the flange's outer face, as at -20. README.md says that one may be anywhere
     down to the flange's tip.
   - Seen: "A groove would cut away a reading". The only readings at those heights are under the
     flange and on the wall behind it, over 10 mm from the groove, which is 1 deep.
5. **A level rim of even thickness is rejected.**
   - Input: the dish (26, 147, 8), (18, 135, 8), (6, 125, 8), (0, 79, 8), with a Rounded rim and a
     Flat base with Floor 8.
   - Right: it's drawn. The second reading is 8 below the crown and 8 thick, so the wall's top is
     level with the rim, and no higher.
   - Seen: "The wall stands higher than the rim". With 7.9 for the second wall it's drawn.

### For the owner to decide

1. **Is a groove's Width measured straight down, or across the groove?** It's taken straight down,
   and neither the form, the guide nor README.md says so. On the shoulder of (100, 25, 6),
   (80, 22, 6, angle), (70, 80, 6, angle), (0, 50, 6), a groove at 76 with Width 2 is drawn 12 across.
2. **Should a click anywhere on the floor's top find the base?** Only its inner half does. On ten of
   the eleven samples that have a floor, the outer half finds a reading, and not the Floor field.
3. **How should a lid be drawn?** Typed as it sits, (40, 0, 6), (30, 40, 6), (0, 90, 6), it's
   rejected as "The wall is thicker than the vessel is wide". Typed from a knob of radius 12, it has
   a hole through the knob, a broken lower edge and a rim diameter of 24. The guide has no lids.
4. **Should the CSV keep a context of "+" as it was typed?** It's written as "'+", and a note of
   "- sooted" as "'- sooted". That stops a spreadsheet from taking them for formulas, but they no
   longer match your site records.
5. **Should a typed 6.50 be accepted?** It's turned down with only "This isn't valid", though it's a
   whole number of tenths, and hundredths are rounded when they're pasted.
