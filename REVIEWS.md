# Reviews

## 2027-01-08, at a8f735e

I read all the code, and used the built page in Chromium with its mouse and keys. I tried some 35
awkward pots, odd numbers and pastes, clicks on a zoomed drawing, ticks and plate numbers, dragging,
undo, two tabs, full storage, damaged files, and New followed by Undo or Open. I printed plates and
the catalog to PDF, and saved SVG and CSV. 400 vessels, or 1,000 readings, took at most a few
seconds. Tests that I didn't keep tried sherds, lost floors, bands and grooves on about 7,000
generated pots. I saw no lost work and no panic, and no plate number that differed from the catalog.

Readings below are (height, radius, wall), with "-" for a blank wall.

### Bugs, worst first

1. **A groove on a flat shoulder can be lost, without a warning.**
   - Input: (100, 25, 6), (80, 22, 6, angle), (70, 80, 6, angle), (0, 50, 6), with a Flat base. Add
     grooves at 77, 76 and 75, in that order, each with Width 0.5 and Depth 1.5. On this shoulder
     they're about 3 mm across and 3 mm apart.
   - Right: three grooves. None overlaps another or a reading, and the same three are drawn
     properly if they're added as 75, 76 and 77.
   - Seen: the vessel is accepted with two grooves, on both halves. The wall at 76 is uncut, and the
     first groove has a crack in its bottom that nobody measured. It goes on the plate like that.
2. **At some heights, a sherd's edge draws a solid line across the pot.**
   - Input: in the samples, open No. 8, the carinated bowl, and change "Sherd 1 from" to 27.5.
   - Right: no line there, as with 27.4 or 27.6. The wall is smooth, and a line across the outside
     tells a reader that there's an angle or a groove.
   - Seen: a solid line from the center line to the outline at 27.5, just like the carination's, in
     the preview and on the plate. No. 1 does the same with 116.4. It's rare: with a sherd's edge at
     each tenth of a millimeter, six of the twelve samples each had one height that adds a line.
3. **A pasted column that's headed Angle can be taken for the wall.**
   - Input: paste "Height,Radius,Angle", "96,60,30" and "0,40,25".
   - Right: the paste is refused, as it is when those numbers are in a fourth column. Headings are
     checked so that no column is taken for something that it isn't.
   - Seen: it's accepted, and the pot is drawn with walls that are 30 and 25 thick.
4. **After a number is turned down, the plates print with a blank page at the end.**
   - Input: in the samples, type 4.25 for a wall and click in another field. Leave the notice "This
     isn't valid" where it is, go to Plates, and print to PDF.
   - Right: two pages, for the two plates.
   - Seen: three. The last is blank, and was US Letter after two of A4. The notice doesn't go by
     itself, and the extra page only goes once it's dismissed.

### For the owner to decide

These look deliberate, or README.md allows them, but each could put something wrong in a report.

1. **Should a Domed base be domed inside too?** The floor's top is always level, so the floor gets
   thicker toward its edge and the capacity is low. (40, 90, 5), (20, 85, 5), (0, 60, 5) with floor 5
   holds 680 ml on a Flat base. Domed and raised by 20, it holds 340 ml, though such a dome takes up
   only about 110. The wall that was measured as 5 at height 20 is lost in the black.
2. **How should you say that a flange is restored?** What survives goes by height, so a lost flange
   can't be dashed while the wall behind it is solid. (80, 90, 6), (70, 92, 6, angle), (70, 108, -),
   (66, 113, -), (62, 108, -), (62, 90, 6, angle), (0, 50, 7), with a Flat base and a sherd from 0
   to 80, has a black flange and holds 1.2 L. SPEC.md says that guesses are never solid.
3. **How should you say that the middle of a round base is lost?** (80, 70, 5), (40, 65, 5),
   (10, 35, 5), (0, 0, 5), with a Flat base and a sherd from 5 to 80, has a sliver of black that runs
   in to the center line. Giving 25 for "Floor lost within radius" rejects the vessel.
4. **Should the limit on blank walls count distance across, as well as down?** The platter
   (30, 150, 6), (18, 145, 6, angle), (10, 100, -), (6, 60, -), (0, 60, -), on a Foot-ring with floor
   5, has 85 mm of wall that wasn't measured. That's drawn solid, about 2 mm thick, and it holds 1.1 L.
5. **Should a pasted 1.200 be refused, as 1,200 is?** Between tabs it's read as 1.2, and in some
   countries' spreadsheets it means 1200.
6. **Should a printed catalog say that it's filtered?** After a search for "samian" it prints as
   "Catalog. 3 vessels, 1.37 rim EVEs", with nothing to show that nine are left out.

I also saw a wall drawn thin beside a sharp angle, and the sherds replaced when reconstruction is
turned off and on. You've said that both are right as they stand.
