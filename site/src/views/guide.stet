import icons { Icon }
import widgets/dialog { Dialog }

table Topic | title: Str       | advice: Str {
  readings  | "Readings"       | "Each is a point on the outside: its height, and its radius from the center line. The line between readings is a smooth curve that never swings wider than they do, so take one at the girth and one at the neck."
  order     | "Their order"    | "A typed reading goes last, unless it's higher than all the others, when it goes first. If you forgot one, type it and choose Sort by height, which puts the highest first and keeps ties in their order. Sorting would unhook an overhang, so there use Move up instead."
  rim       | "The rim"        | "The top reading is the crown of the lip, where it touches a rim chart, and its wall is the width of the lip. On a flat or beveled rim, take it at the outer edge."
  neck      | "Under the rim"  | "A wall that's read within a Rounded or Beaded lip's width of the crown gives way to that width, until the lip meets the neck. That's at the first reading with a wall where the outline turns outward from the lip's curve by more than 35°, making a nook. From there down, each wall is drawn at its thickness. A Rounded lip has no line across it unless you tick Angle there."
  sherds    | "Rim sherds"     | "Heights can start from any level. Put the rim at 0, give the depths below it as negative heights, and leave the base as Missing. The last reading is the break, and a flange may hang lower than that if its wall is blank."
  wall      | "The wall"       | "Measure it square to the surface. Where it's blank, the inside runs straight past, which is how to draw a cordon, a flange or a foot. Walls can only be blank for a drop of ten times the wall just before them, measured from that reading to the next one with a wall, or to the top of the floor if that comes first. List an overhang's readings in the order that a finger would meet them."
  grooves   | "Grooves"        | "Give the height of a groove's top edge. Its Width is measured straight down from there to its bottom edge, and not across the groove, so on a flat shoulder it's much less than the groove looks. Its Depth is from a straight line between the two edges."
  base      | "The base"       | "The lowest reading is the outer edge of what the pot stands on. For a round base, give it a radius of 0 and choose Flat, and for a pointed one tick Angle too. Its wall is then the floor. A foot-ring's Ring width is measured level, and it's drawn at least that wide all the way up. A Domed base is level inside."
  guesses   | "Reconstruction" | "Type guessed readings like any others, and then give the heights that survive. Everything outside them is dashed, and the vessel gets no capacity. A rim only counts in the EVEs if its height survives."
  floor     | "A lost floor"   | "If only the floor's edge survives, give the radius that it's lost within. The floor is dashed out to there, and the vessel gets no capacity. If that's blank and no sherd reaches the last reading, the whole floor is a guess, as is all that's level with it. For a worn foot under a sound floor, give 0."
  bands     | "Decoration"     | "Add a band, choose its kind and give the two heights that it lies between. Bands may touch, but not overlap. Width is one repeat measured round the pot, and Height is one measured straight down: a diamond of a lattice, or from one mark and one row of rouletting to the next. A diagonal goes one Width round as it falls one Height. A wavy line swings from the band's top to its bottom, with crests a Width apart. Marks are drawn on the right, and never in a groove or where the pot is reconstructed."
  fine_work | "Fine work"      | "A repeat that would print under 1 mm is drawn two or more times coarser, so that it isn't a blot. The form and the catalog say so, and both keep the sizes that you typed."
  phases    | "A new plate"    | "To start a phase on a fresh plate, tick Begins a new plate on its first vessel. Leave Plate number blank for the next number, or give one to skip past other figures, and later plates count on from there. On the first vessel, it takes the place of First plate's number. The numbers only go up, so if yours is no higher than the plate before, the plate takes the next one and the page says so. The tick and its number move with the vessel, and go if it's deleted."
  saving    | "Your work"      | "It's kept in this browser, and is sent nowhere. Words are kept as you type, and a number once you press Enter or leave its field. Save a copy to back it up, or to move it to another computer."
}

pub view GuideButton() {
  var is_open = false

  <button
    class="ghost icon"
    aria-label="How to measure"
    data-tip="How to measure"
    on.click={@is_open = true}
  >
    <Icon name={icons.circle_question_mark}/>
  </button>
  if @is_open {
    <Dialog aria-label="Guide" on.close={@is_open = false}>
      <header>
        <h2>"How to measure"</h2>
        <button on.click={@is_open = false}>"Close"</button>
      </header>
      <dl>
        for topic in Topic.all { <dt>{topic.title}</dt> <dd>{topic.advice}</dd> }
      </dl>
    </Dialog>
  }
}
