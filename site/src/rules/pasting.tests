import ./builders { angle, reading }

test "cells may be divided by spaces, commas, tabs or semicolons" {
  text = each(
    "90 50.5 4\n-10  30 angle",
    "Height,Radius,Wall\n90, 50.46, 4\n\n-10,30,,Angle\n",
    "90\t50,5\t4\t\r\n-10\t30\t\tangle\r\n",
    "-10;30;;angle\n90;50,5;4",
  )
  expect parse(text) == :readings([reading(90, 50.5, 4), angle(-10, 30, none)])
}

test "a line that can't be read is named, and not skipped or guessed at" {
  line = each(
    "80",
    "- 50 4",
    "80 . 4",
    "80 5.0.1 4",
    "80 -5 4",
    "80 50 0",
    "80 50 4 4",
    "80\t\t4",
    "80\t50\t\t4",
    "80,5 50 4",
    "rim",
  )
  expect parse("90 50 4\n{line}\n0 30 5") == :unreadable(2)
}

test "a height of 1,200 isn't taken for 1.2" {
  expect parse("1,200\t300\t30\n0\t200\t30") == :unclear(1)
}

// The first reading's height and radius, if these cells can be read.
fn pasted_as(height: Str, radius: Str, divider: Str) -> (Mm, Mm)? {
  :readings([first]) = parse("{height}{divider}{radius}{divider}5") else return none
  (first.height, first.radius)
}

test "however a spreadsheet writes a length, it's never read as another" {
  divider = each("\t", ";")
  for whole in -2000..=2000 {
    (size, grouped) = (Mm.units(10 * whole), whole.with_commas())
    for cell in ["{whole}", "{whole}.0", "{whole},0", "{whole},00", "{whole}.000"] {
      expect pasted_as(cell, "50", divider) == (size, 50)
    }

    // These may be refused, but only where the same text could be two lengths.
    for cell in [grouped, "{grouped}.0", "{whole},000"] {
      may_refuse = whole.abs() is 1 | 2 | 1000..=2000
      expect match pasted_as(cell, "50", divider) {
        some((height, _)) => height == size
        none => may_refuse
      }

      if pasted_as("50", cell, divider) is some((_, radius)) { expect radius == size }
    }
  }
}

test "a radius that a spreadsheet worked out from a girth is rounded" {
  expect parse("90\t50.92958179\t4") == :readings([reading(90, 50.9, 4)])
}

test "a length is rounded to the nearest tenth, however many decimals it has" {
  (mark, sign) = (each(".", ","), each("", "-"))
  for (tail, filler, tenths) in [("4", "9", 504), ("5", "0", 505), ("0", "1", 504)] {
    for count in 0..30 {
      cell = "50{mark}4{tail}{filler.repeat(count)}"
      height = Mm.units(if sign == "" { tenths } else { -tenths })
      expect pasted_as(sign + cell, cell, "\t") == (height, Mm.units(tenths))
      expect pasted_as(cell + "x", "50", "\t") is none
    }
  }
}

test "a column that's headed Diameter isn't taken for radii" {
  expect parse("Height,Diameter,Wall\n44,196,6\n0,168,7") == :wrong_headings(1)
}

test "any other line above the readings that has no digits is named" {
  line = each(
    "Radius,Height,Wall",
    "Depth,Radius,Wall",
    "Height (cm),Radius (cm),Wall (cm)",
    ",Height,Radius",
    "Height,,Radius",
    "Height,Radius,,Wall",
    "Height,Radius,Wall,Angle,Notes",
    "Height,Radius,(mm)",
    "Dish",
    ";;",
  )
  expect parse("\n{line}\nHeight,Radius,Wall\n44,98,6") == :wrong_headings(2)
  expect parse("Height,Radius,Wall\n\n{line}\n44,98,6") == :wrong_headings(3)
}

test "headings may each have their unit, and may be followed by empty cells" {
  text = each(
    "HEIGHT (mm),radius (mm),Thickness (mm),Angle\n44,98,6",
    "Height (mm) Radius (mm) Wall (mm)\n44 98 6",
    " Height  (mm)  Radius (mm) \n44 98 6",
    "Height\tRadius\tWall\t\t\r\n44\t98\t6\t\t\r\n",
  )
  expect parse(text) == :readings([reading(44, 98, 6)])
}

const right_headings: List<Text> = [
  "Height Radius", "Height Radius Wall", "Height Radius Thickness", "Height Radius Angle",
  "Height Radius Wall Angle", "Height Radius Thickness Angle",
]

// Every row of one to four of these words.
fn rows_of(words: [Str]) -> List<List<Text>> {
  var rows = List<List<Text>>(), longest: List<List<Text>> = [[]]
  for _ in 0..4 {
    longest = longest.flat_map(row => words.map(word => row + [word]))
    rows.extend(longest)
  }

  rows
}

test "headings are only accepted if they name the columns as they'll be read, in millimeters" {
  divider = each(",", ", ", "\t", ";", " ", "   ")
  (unit, is_mm) =
    each(("", true), (" (mm)", true), ("(MM)", true), (" (cm)", false), (" in", false))
  lines = "44{divider}98\n0{divider}84"
  for row in rows_of(["Height", "Radius", "Wall", "Thickness", "Angle", "Diameter", "Depth"]) {
    is_right = is_mm and right_headings.has(row.join(" "))
    for place in 0..row.size {
      var cells = copy row
      cells[place] = cells[place].upper_ascii() + unit
      pasted = parse("{cells.join(divider)}\n{lines}")
      expect if is_right { pasted == parse(lines) } else { pasted == :wrong_headings(1) }
    }
  }
}
