import ./pots { angle, reading }

test "cells may be divided by spaces, commas, tabs or semicolons" {
  text = each(
    "90 50.5 4\n-10  30 angle",
    "Height,Radius,Wall\n90, 50.46, 4\n\n-10,30,,Angle\n",
    "90\t50,5\t4\t\r\n-10\t30\t\tangle\r\n",
    "-10;30;;angle\n90;50,5;4",
  )
  expect parse(text) == :readings([reading(90, 50.5, 4), angle(-10, 30, none)])
}

test "a line that can't be read is named, and not skipped or guessed at" {
  line = each("80", "80 -5 4", "80 50 0", "80 50 4 4", "80\t\t4", "80\t50\t\t4", "80,5 50 4", "rim")
  expect parse("90 50 4\n{line}\n0 30 5") == :unreadable(2)
}

test "a height of 1,200 isn't taken for 1.2" {
  expect parse("1,200\t300\t30\n0\t200\t30") is not :readings(_)
}
