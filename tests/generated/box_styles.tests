// Builds boxes in every style, whose drawing is known, without the package's help.

import redraw { to_drawn }
import ../helpers/expectations { listed, near_miss }

// The marks at the top left, top right, bottom left and bottom right.
const corner_styles: List<Text> = ["++++", "..''", ",.`'", "/\\\\/"]

fn corners(style: Str) -> List<Text> { style.char_list().map(char => "{char}") }

test "a wall that's one column off is pointed out at both its corners, and joined to neither" {
  marks = corners(each(corner_styles))
  (width, height, slip) = (each(4..8), each(1..4), each(-1, 1))
  is_left = each(true, false)
  floor = "-".repeat(width)
  (left, right) = if is_left { (slip, 0) } else { (0, slip) }
  wall = "{" ".repeat(1 + left)}|{" ".repeat(width - left + right)}|\n"
  redrawn =
    to_drawn(" {marks[0]}{floor}{marks[1]}\n{wall.repeat(height)} {marks[2]}{floor}{marks[3]}")

  line = "─".repeat(width)
  rows = redrawn.text.lines()
  expect (rows[0].trim(), rows[height + 1].trim())
    == if is_left {
      ("{marks[0]}{line}┐", "{marks[2]}{line}┘")
    } else {
      ("┌{line}{marks[1]}", "└{line}{marks[3]}")
    }

  column = if is_left { 2 } else { width + 3 }
  expect redrawn.near_misses == [(2, 1), (height + 1, height + 2)].map(
    ((end, corner)) => near_miss((end, column + slip), (corner, column))
  )
}

test "a floor that stops one column short is pointed out, in every style" {
  marks = corners(each(corner_styles))
  redrawn = to_drawn("{marks[0]}---- {marks[1]}\n|     |\n{marks[2]} ----{marks[3]}")
  expect listed(redrawn.near_misses) == "1:5 by 1:7, 3:3 by 3:1"
}

test "a rounded box may have both its walls outside its corners" {
  marks = corners(each(corner_styles[1..]))
  text = " {marks[0]}----{marks[1]}\n|      |\n|      |\n {marks[2]}----{marks[3]}"
  expect to_drawn(text).near_misses.is_empty()
}

test "a dot after a tree's branch is a name, and no corner" {
  expect to_drawn("app\n|-- .\n|   |\n|   `-- a\n`-- b").near_misses.is_empty()
}

test "a box is drawn whole, wherever its floors have a plus sign between hyphens" {
  (marks, width, caption) = (corners(each(corner_styles)), each(3..6), each("", "Caption\n"))
  plus = each(1..width - 1)
  floor = "{"-".repeat(plus)}+{"-".repeat(width - plus - 1)}"
  (line, blank) = ("─".repeat(width), " ".repeat(width))
  expect to_drawn(
    "{caption}{marks[0]}{floor}{marks[1]}\n|{blank}|\n{marks[2]}{floor}{marks[3]}"
  ).text == "{caption}┌{line}┐\n│{blank}│\n└{line}┘"
}

test "a box is drawn whole, whatever its title is and however close the line comes to it" {
  title = each("Title", "my-app", "1", "2027-01-09", "8 bits", "0x1f", "1.5", "é")
  (before, after, gap) = (each(1..=3), each(1..=3), each("", " "))
  top = "{"-".repeat(before)}{gap}{title}{gap}{"-".repeat(after)}"
  drawn_top = "{"─".repeat(before)}{gap}{title}{gap}{"─".repeat(after)}"
  width = top.char_count()
  (floor, blank) = ("-".repeat(width), " ".repeat(width))
  redrawn = to_drawn("+{top}+\n|{blank}|\n+{floor}+")
  expect redrawn.text == "┌{drawn_top}┐\n│{blank}│\n└{"─".repeat(width)}┘"
  expect redrawn.near_misses.is_empty()
}

test "a wall that misses a titled floor's corner is pointed out, in every style" {
  style = each(corner_styles + ["+.+'"])
  marks = corners(style)

  // A dot, a quote or a slash is a corner only at the end of three hyphens.
  shortest = if style == "++++" { 1 } else { 3 }
  (before, after, gap) = (each(shortest..=4), each(shortest..=4), each("", " "))
  floor = "{"-".repeat(before)}{gap}{each("app", "8 bits")}{gap}{"-".repeat(after)}"
  (slip, is_left) = (each(-1, 1), each(true, false))
  (left, right) = if is_left { (slip, 0) } else { (0, slip) }
  wall = "{" ".repeat(1 + left)}|{" ".repeat(floor.size - left + right)}|"
  redrawn = to_drawn(" {marks[0]}{floor}{marks[1]}\n{wall}\n {marks[2]}{floor}{marks[3]}")

  column = if is_left { 2 } else { floor.size + 3 }
  expect redrawn.text.count(floor.replace("-", "─")) == 2
  expect redrawn.near_misses == [1, 3].map(row => near_miss((2, column + slip), (row, column)))
}
