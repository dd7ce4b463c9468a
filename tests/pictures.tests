// Helpers for tests that show a diagram before and after.

import redraw { Redrawn, to_drawn }

// Each row of the picture is a typed row, then a ¦, then the same row as it should be drawn.
// Near misses are listed as in "2:8 by 1:7, 2:8 by 3:7", with the line's end before its corner.
pub fn expect_redrawn(picture: Str, near_misses: Str = "") {
  var typed = List<Str>(), drawn = List<Str>()
  for row in picture.lines() {
    (before, after) = row.cut_text("¦")
    typed.push(before.trim_end())
    drawn.push((after else panic("every row has a ¦")).trim_prefix(" "))
  }

  redrawn = to_drawn(typed.join("\n"))
  expect redrawn.text == drawn.join("\n")
  expect redrawn.near_misses.map(miss => "{miss.line_end} by {miss.corner}").join(", ")
    == near_misses
  expect to_drawn(redrawn.text) == redrawn
}

pub fn expect_unchanged(text: Str) { expect to_drawn(text) == Redrawn { text, near_misses: [] } }
