// Helpers for tests that show a diagram before and after.

import redraw { to_drawn }

// Each row of the picture is a typed row, then a ¦, then the same row as it should be drawn.
pub fn expect_redrawn(picture: Str) {
  var typed = List<Str>(), drawn = List<Str>()
  for row in picture.lines() {
    (before, after) = row.cut_text("¦")
    typed.push(before.trim_end())
    drawn.push((after else panic("every row has a ¦")).trim_prefix(" "))
  }

  expect to_drawn(typed.join("\n")) == drawn.join("\n")
}

pub fn expect_unchanged(text: Str) { expect to_drawn(text) == text }
