// Helpers for tests that show a diagram before and after.

import redraw { Kind, NearMiss, Position, Redrawn, to_drawn, to_typed }

// Each row of the picture is a typed row, then a ¦, then the same row as it should be drawn.
// Near misses are written as `listed` gives them.
pub fn expect_redrawn(picture: Str, near_misses: Str = "", kind: Kind = :plain) {
  (typed, drawn) = sides(picture)
  redrawn = to_drawn(typed, kind: kind)
  expect redrawn.text == drawn
  expect listed(redrawn.near_misses) == near_misses
  expect to_drawn(redrawn.text, kind: kind) == redrawn
}

// Expects too that typing the drawn rows back gives the typed ones.
pub fn expect_round_trip(picture: Str, kind: Kind = :plain) {
  expect_redrawn(picture, kind: kind)
  (typed, drawn) = sides(picture)
  expect to_typed(drawn, kind: kind) == typed
}

// This picture has the drawn rows on the left.
pub fn expect_typed(picture: Str, kind: Kind) {
  (drawn, typed) = sides(picture)
  expect to_typed(drawn, kind: kind) == typed
}

// Each @ in the text is an arrow that's drawn and typed back, and each % is one that's left alone.
pub fn expect_arrows(text: Str, kind: Kind) {
  (typed, drawn) = ("a --> b", "a ──► b")
  mixed = text.replace("%", typed).replace("@", drawn)
  expect to_drawn(mixed.replace(drawn, typed), kind: kind).text == mixed
  expect to_typed(mixed.replace(typed, drawn), kind: kind)
    == text.replace("%", drawn).replace("@", typed)
}

pub fn expect_unchanged(text: Str, kind: Kind = :plain) {
  expect to_drawn(text, kind: kind) == Redrawn { text, near_misses: [] }
}

// Expects that drawing, and no near miss. The text is compared too, so that a failure shows it.
pub fn expect_drawn_as(text: Str, drawn: Str) {
  expect (text, to_drawn(text)) == (text, Redrawn { text: drawn, near_misses: [] })
}

// Gives "2:8 by 1:7, 2:8 by 3:7", with each line's end before its corner.
pub fn listed(near_misses: [NearMiss]) -> Text {
  near_misses.map(miss => "{miss.line_end} by {miss.corner}").join(", ")
}

// Each is a row and a column.
pub fn near_miss(line_end: (Int, Int), corner: (Int, Int)) -> NearMiss {
  NearMiss {
    line_end: Position { row: line_end.0, column: line_end.1 },
    corner: Position { row: corner.0, column: corner.1 },
  }
}

fn sides(picture: Str) -> (Text, Text) {
  var left = List<Str>(), right = List<Str>()
  for row in picture.lines() {
    (before, after) = row.cut_text("¦")
    left.push(before.trim_end())
    right.push((after else panic("every row has a ¦")).trim_prefix(" "))
  }

  (left.join("\n"), right.join("\n"))
}
