// Leaves the rules that divide a source file as they were typed, so that they don't swamp a diff.

import ./changes { is_drawn_from }
import ./glyphs { drawn_head, pointing }
import ./heads { head_at }
import ./misses { are_near_misses }
import ./passes { Drawing, draw, keep_settled }
import ./plane { Page, Plane, Spot }

// The near misses are those of the page with its banners drawn too.
pub fn draw_except_banners(typed: Page) -> Drawing {
  claim never panics
  claim is_drawn_from(typed, result.chars) and are_near_misses(result.chars, result.misses)

  drawing = draw(typed)
  restored = restore_banners(typed, drawing.chars)
  if restored == drawing.chars { return drawing }

  // Among stray marks, a banner may be read another way once the rows around it are drawn. Then
  // it's drawn with its paragraph, since redrawing mustn't change anything.
  again = restore_banners(restored, draw(restored).chars)
  chars = keep_settled(drawing.chars, restored, again)
  Drawing { chars, misses: drawing.misses, is_finished: false }
}

fn restore_banners(typed: Page, drawn: Page) -> Page {
  proved require is_drawn_from(typed, drawn)

  rows = List.filled_by(drawn.rows.size, row => if is_banner(drawn, row) {
    typed.rows[row]
  } else {
    drawn.rows[row]
  })

  Plane { rows, margin: ' ' }
}

fn is_banner(drawn: Page, row: Int) -> Bool {
  proved require 0 <= row < drawn.rows.size

  for column, char in drawn.rows[row] {
    if '─' < char <= '╿' or is_drawn_head(drawn, Spot { row, column }) { return false }
  }

  true
}

// An arrow such as → is often a label's, so it counts only at the end of a line.
fn is_drawn_head(drawn: Page, spot: Spot) -> Bool {
  char = drawn.at(spot)
  direction = pointing(char) else return false
  char == drawn_head(direction) or (char > '~' and head_at(drawn, spot) is not none)
}
