// Leaves the rules that divide a source file as they were typed, so that they don't swamp a diff.

import ./changes { is_drawn_from }
import ./glyphs { drawn_head, is_typed, pointing }
import ./heads { head_at }
import ./misses { are_near_misses }
import ./passes { Drawing, draw, keep_settled }
import ./plane { Page, Plane, Spot }

// The near misses are those of the page with its banners drawn too.
pub fn draw_except_banners(typed: Page) -> Drawing {
  claim never panics
  claim is_drawn_from(typed, result.chars) and are_near_misses(result.chars, result.misses)

  drawing = draw(typed)
  restored = restore_banners(typed, drawing.chars)
  if restored == drawing.chars { return drawing }

  // Among stray marks, a banner may be read another way once the rows around it are drawn. Then
  // it's drawn with its paragraph, since redrawing mustn't change anything.
  again = restore_banners(restored, draw(restored).chars)
  chars = keep_settled(drawing.chars, restored, again)
  prove lacks_only_rules(typed, drawing.chars, chars)
  proof rules_may_stay_typed(typed, drawing.chars, chars)

  // No text is known to fail this check. It stands in for a proof that only a hyphen is drawn as a
  // ─ with a loose end.
  has_every_line = drawing.misses.all(miss => {
    chars.at(miss.line_end) == '-' or chars.at(miss.line_end) == drawing.chars.at(miss.line_end)
  })

  if not has_every_line { return Drawing.of(chars) }
  Drawing { chars, misses: drawing.misses, is_finished: false }
}

fn restore_banners(typed: Page, drawn: Page) -> Page {
  proved require is_drawn_from(typed, drawn)
  claim lacks_only_rules(typed, drawn, result)

  rows = List.filled_by(drawn.rows.size, row => if is_banner(drawn, row) {
    typed.rows[row]
  } else {
    drawn.rows[row]
  })

  Plane { rows, margin: ' ' }
}

fn is_banner(drawn: Page, row: Int) -> Bool {
  proved require 0 <= row < drawn.rows.size
  claim if result { has_only_rules(drawn.rows[row]) }

  for column, char in drawn.rows[row] {
    if '─' < char <= '╿' or is_drawn_head(drawn, Spot { row, column }) { return false }
  }

  true
}

// An arrow such as → is often a label's, so it counts only at the end of a line.
fn is_drawn_head(drawn: Page, spot: Spot) -> Bool {
  char = drawn.at(spot)
  direction = pointing(char) else return false
  char == drawn_head(direction) or (not is_typed(char) and head_at(drawn, spot) is not none)
}

spec fn has_only_rules(row: [Char]) -> Bool {
  every char in row { char is not '━'..='╿' | '▼' }
}

// Whether each row of the page is as drawn, or else as typed where no line but ─ was drawn.
spec fn lacks_only_rules(typed: Page, drawn: Page, page: Page) -> Bool {
  page.rows.size == typed.rows.size
    and page.rows.size == drawn.rows.size
    and every row in 0..page.rows.size {
      page.rows[row] == drawn.rows[row]
        or (page.rows[row] == typed.rows[row] and has_only_rules(drawn.rows[row]))
    }
}

// No arrowhead that was a letter loses the line above it.
proof fn rules_may_stay_typed(typed: Page, drawn: Page, page: Page) {
  require is_drawn_from(typed, drawn), lacks_only_rules(typed, drawn, page)
  claim is_drawn_from(typed, page)
}
