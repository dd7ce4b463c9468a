// Says what the two calls may change. Only claims use these.

import ./glyphs { Arms, arms_of }
import ./plane { Page, Spot, has_same_shape }

pub spec fn char_at(page: Page, row: Int, column: Int) -> Char {
  if 0 <= row < page.rows.size and 0 <= column < page.rows[row].size {
    page.rows[row][column]
  } else {
    ' '
  }
}

pub spec fn is_ascii(char: Char) -> Bool { char <= '~' }
pub spec fn is_alphanumeric(char: Char) -> Bool { char is 'a'..='z' | 'A'..='Z' | '0'..='9' }

pub spec fn is_light_line(char: Char) -> Bool {
  char is '─' | '│' | '┌' | '┐' | '└' | '┘' | '├' | '┤' | '┬' | '┴' | '┼' | '╴' | '╵' | '╶' | '╷'
}

pub spec fn is_double_line(char: Char) -> Bool {
  char is '═' | '╒' | '╤' | '╕' | '╞' | '╪' | '╡' | '╘' | '╧' | '╛'
}

pub spec fn could_be_line(char: Char) -> Bool {
  char is '-' | '|' | '+' | '.' | ',' | '\'' | '`' | '/' | '\\' or is_light_line(char)
}

// Whether `to_drawn` may put the one character in place of the other.
pub spec fn may_draw(was: Char, now: Char) -> Bool {
  now == was or match was {
    'v' | 'V' => now == '▼'
    '^' => now == '▲'
    '<' => now == '◄'
    '>' => now == '►'
    '=' => is_double_line(now)
    '-' | '|' => is_light_line(now) or (is_double_line(now) and now != '═')
    else => if is_double_line(was) {
      is_double_line(now)
    } else {
      could_be_line(was) and (is_light_line(now) or is_double_line(now))
    }
  }
}

// Whether `to_typed` may put the one character in place of the other.
pub spec fn may_type(was: Char, now: Char) -> Bool {
  now == was or match was {
    '▲' | '↑' => now == '^'
    '▼' | '↓' => now == 'v'
    '◄' | '◀' | '←' => now == '<'
    '►' | '▶' | '→' => now == '>'
    '├' => now is '+' | '|'
    '└' => now is '+' | '`'
    '═' => now == '='
    else => if arms_of(was) == Arms { left: true, right: true } {
      now == '-'
    } else if arms_of(was) == Arms { up: true, down: true } {
      now == '|'
    } else {
      now == '+' and not arms_of(was).is_empty()
    }
  }
}

// Whether the texts match character for character, apart from the swaps that are allowed.
pub spec fn differs_only_by(
  before: [Char],
  after: [Char],
  may_swap: fn(Char, Char) -> Bool,
) -> Bool {
  after.size == before.size and every at in 0..before.size { may_swap(before[at], after[at]) }
}

// Whether the place has a letter or a digit on both sides, like the hyphen in "well-known".
pub spec fn is_inside_word(page: Page, row: Int, column: Int) -> Bool {
  is_alphanumeric(char_at(page, row, column - 1))
    and is_alphanumeric(char_at(page, row, column + 1))
}

// Whether it has a blank or a line's mark on both sides, and isn't hyphenated to a word.
pub spec fn stands_apart(page: Page, row: Int, column: Int) -> Bool {
  is_blank_or_line(page, row, column - 1) and is_blank_or_line(page, row, column + 1)
}

spec fn is_blank_or_line(page: Page, row: Int, column: Int) -> Bool {
  char = char_at(page, row, column)
  if char is '-' | '+' { return not is_inside_word(page, row, column) }
  char == ' ' or could_be_line(char) or '─' <= char <= '╿'
}

// Whether a drawn line comes down to the place.
pub spec fn is_under_line(page: Page, row: Int, column: Int) -> Bool {
  arms_of(char_at(page, row - 1, column)).down
}

// Whether the equals sign at the place has, on each side, a line's mark or another that's drawn
// too. So its whole run is drawn, and goes from one such mark to the next.
pub spec fn is_in_rule(typed: Page, drawn: Page, row: Int, column: Int) -> Bool {
  carries_rule_on(typed, drawn, row, column - 1) and carries_rule_on(typed, drawn, row, column + 1)
}

spec fn carries_rule_on(typed: Page, drawn: Page, row: Int, column: Int) -> Bool {
  char = char_at(typed, row, column)
  if char == '=' { return char_at(drawn, row, column) != '=' }
  could_be_line(char) or '─' <= char <= '╿'
}

// Whether nothing has changed but whole rules of equals signs, which are now ═.
pub spec fn has_drawn_rules(typed: Page, drawn: Page) -> Bool {
  has_same_shape(typed, drawn) and every spot: Spot {
    (was, now) = (char_at(typed, spot.row, spot.column), char_at(drawn, spot.row, spot.column))
    now == was or (was == '=' and now == '═' and is_in_rule(typed, drawn, spot.row, spot.column))
  }
}

// What may have happened at one place.
pub spec fn is_fair_at(typed: Page, drawn: Page, row: Int, column: Int) -> Bool {
  (was, now) = (char_at(typed, row, column), char_at(drawn, row, column))
  now == was
    or (may_draw(was, now) and match was {
      'v' | 'V' => stands_apart(typed, row, column) and is_under_line(drawn, row, column)
      '-' | '+' => not is_inside_word(typed, row, column)
      '=' => is_in_rule(typed, drawn, row, column)
      else => true
    })
}

// What one tracing may put at a spot. Whether a new arrowhead has its shaft depends on the spot
// above. Equals signs are drawn before that. No drawn line becomes ═, since it may have been a
// hyphen or a bar.
pub spec fn is_fair_step(page: Page, spot: Spot, now: Char) -> Bool {
  was = char_at(page, spot.row, spot.column)
  is_shaft = arms_of(was).down and char_at(page, spot.row + 1, spot.column) == '▼'
  now == was
    or (may_draw(was, now) and match was {
      'v' | 'V' => stands_apart(page, spot.row, spot.column)
      '-' | '+' => not is_inside_word(page, spot.row, spot.column)
      '=' => false
      else => (not is_shaft or arms_of(now).down) and (is_ascii(was) or now != '═')
    })
}

// Besides that, a pass leaves each arrowhead its shaft, which is why it's safe to repeat.
pub spec fn is_one_pass(before: Page, after: Page) -> Bool {
  is_drawn_from(before, after) and every spot: Spot {
    char_at(before, spot.row, spot.column) == '=' or is_fair_step(before, spot, after.at(spot))
  }
}

pub proof fn rules_are_part_of_pass(before: Page, ruled: Page, after: Page) {
  require has_drawn_rules(before, ruled), is_one_pass(ruled, after)
  claim is_one_pass(before, after)
}

pub proof fn one_more_pass(typed: Page, before: Page, after: Page) {
  require is_drawn_from(typed, before), is_one_pass(before, after)
  claim is_drawn_from(typed, after)
}

// Every row keeps its width, and nothing has happened at any place but what may.
pub spec fn is_drawn_from(typed: Page, drawn: Page) -> Bool {
  has_same_shape(typed, drawn)
    and every spot: Spot { is_fair_at(typed, drawn, spot.row, spot.column) }
}
