// Tells the marks at which lines meet from the same marks in labels.

import ./changes { is_inside_word }
import ./glyphs { arms_of }
import ./marks {
  has_arrow_tip, has_long_stroke, has_plain_wall, has_stroke, is_clear, is_horizontal,
  is_in_long_horizontal, is_indented, is_text, is_word,
}
import ./plane { Direction, Page, Spot, sideways, upright }

pub fn is_joint(chars: Page, spot: Spot) -> Bool {
  claim never panics
  claim if result {
    chars.at(spot) is '+' | '.' | ',' | '\'' | '`' | '/' | '\\'
      and not is_inside_word(chars, spot.row, spot.column)
  }

  match chars.at(spot) {
    '+' => is_plus_a_joint(chars, spot)
    '.' | ',' | '\'' | '/' => is_bend(chars, spot)
    '`' | '\\' => is_bend(chars, spot) or is_elbow(chars, spot)
    else => false
  }
}

fn is_plus_a_joint(chars: Page, spot: Spot) -> Bool {
  if not sideways.any(side => has_stroke(chars, spot, side) or has_arrow_tip(chars, spot, side)) {
    // It's a sum or a bullet, unless it stands alone in the middle of a vertical line.
    return upright.all(direction => has_stroke(chars, spot, direction)) and is_clear(chars, spot)
  }

  if not sideways.any(side => touches_label(chars, spot, side)) { return true }
  if sideways.all(side => arms_of(chars.at(spot.step(side))).turns()) { return true }

  // It's something like "C++-style" or "x+-y", unless it's plainly a corner.
  ends_word = chars.at(spot.step(:left)) == '+' and is_word(chars.at(spot.step(:left, 2)))
  if ends_word and not upright.any(direction => has_plain_wall(chars, spot, direction)) {
    return false
  }

  upright.any(direction => has_stroke(chars, spot, direction))
    and sideways.any(side => has_long_stroke(chars, spot, side))
}

fn touches_label(chars: Page, spot: Spot, side: Direction) -> Bool {
  chars.at(spot.step(side)) is not ' ' | '|' | '│'
    and not has_stroke(chars, spot, side)
    and not has_arrow_tip(chars, spot, side)
}

// Whether the mark has the shape of a corner with those two arms.
pub table could_bend(mark: Char, vertical: Direction, side: Direction) -> Bool {
  '.' or ','  | :down | _      => true
  '\''        | :up   | _      => true
  '`' or '\\' | :up   | :right => true
  '\\'        | :down | :left  => true
  '/'         | :down | :right => true
  '/'         | :up   | :left  => true
  _           | _     | _      => false
}

// These marks are common in labels, so they need a clear line on both of their sides.
fn is_bend(chars: Page, spot: Spot) -> Bool {
  upright.any(
    vertical => has_stroke(chars, spot, vertical) and sideways.any(side => {
      could_bend(chars.at(spot), vertical, side) and has_clear_floor(chars, spot, side)
    })
  )
}

// Whether the mark ends a floor that comes from that side, and would be a corner if it had a wall.
pub fn is_bend_without_wall(chars: Page, spot: Spot, vertical: Direction, side: Direction) -> Bool {
  could_bend(chars.at(spot), vertical, side)
    and not has_stroke(chars, spot, vertical)
    and chars.at(spot.step(side.opposite())) == ' '
    and has_clear_floor(chars, spot, side)
}

fn has_clear_floor(chars: Page, spot: Spot, side: Direction) -> Bool {
  first = spot.step(side)
  has_stroke(chars, spot, side)
    and (is_in_long_horizontal(chars, first)
      or chars.count_while(first, side, char => char == '+' or is_horizontal(char)) >= 3)
}

// Whether this starts a tree's last branch, as in "`-- name" and "\- name".
fn is_elbow(chars: Page, spot: Spot) -> Bool {
  first = spot.step(:right)
  if not has_stroke(chars, spot, :right) or not is_indented(chars, spot) { return false }
  if opens_code_span(chars, spot) { return false }
  if is_word(chars.at(first.step(:right))) and opens_quotation(chars, spot) { return false }

  above = spot.step(:up)
  if has_stroke(chars, spot, :up) or (chars.at(above) == '+' and is_plus_a_joint(chars, above)) {
    return true
  }

  length = chars.count_while(first, :right, char => char == '-')
  gap = first.step(:right, length)
  is_text(chars.at(above)) and chars.at(gap) == ' ' and is_text(chars.at(gap.step(:right)))
}

// True of the first backtick in `--flag`. The next one can't close it if it starts a word.
pub fn opens_code_span(chars: Page, spot: Spot) -> Bool {
  if chars.at(spot) != '`' { return false }
  last = spot.step(:right, chars.count_while(spot.step(:right), :right, char => char != '`'))
  chars.at(last) is not ' ' | '(' | '[' and chars.at(last.step(:right)) == '`'
}

// True of a backtick that's closed on its row, as in `-v` and `-q'.
pub fn opens_quotation(chars: Page, spot: Spot) -> Bool {
  if chars.at(spot) != '`' { return false }
  length = chars.count_while(spot.step(:right), :right, char => char is not '`' | '\'')
  end = spot.step(:right, length + 1)

  // A later backtick may start a branch of the tree alongside.
  starts_branch = chars.at(end.step(:left)) == ' ' and chars.at(end.step(:right)) == '-'
  chars.at(end) == '\'' or (chars.at(end) == '`' and not starts_branch)
}
