// Simple questions about a character and the ones around it.

import unicode
import ./glyphs { arms_of, pointing }
import ./plane { Direction, Page, Spot, beside_page, one_scan_off, sideways, two_scans_off }

pub fn is_word(char: Char) -> Bool {
  char == '_' or unicode.is_letter(char) or unicode.is_digit(char)
}

// True of anything visible that lines aren't made of.
pub fn is_text(char: Char) -> Bool {
  char is not ' ' | '-' | '|' | '+' and arms_of(char).is_empty()
}

// True of all that README.md calls a corner's mark. Most of them are commoner in labels.
pub fn is_corner_mark(char: Char) -> Bool { char is '+' | '.' | ',' | '\'' | '`' | '/' | '\\' }

// Unlike a dot, a quote or a slash, these need no particular shape around them to be a corner.
pub fn is_plus_or_junction(char: Char) -> Bool { char == '+' or arms_of(char).turns() }
pub fn is_wall(char: Char) -> Bool { char == '|' or arms_of(char).has_vertical() }
pub fn is_wall_or_plus(char: Char) -> Bool { char == '+' or is_wall(char) }

// True of a hyphen, and of a drawn line in any style that runs straight from side to side.
pub fn is_horizontal(char: Char) -> Bool { char == '-' or arms_of(char) == arms_of('─') }

// An equals sign isn't a line until its box has been found, but may then become one.
pub fn is_horizontal_or_equals(char: Char) -> Bool { char == '=' or is_horizontal(char) }

// Lines of `_` and `~` are never drawn, but they close a box all the same.
pub fn looks_horizontal(char: Char) -> Bool { is_horizontal_or_equals(char) or char is '_' | '~' }

// Up to three hyphens are a dash in prose.
pub const longest_dash = 3

// Whether the spot is in a horizontal line that's longer than a dash, so that a vertical one could
// end against it.
pub fn is_in_long_horizontal(chars: Page, spot: Spot) -> Bool {
  if chars.at(spot) != '-' and not arms_of(chars.at(spot)).has_horizontal() { return false }
  var length = 1
  for side in sideways {
    for distance in 0..longest_dash {
      if not has_stroke_or_plus(chars, spot.step(side, distance), side) { break }
      length += 1
    }
  }

  length > longest_dash
}

// A wall may be one column off, so these are the places to look for it, the likeliest first.
pub fn around(spot: Spot) -> [Spot; 3] { [spot, spot.step(:left), spot.step(:right)] }

// Whether a vertical line passes through the spot or just beside it. A corner doesn't count.
pub fn has_wall_near(chars: Page, spot: Spot) -> Bool {
  proved require spot.is_within(two_scans_off)
  claim never panics
  claim if result {
    spot.is_within(beside_page) and 0 <= spot.row < chars.rows.size
  }

  find_near(chars, spot, char => char == '|' or (arms_of(char).up and arms_of(char).down))
    is not none
}

// Returns where a wall passes through the spot or just beside it, or ends there in a corner.
pub fn wall_or_plus_near(chars: Page, spot: Spot) -> Spot? {
  claim if result is some(near) { chars.contains(near) and near.row == spot.row }

  find_near(chars, spot, is_wall_or_plus)
}

fn find_near(chars: Page, spot: Spot, matches: fn(Char) -> Bool) -> Spot? {
  for near in around(spot) {
    if matches(chars.at(near)) { return near }
  }

  none
}

// Returns what a run of matching characters leads to, if one leaves the mark on that side.
pub fn end_of_run(chars: Page, mark: Spot, side: Direction, matches: fn(Char) -> Bool) -> Char? {
  proved require mark.is_within(one_scan_off)
  claim never panics

  length = chars.count_while(mark.step(side), side, matches)
  if length > 0 { chars.at(mark.step(side, length + 1)) } else { none }
}

// Whether the next character that way is a hyphen, a bar or a drawn line that comes toward the
// spot.
pub fn has_stroke(chars: Page, spot: Spot, direction: Direction) -> Bool {
  next = chars.at(spot.step(direction))
  match next {
    '-' => direction.axis == :horizontal and not is_minus_sign(chars, spot.step(direction))
    '|' => direction.axis == :vertical
    else => arms_of(next).has(direction.opposite())
  }
}

// Whether a vertical line comes toward the spot, and isn't just an operator in a label.
pub fn has_plain_wall(chars: Page, spot: Spot, direction: Direction) -> Bool {
  has_stroke(chars, spot, direction) and not is_operator(chars, spot.step(direction))
}

// Whether the hyphen at the spot is a single one that comes before a number.
pub fn is_minus_sign(chars: Page, spot: Spot) -> Bool {
  chars.at(spot.step(:right)).is_digit()
    and chars.at(spot.step(:left)) != '-'
    and not leads_to_title(chars, spot)
}

// Whether a corner comes just before the hyphen, and its line resumes up to the next, as in
// "+-1-+".
fn leads_to_title(chars: Page, hyphen: Spot) -> Bool {
  proved require hyphen.is_within(one_scan_off)
  claim never panics

  if not is_plus_or_junction(chars.at(hyphen.step(:left))) { return false }
  length = chars.count_while(hyphen, :right, char => char != '+' and not is_wall(char))
  is_plus_or_junction(chars.at(hyphen.step(:right, length)))
    and is_horizontal(chars.at(hyphen.step(:right, length - 1)))
}

pub fn has_stroke_or_plus(chars: Page, spot: Spot, direction: Direction) -> Bool {
  has_stroke(chars, spot, direction) or chars.at(spot.step(direction)) == '+'
}

pub fn has_arrow_tip(chars: Page, spot: Spot, side: Direction) -> Bool {
  next = spot.step(side)
  pointing(chars.at(next)) == side.opposite() and has_stroke(chars, next, side)
}

// Whether the stroke on that side carries on, unlike the hyphen in a word.
pub fn has_long_stroke(chars: Page, spot: Spot, side: Direction) -> Bool {
  has_stroke(chars, spot, side) and has_stroke_or_plus(chars, spot.step(side), side)
}

// Whether a horizontal line comes up to the spot from both sides.
pub fn is_in_border(chars: Page, spot: Spot) -> Bool {
  sideways.all(side => has_long_stroke(chars, spot, side))
}

// Whether a horizontal line stops one column short of the spot, which makes it a missed corner.
pub fn is_past_floor(chars: Page, spot: Spot) -> Bool {
  sideways.any(
    side => chars.at(spot.step(side)) == ' ' and has_stroke(chars, spot.step(side), side)
  )
}

fn has_text_near(chars: Page, spot: Spot, side: Direction) -> Bool {
  is_text(nearest(chars, spot, side))
}

// Whether nothing touches the spot from either side, and no label is one space away.
pub fn is_clear(chars: Page, spot: Spot) -> Bool {
  sideways.all(side => chars.at(spot.step(side)) == ' ' and not has_text_near(chars, spot, side))
}

// The marks that start a comment don't count as text on the left.
pub fn is_amid_text(chars: Page, spot: Spot) -> Bool {
  sideways.all(side => has_text_near(chars, spot, side))
    and not is_comment_mark(nearest(chars, spot, :left))
}

// Whether it's a bar that's written as in "a|b", "a || b" or "-a|--all".
pub fn is_operator(chars: Page, spot: Spot) -> Bool {
  claim never panics

  if chars.at(spot) != '|' or sideways.any(side => has_arrow_tip(chars, spot, side)) {
    return false
  }

  first = if chars.at(spot.step(:left)) == '|' { spot.step(:left) } else { spot }
  last = if chars.at(spot.step(:right)) == '|' { spot.step(:right) } else { spot }
  if chars.at(last.step(:right)) == '-' {
    option = last.step(:right, if chars.at(last.step(:right, 2)) == '-' { 3 } else { 2 })
    return is_word(chars.at(first.step(:left))) and is_word(chars.at(option))
  }

  before = nearest(chars, first, :left)
  is_text(before) and not is_comment_mark(before) and has_text_near(chars, last, :right)
}

fn is_comment_mark(char: Char) -> Bool { char is '/' | '#' | '*' | ';' | '%' | '!' }

// Counts the columns of a row's indentation, and of the marks that start a comment or a quotation.
pub fn margin_width(line: [Char]) -> Int {
  claim 0 <= result <= line.size

  indent = line.find_where(char => char != ' ') else line.size
  start = if line[indent..].first_items(3) == ['-', '-', ' '] { indent + 3 } else { indent }
  marks = line[start..].find_where(char => char is not ' ' | '>' and not is_comment_mark(char))
  start + (marks else line.size - start)
}

// Whether the spot has space before it and doesn't follow a word, as at the start of a tree's
// branch.
pub fn is_indented(chars: Page, spot: Spot) -> Bool {
  chars.at(spot.step(:left)) == ' ' and not is_word(nearest(chars, spot, :left))
}

pub fn has_wall_later_in_row(chars: Page, spot: Spot) -> Bool {
  line = chars.rows.get(spot.row) else return false
  for column in spot.column + 1..line.size {
    later = Spot { row: spot.row, column }
    if is_wall(chars.at(later)) and not is_operator(chars, later) { return true }
  }

  false
}

// Looks past a single space, since that's what separates the parts of one label.
fn nearest(chars: Page, spot: Spot, side: Direction) -> Char {
  next = chars.at(spot.step(side))
  if next == ' ' { chars.at(spot.step(side, 2)) } else { next }
}
