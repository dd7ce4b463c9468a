// Finds markup that looks like a diagram, and would stop working if it were redrawn.

import ./glyphs { arms_of }
import ./joints { is_joint }
import ./marks { is_in_long_horizontal, is_operator, is_text, is_wall, is_word, margin_width }
import ./plane { Page, Spot, one_scan_off, sideways }

pub fn find_markup(chars: Page) -> List<Spot> {
  markdown_tables(chars) + underlines(chars) + html_comment_ends(chars)
}

pub fn markdown_tables(chars: Page) -> List<Spot> {
  claim every spot in result { chars.contains(spot) }

  var spots = List<Spot>(), is_in_table = false
  for row, line in chars.rows {
    is_header = line.has('|') and not is_in_table and starts_table(chars, row)
    if is_header { spots.append(bars_above(chars, row)) }
    is_in_table = is_header or (is_in_table and line.has('|'))
    if is_in_table {
      for column in 0..line.size { spots.push(Spot { row, column }) }
    }
  }

  spots
}

// A sentence's bars may line up with a header's, which mustn't make a wall of them.
fn bars_above(chars: Page, header: Int) -> List<Spot> {
  proved require 0 <= header < chars.rows.size
  claim never panics
  claim every spot in result { chars.contains(spot) }

  var spots = List<Spot>()
  for column in 0..chars.rows[header].size {
    bar = Spot { row: header, column }
    for distance in 1..chars.count_while(bar, :up, char => char == '|') {
      spots.push(bar.step(:up, distance))
    }
  }

  spots
}

fn starts_table(chars: Page, row: Int) -> Bool {
  proved require 0 <= row < chars.rows.size
  claim never panics

  if not is_delimiter_row(content(chars, row + 1)) or is_under_line(chars, row) { return false }
  header = content(chars, row)

  // With one column or no text below, a blank header is likelier to be the open top of a picture.
  header.any(is_word)
    or (header.count(char => char == '|') >= 3 and content(chars, row + 2).any(is_text))
}

// Returns what the row has after its margin, since markup may be in a comment or a quotation.
fn content(chars: Page, row: Int) -> [Char] {
  line = chars.rows.get(row) else return []
  line[margin_width(line)..]
}

// Whether a line comes down to one of the row's walls, as in a box or a sequence diagram.
fn is_under_line(chars: Page, row: Int) -> Bool {
  proved require 0 <= row < chars.rows.size
  claim never panics

  // It's a heading's underline, unless another rule closes the box.
  if is_rule(content(chars, row - 1)) and content(chars, row - 2).any(is_word) {
    after = chars.rows[row..].find_where(line => not line.has('|')) else return false
    return is_rule(content(chars, row + after))
  }

  for column, char in chars.rows[row] {
    if is_wall(char) and could_top_wall(chars, Spot { row: row - 1, column }) { return true }
  }

  false
}

fn could_top_wall(chars: Page, spot: Spot) -> Bool {
  if chars.at(spot) == '|' { return not is_operator(chars, spot) }
  is_joint(chars, spot) or is_in_long_horizontal(chars, spot) or arms_of(chars.at(spot)).down
}

// Any rule stays typed while no line meets it. These do even if one does.
fn underlines(chars: Page) -> List<Spot> {
  claim every spot in result { chars.contains(spot) }

  var spots = List<Spot>()
  for row, line in chars.rows {
    if not is_underline(chars, row) { continue }
    for column in 0..line.size { spots.push(Spot { row, column }) }
  }

  spots
}

// Whether it's a rule that's just as wide as the heading above it, and no part of a box.
fn is_underline(chars: Page, row: Int) -> Bool {
  proved require 0 <= row < chars.rows.size
  claim never panics

  row > 0
    and is_rule(content(chars, row))
    and last_column(chars.rows[row]) == last_column(chars.rows[row - 1])
    and content(chars, row - 1).any(is_word)
    and not [row - 2, row - 1].any(above => content(chars, above).any(is_wall))
    and content(chars, row + 1).count(is_wall) < 2
}

fn last_column(line: [Char]) -> Int? { line.find_last_where(char => char != ' ') }

fn is_rule(line: [Char]) -> Bool {
  length = line.find_where(char => char != '-') else line.size
  length > 0 and line[length..].all(char => char == ' ')
}

fn is_delimiter_row(cells: [Char]) -> Bool {
  // "|-- -" and "|-- :" are branches, with a mark for a name.
  if cells.first() == '|' and has_gap_after_hyphen(cells) { return false }
  cells.has('|') and cells.has('-') and cells.all(char => char is '|' | '-' | ':' | ' ')
}

fn has_gap_after_hyphen(line: [Char]) -> Bool {
  for column in 2..line.size {
    if line[column - 2..column] == ['-', ' '] and line[column] is '-' | ':' { return true }
  }

  false
}

// A comment whose "<!--" is quoted ends with its paragraph at the latest.
type Comment = closed | quoted | open

// Returns the hyphens of each "<!--", and the whole of the "-->" that closes it.
fn html_comment_ends(chars: Page) -> List<Spot> {
  claim never panics
  claim every spot in result { chars.contains(spot) }

  var spots = List<Spot>(), comment = Comment.closed
  for row, line in chars.rows {
    if comment == :quoted and line.all(char => char == ' ') { comment = :closed }
    for column in 0..line.size {
      spot = Spot { row, column }
      if comment != :open and spells(chars, spot, "<!--") {
        spots.append(hyphens_around(chars, spot.step(:right, 2)))
        comment = if chars.at(spot.step(:left)) is '`' | '\'' | '"' { :quoted } else { :open }
      } else if comment != :closed and spells(chars, spot, "-->") {
        spots.append(hyphens_around(chars, spot))
        spots.push(spot.step(:right, 2))
        comment = :closed
      }
    }
  }

  spots
}

fn hyphens_around(chars: Page, hyphen: Spot) -> List<Spot> {
  proved require hyphen.is_within(one_scan_off)
  claim never panics
  claim every spot in result { chars.contains(spot) }

  var spots = List<Spot>()
  for side in sideways {
    for distance in 0..chars.count_while(hyphen, side, char => char == '-') {
      spots.push(hyphen.step(side, distance))
    }
  }

  spots
}

fn spells(chars: Page, spot: Spot, ascii: Str) -> Bool {
  for distance, byte in ascii.bytes {
    if chars.at(spot.step(:right, distance)) != Char(byte) { return false }
  }

  true
}
