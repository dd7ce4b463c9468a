// Finds markup that looks like a diagram, and would stop working if it were redrawn.

import ./glyphs { arms_of }
import ./marks { is_word }
import ./plane { Page, Spot, sideways }

pub fn find_markup(chars: Page) -> List<Spot> { markdown_tables(chars) + html_comment_ends(chars) }

fn markdown_tables(chars: Page) -> List<Spot> {
  claim every spot in result { chars.contains(spot) }

  var spots = List<Spot>(), is_in_table = false
  for row, line in chars.rows {
    is_in_table = line.has('|') and (is_in_table or is_table_header(chars.rows, row))
    if is_in_table {
      for column in 0..line.size { spots.push(Spot { row, column }) }
    }
  }

  spots
}

fn is_table_header(rows: [List<Char>], row: Int) -> Bool {
  // With a line above it, it's a row of a box or of a sequence diagram.
  if rows.get(row - 1) is some(above) and (above.any(is_structural) or has_two_hyphens(above)) {
    return false
  }

  rows[row].any(is_word) and rows.get(row + 1) is some(below) and is_delimiter_row(below)
}

fn is_structural(char: Char) -> Bool { char is '|' | '+' or not arms_of(char).is_empty() }

fn is_delimiter_row(line: [Char]) -> Bool {
  // The table may be in a comment or a quotation.
  start = line.find_where(char => char is not ' ' | '/' | '!' | '#' | '*' | '>') else return false
  cells = line[start..]

  // "|-- -" is a branch whose name is a hyphen.
  if cells[0] == '|' and has_gap_between_hyphens(cells) { return false }
  cells.has('|') and cells.has('-') and cells.all(char => char is '|' | '-' | ':' | ' ')
}

fn has_gap_between_hyphens(line: [Char]) -> Bool {
  for column in 2..line.size {
    if line[column - 2..=column] == ['-', ' ', '-'] { return true }
  }

  false
}

fn has_two_hyphens(line: [Char]) -> Bool {
  for column in 1..line.size {
    if line[column - 1] == '-' and line[column] == '-' { return true }
  }

  false
}

// Returns the hyphens of each "<!--", and the whole of the "-->" that closes it.
fn html_comment_ends(chars: Page) -> List<Spot> {
  claim never panics
  claim every spot in result { chars.contains(spot) }

  var spots = List<Spot>(), is_in_comment = false
  chars.each((spot, _) => {
    if spells(chars, spot, if is_in_comment { "-->" } else { "<!--" }) {
      hyphen = spot.step(:right, if is_in_comment { 0 } else { 2 })
      for side in sideways {
        for distance in 0..chars.count_while(hyphen, side, char => char == '-') {
          spots.push(hyphen.step(side, distance))
        }
      }

      if is_in_comment { spots.push(spot.step(:right, 2)) }
      is_in_comment = not is_in_comment
    }
  })

  spots
}

fn spells(chars: Page, spot: Spot, ascii: Str) -> Bool {
  for distance, byte in ascii.bytes {
    if chars.at(spot.step(:right, distance)) != Char(byte) { return false }
  }

  true
}
