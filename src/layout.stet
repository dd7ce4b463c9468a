// Lays a text out in display columns, and puts replacements back where they belong.

import unicode
import ./plane { Page, Plane, Spot }

// Every column that a tab skips takes memory, which is why there's an upper limit.
pub type TabWidth = Int where 1 <= it <= 255

// Returns the character that shows in each column of each row.
pub fn lay_out(text: Str, tab_width: TabWidth) -> Page {
  var rows = List<List<Char>>()
  for line in text.split('\n') {
    var row = List<Char>()
    for grapheme in unicode.graphemes(line) {
      row.grow_by(width(grapheme, row.size, tab_width), stand_in(grapheme))
    }

    rows.push(row)
  }

  Plane { rows, margin: ' ' }
}

// Copies the text, replacing each character for which `char_at` differs from what `lay_out` gave.
// Only what's one column wide can be replaced, so tabs and line endings always survive.
pub fn rewrite(text: Str, tab_width: TabWidth, char_at: fn(Spot) -> Char) -> Text {
  var output = "", row = 0
  for line in text.split('\n') {
    if row > 0 { output.push('\n') }
    var column = 0
    for grapheme in unicode.graphemes(line) {
      columns = width(grapheme, column, tab_width)
      before = stand_in(grapheme)
      after = if columns == 1 { char_at(Spot { row, column }) } else { before }
      if after == before { output.add(grapheme) } else { output.push_char(after) }
      column += columns
    }

    row += 1
  }

  output
}

fn width(grapheme: Str, column: Int, tab_width: TabWidth) -> Int {
  if grapheme == "\t" { tab_width - column % tab_width } else { unicode.display_width(grapheme) }
}

// Picks one character to stand for a grapheme. A v or a hyphen that carries an accent mustn't pass
// for a plain one, so it's read as some other letter or symbol.
fn stand_in(grapheme: Str) -> Char {
  (first, size) = grapheme.bytes.decode_char(0) else panic("a grapheme is never empty")
  if size < grapheme.size {
    return if unicode.is_letter(first) { 'x' } else { '?' }
  }

  if first.is_space() { ' ' } else { first }
}
