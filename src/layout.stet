// Lays a text out in display columns, and puts replacements back where they belong.

import unicode
import ./plane { Page, Plane, Spot }

// Every column that a tab skips takes memory, which is why there's an upper limit.
pub type TabWidth = Int where 1 <= it <= 255

// Returns the character that shows in each column of each row.
pub fn lay_out(text: Str, tab_width: TabWidth) -> Page {
  claim never panics

  lay_out_where(text, tab_width, _ => true)
}

// A grapheme is left blank unless `is_shown` is true of the byte offset where it starts.
pub fn lay_out_where(text: Str, tab_width: TabWidth, is_shown: fn(Int) -> Bool) -> Page {
  claim never panics

  var rows = List<List<Char>>(), row = List<Char>(), rest = text
  while not rest.is_empty() {
    (offset, grapheme) = (text.size - rest.size, first_grapheme(rest))
    rest = rest[grapheme.size..]
    if ends_row(grapheme) {
      rows.push(replace(edit row, []))
    } else {
      char = if is_shown(offset) { stand_in(grapheme) } else { ' ' }
      row.grow_by(width(grapheme, row.size, tab_width), char)
    }
  }

  rows.push(row)
  Plane { rows, margin: ' ' }
}

// Copies the text, whose layout is `chars`, replacing each character for which `char_at` has
// another. Only a whole grapheme of one column can be replaced, so tabs, accents and line endings
// survive.
pub fn rewrite(text: Str, tab_width: TabWidth, chars: Page, char_at: fn(Spot) -> Char?) -> Text {
  claim is_rewritten(utf8_chars(text), utf8_chars(result), chars, char_at)

  var output = "", spot = Spot { row: 0, column: 0 }, rest = text
  spec var done: List<Int> = []
  while not rest.is_empty() {
    invariant 0 <= spot.row <= text.size - rest.size and 0 <= spot.column <= 2 * Size.max_items()
    invariant utf8_chars(text) == done + utf8_chars(rest)
    invariant is_rewritten(done, utf8_chars(output), chars, char_at)

    grapheme = first_grapheme(rest)
    proof utf8_chars_cut(rest, grapheme.size)
    rest = rest[grapheme.size..]
    columns = width(grapheme, spot.column, tab_width)
    before = chars.at(spot)
    after = if columns == 1 { char_at(spot) else before } else { before }
    if after != before and is_just(grapheme, before) {
      proof utf8_push(output, Int(after))
      output.push_char(after)
    } else {
      output.add(grapheme)
    }

    spec done = done + utf8_chars(grapheme)
    if ends_row(grapheme) {
      spot = Spot { row: spot.row + 1, column: 0 }
    } else if chars.contains(spot) {  // Past a row's last column, nothing has any width.
      spot = spot.step(:right, columns)
    }
  }

  output
}

// Whether the code points match one for one, apart from those that `char_at` replaced.
pub spec fn is_rewritten(
  before: [Int],
  after: [Int],
  chars: Page,
  char_at: fn(Spot) -> Char?,
) -> Bool {
  after.size == before.size and every at in 0..before.size {
    after[at] == before[at] or is_replaced(before[at], after[at], chars, char_at)
  }
}

pub spec fn is_replaced(before: Int, after: Int, chars: Page, char_at: fn(Spot) -> Char?) -> Bool {
  any spot: Spot {
    Int(chars.at(spot)) == before and char_at(spot) is some(char) and Int(char) == after
  }
}

fn is_just(grapheme: Str, char: Char) -> Bool {
  claim if result { utf8_chars(grapheme) == [Int(char)] }

  var rest = grapheme
  rest.next_char() == char and rest.is_empty()
}

const last_printable: u8 = '~'

fn is_printable_ascii(byte: u8) -> Bool { ' ' <= byte <= last_printable }

// Unlike the library's iterator, this is proved to move on. ASCII has a shortcut, for speed.
fn first_grapheme(text: Str) -> Str {
  claim text.starts_with(result)
    and text.is_boundary(result.size)
    and (text.is_empty() or result.size > 0)

  is_plain = text.size >= 2 and is_printable_ascii(text[0]) and text[1] <= last_printable
  if is_plain { text[..1] } else { unicode.first_graphemes(text, 1) }
}

// A carriage return and the line feed after it are one grapheme.
fn ends_row(grapheme: Str) -> Bool { grapheme.bytes.last() == '\n' }

fn width(grapheme: Str, column: Int, tab_width: TabWidth) -> Int {
  if grapheme.size == 1 and is_printable_ascii(grapheme[0]) { return 1 }
  if grapheme == "\t" { tab_width - column % tab_width } else { unicode.display_width(grapheme) }
}

// Picks one character to stand for a grapheme. A v or a hyphen that carries an accent mustn't pass
// for a plain one, so it's read as some other letter or symbol.
fn stand_in(grapheme: Str) -> Char {
  (first, size) = grapheme.bytes.decode_char(0) else panic("a grapheme is never empty")
  if size < grapheme.size {
    return if unicode.is_letter(first) { 'x' } else { '?' }
  }

  if first.is_space() { ' ' } else { first }
}
