// Finds the fenced and indented blocks of a Markdown document.

import ./spans { Form, Span, row_end, skip }

data Fence { mark: Char, length: Int, label: [Char] }

pub fn find_blocks(chars: [Char]) -> List<Span> {
  claim never panics
  claim every span in result { span.end <= chars.size }

  // A byte order mark mustn't hide a fence, or the one that closes it would open a block of prose.
  var at = if chars.first() == '\u{feff}' { 1 } else { 0 }
  var spans = List<Span>(), follows_blank = true
  while at < chars.size {
    row = row_at(chars, at)
    if Fence.opened_by(row) is some(fence) {
      span = fenced_block(chars, at, fence)
      spans.push(span)
      at = span.end
      follows_blank = false
    } else if follows_blank and is_indented(row) {
      span = indented_block(chars, at)
      spans.push(span)
      at = span.end
    } else {
      at = next_row(chars, at)
      follows_blank = row.all(is_blank)
    }
  }

  spans
}

fn fenced_block(chars: [Char], start: Int, opening: Fence) -> Span {
  proved require 0 <= start < chars.size
  claim start < result.end <= chars.size

  inside_start = next_row(chars, start)
  inside_end = skip_rows(chars, inside_start, row => not opening.is_closed_by(row))
  Span { form: opening.form(), start, inside_start, inside_end, end: next_row(chars, inside_end) }
}

fn indented_block(chars: [Char], start: Int) -> Span {
  proved require 0 <= start < chars.size
  claim start < result.end <= chars.size

  end = skip_rows(
    chars,
    next_row(chars, start),
    row => is_indented(row) and Fence.opened_by(row) is none,
  )
  Span { form: :indented_diagram, start, inside_start: start, inside_end: end, end }
}

// Only a fence that opens a block may follow list markers.
fn Fence.opened_by(row: [Char]) -> Fence? {
  var start = skip(row, 0, is_blank)
  while after_list_marker(row, start) is some(next) { start = next }
  Fence.of(row[start..])
}

// Returns where the blanks end, if they follow a marker such as "-" or "12." that starts there.
fn after_list_marker(row: [Char], start: Int) -> Int? {
  proved require 0 <= start <= row.size
  claim if result is some(next) { start < next <= row.size }

  last = skip(row, start, char => char.is_digit())
  mark = try row.get(last)
  is_marker = if last == start { mark is '-' | '*' | '+' } else { mark is '.' | ')' }
  end = skip(row, last + 1, is_blank)
  if is_marker and end > last + 1 { end } else { none }
}

fn Fence.of(row: [Char]) -> Fence? {
  start = skip(row, 0, is_blank)
  mark = try row.get(start)
  if mark is not '`' | '~' { return none }
  end = skip(row, start, char => char == mark)
  label = row[skip(row, end, is_blank)..]
  if end - start < 3 or (mark == '`' and label.has('`')) { return none }
  Fence { mark, length: end - start, label }
}

fn Fence.is_closed_by(self, row: [Char]) -> Bool {
  other = Fence.of(row) else return false
  other.mark == @mark and other.length >= @length and other.label.is_empty()
}

fn Fence.form(self) -> Form {
  word = Text.from_chars(@label[..skip(@label, 0, char => not is_blank(char))]).lower_ascii()
  if word is "" | "text" | "txt" | "plain" | "ascii" { :fenced_diagram } else { :sample }
}

fn is_blank(char: Char) -> Bool { char is ' ' | '\t' | '\r' }

fn is_indented(row: [Char]) -> Bool { row.first() == '\t' or row.starts_with([' '; 4]) }

fn row_at(chars: [Char], start: Int) -> [Char] {
  proved require 0 <= start <= chars.size

  chars[start..row_end(chars, start)]
}

fn next_row(chars: [Char], start: Int) -> Int {
  proved require 0 <= start <= chars.size

  min(row_end(chars, start) + 1, chars.size)
}

// Returns the start of the first row from `start` on that doesn't match, or else the size.
fn skip_rows(chars: [Char], start: Int, matches: fn([Char]) -> Bool) -> Int {
  proved require 0 <= start <= chars.size
  claim start <= result <= chars.size

  var at = start
  while at < chars.size and matches(row_at(chars, at)) { at = next_row(chars, at) }
  at
}
