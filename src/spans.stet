// The stretches of a source file or a document that have rules of their own.

// A sample is a block of Markdown that isn't a diagram block.
pub table Form     | may_change: Bool {
  row_comment      | true
  enclosed_comment | true
  string           | false
  indented_diagram | true
  fenced_diagram   | true
  sample           | false
}

// Each number counts characters from the start of the text. The opening mark comes before the
// inside, and the closing one, if there is one, after it.
pub data Span { form: Form, start: Int, inside_start: Int, inside_end: Int, end: Int }
  where 0 <= start <= inside_start <= inside_end <= end

// Returns where the first character from `start` on that doesn't match is, or else the size.
pub fn skip(chars: [Char], start: Int, matches: fn(Char) -> Bool) -> Int {
  proved require 0 <= start <= chars.size
  claim start <= result <= chars.size

  start + (chars[start..].find_where(char => not matches(char)) else chars.size - start)
}

pub fn row_end(chars: [Char], start: Int) -> Int {
  proved require 0 <= start <= chars.size
  claim start <= result <= chars.size

  skip(chars, start, char => char != '\n')
}
