// Finds the comments and strings of a source file, by its caller's description of the language.

import ./spans { Form, Span, row_end, skip }

// `row_comments` are the marks that open a comment to the end of its row. Empty marks are ignored.
pub data Syntax {
  row_comments: List<Text> = [],
  enclosed_comments: List<Pair> = [],
  quotes: List<Quote> = [],
}

pub data Pair { open: Text, close: Text }

// With escapes, a backslash protects the next character, even a row's end.
pub data Quote { mark: Text, spans_rows: Bool, has_escapes: Bool }

// A mark, what it opens, and the mark that closes that.
data Opener {
  form: Form,
  mark: Str,
  close: Str = "",
  spans_rows: Bool = false,
  has_escapes: Bool = false,
}

pub fn find_comments_and_strings(chars: [Char], syntax: Syntax) -> List<Span> {
  claim never panics
  claim every span in result { span.end <= chars.size }

  openers = syntax.openers()
  var spans = List<Span>(), at = 0
  while at < chars.size {
    if span_at(chars, at, openers) is some(span) {
      spans.push(span)
      at = span.end
    } else {
      at += 1
    }
  }

  spans
}

pub fn longest_opener(syntax: Syntax) -> Size { syntax.openers().first()?.mark.size else 0 }

// Returns the longest first.
fn Syntax.openers(self) -> List<Opener> {
  var openers = List<Opener>()
  for mark in @row_comments { openers.push(Opener { form: :row_comment, mark }) }
  for pair in @enclosed_comments {
    // If it could never close, all the code after it would be redrawn.
    if pair.close.is_empty() { continue }
    openers.push(Opener {
      form: :enclosed_comment,
      mark: pair.open,
      close: pair.close,
      spans_rows: true,
    })
  }

  for quote in @quotes {
    (mark, spans_rows, has_escapes) = (quote.mark, quote.spans_rows, quote.has_escapes)
    openers.push(Opener { form: :string, mark, close: mark, spans_rows, has_escapes })
  }

  openers.sort_by(opener => -opener.mark.size)
  openers
}

fn span_at(chars: [Char], start: Int, openers: [Opener]) -> Span? {
  proved require 0 <= start < chars.size
  claim if result is some(span) { start < span.end <= chars.size }

  for opener in openers {
    mark_end = past_mark(chars, start, opener.mark) else continue
    if opener.form == :row_comment {
      inside_start = skip(chars, mark_end, char => char == chars[mark_end - 1])
      end = row_end(chars, inside_start)
      return Span { form: opener.form, start, inside_start, inside_end: end, end }
    }

    (inside_end, end) = opener.find_close(chars, mark_end)
    return Span { form: opener.form, start, inside_start: mark_end, inside_end, end }
  }

  none
}

// Returns where the closing mark starts and ends. They're the same place if there's none.
fn Opener.find_close(self, chars: [Char], inside_start: Int) -> (Int, Int) {
  proved require 0 <= inside_start <= chars.size
  claim inside_start <= result.0 <= result.1 <= chars.size

  var at = inside_start
  while at < chars.size {
    if past_mark(chars, at, @close) is some(end) { return (at, end) }
    if chars[at] == '\n' and not @spans_rows { break }
    if chars[at] == '\\' and @has_escapes {
      at = past_mark(chars, at + 1, "\r\n") else min(at + 2, chars.size)
    } else {
      at += 1
    }
  }

  (at, at)
}

// Returns where the mark ends, if it's at that place. An empty one never is.
fn past_mark(chars: [Char], start: Int, mark: Str) -> Int? {
  claim if result is some(end) { start < end <= chars.size }

  var at = start
  for char in mark.chars {
    if chars.get(at) != char { return none }
    at += 1
  }

  if at > start { at } else { none }
}
