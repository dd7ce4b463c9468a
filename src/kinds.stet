// Shows the tracing just the part of a text that may change, and keeps changes out of the rest.

import ./blocks { find_blocks }
import ./layout { TabWidth, lay_out, lay_out_where }
import ./plane { Page }
import ./spans { Span }
import ./syntax { Syntax, find_comments_and_strings, longest_opener }

pub type Kind = plain | source(Syntax) | markdown

// Plain text has none, since all of it may change.
fn Kind.find_spans(self, chars: [Char]) -> List<Span> {
  claim every span in result { span.end <= chars.size }

  match self {
    :plain => []
    :source(syntax) => find_comments_and_strings(chars, syntax)
    :markdown => find_blocks(chars)
  }
}

// Whether that character of the text is one that may change.
spec fn is_inside(text: Str, kind: Kind, at: Int) -> Bool {
  kind is :plain or any span in kind.find_spans(text.char_list()) {
    span.form.may_change and span.inside_start <= at < span.inside_end
  }
}

// Whether every character that isn't inside a comment or a diagram block is as it was.
pub spec fn keeps_outside(text: Str, kind: Kind, changed: Str) -> Bool {
  (before, after) = (text.char_list(), changed.char_list())
  after.size == before.size
    and every at in 0..before.size { after[at] == before[at] or is_inside(text, kind, at) }
}

// Lays the text out with blanks of the same width in place of everything that mustn't change.
pub fn lay_out_inside(text: Str, tab_width: TabWidth, kind: Kind) -> Page {
  claim never panics

  if kind is :plain { return lay_out(text, tab_width) }
  chars = text.char_list()
  var may_change = List.filled(chars.size, false)
  for span in kind.find_spans(chars) {
    may_change[span.inside_start..span.inside_end].fill(span.form.may_change)
  }

  var by_byte = List<Bool>()
  for at, char in chars { by_byte.grow_by(char.utf8_size(), may_change[at]) }
  lay_out_where(text, tab_width, offset => by_byte.get(offset) == true)
}

// Returns the text with those of the changes that are inside its comments or diagram blocks. If
// the changes to one would open or close a comment, a string or a block, it gets none of them.
pub fn accept_changes(text: Str, kind: Kind, take changed: Text) -> Text {
  proved require changed.char_list().size == text.char_list().size
  claim never panics

  spec before = text.char_list()
  spec after = result.char_list()
  claim after.size == before.size and every at in 0..before.size {
    after[at] == before[at] or (after[at] == changed.char_list()[at] and is_inside(text, kind, at))
  }

  if kind is :plain { return changed }
  var chars = text.char_list()
  proposed = changed.char_list()
  (spans, reach) = (kind.find_spans(chars), kind.longest_mark())
  for index, span in spans {
    invariant chars.size == before.size and every at in 0..chars.size {
      chars[at] == before[at] or (chars[at] == proposed[at] and is_inside(text, kind, at))
    }

    (from, to) = (span.inside_start, span.inside_end)
    if not span.form.may_change or chars[from..to] == proposed[from..to] { continue }

    // A new mark could start before the span, or end after it. Reading mustn't begin partway
    // through another span.
    nearby = max(span.start - reach, 0)
    start = min(nearby, spans[spans[..index].partition_point(other => other.end <= nearby)].start)
    end = min(span.end + reach, chars.size)
    trial = chars[start..from] + proposed[from..to] + chars[to..end]
    if kind.outline(trial) == kind.outline(chars[start..end]) {
      chars[from..to].copy_from(proposed[from..to])
    }
  }

  Text.from_chars(chars)
}

// In bytes, which is at least its length in characters. A fence is a whole row, so it needs none.
fn Kind.longest_mark(self) -> Size {
  if self is :source(syntax) { longest_opener(syntax) } else { 0 }
}

// Says what opens and closes where. A row comment is the same one if its mark takes in a repeat.
fn Kind.outline(self, chars: [Char]) -> List<Span> {
  @find_spans(chars).map(span => Span { ..span, inside_start: span.start })
}
