// Shows the tracing just the part of a text that may change, and keeps changes out of the rest.

import ./blocks { find_blocks }
import ./layout { TabWidth, lay_out, lay_out_where }
import ./plane { Page }
import ./spans { Span }
import ./syntax { Syntax, find_comments_and_strings }

pub type Kind = plain | source(Syntax) | markdown

// Plain text has none, since all of it may change.
fn Kind.find_spans(self, chars: [Char]) -> List<Span> {
  claim every span in result { span.end <= chars.size }

  match self {
    :plain => []
    :source(syntax) => find_comments_and_strings(chars, syntax)
    :markdown => find_blocks(chars)
  }
}

// Whether that character of the text is one that may change.
spec fn is_inside(text: Str, kind: Kind, at: Int) -> Bool {
  kind is :plain or any span in kind.find_spans(text.char_list()) {
    span.form.may_change and span.inside_start <= at < span.inside_end
  }
}

// Whether every character that isn't inside a comment or a diagram block is as it was.
pub spec fn keeps_outside(text: Str, kind: Kind, changed: Str) -> Bool {
  (before, after) = (text.char_list(), changed.char_list())
  after.size == before.size
    and every at in 0..before.size { after[at] == before[at] or is_inside(text, kind, at) }
}

// Lays the text out with blanks of the same width in place of everything that mustn't change.
pub fn lay_out_inside(text: Str, tab_width: TabWidth, kind: Kind) -> Page {
  claim never panics

  if kind is :plain { return lay_out(text, tab_width) }
  chars = text.char_list()
  var is_shown = List.filled(chars.size, false)
  for span in kind.find_spans(chars) {
    is_shown[span.inside_start..span.inside_end].fill(span.form.may_change)
  }

  lay_out_where(text, tab_width, at => is_shown.get(at) == true)
}

// Returns the text with those of the changes that are inside its comments or diagram blocks.
pub fn accept_changes(text: Str, kind: Kind, take changed: Text) -> Text {
  proved require changed.char_list().size == text.char_list().size
  claim never panics

  spec before = text.char_list()
  spec after = result.char_list()
  claim after.size == before.size and every at in 0..before.size {
    after[at] == before[at] or (after[at] == changed.char_list()[at] and is_inside(text, kind, at))
  }

  if kind is :plain { return changed }
  var chars = text.char_list()
  proposed = changed.char_list()
  for span in kind.find_spans(chars) {
    if not span.form.may_change { continue }
    chars[span.inside_start..span.inside_end].copy_from(
      proposed[span.inside_start..span.inside_end]
    )
  }

  Text.from_chars(chars)
}
