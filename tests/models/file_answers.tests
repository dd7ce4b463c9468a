// A slow model of the rules for source code and Markdown. It asks the package only about plain
// text.

import redraw { Kind, Redrawn, to_drawn, to_typed }
import unicode
import ./file_parts { read_parts }

// Says what's opened and closed where, counting in characters.
pub fn outline(text: Str, kind: Kind) -> List<(Text, Int, Int)> {
  read_parts(text, kind)
    .map(part => ("{part.what}", part.whole().char_count(), part.close.char_count()))
}

pub fn which_may_change(text: Str, kind: Kind) -> List<Bool> {
  read_parts(text, kind).flat_map(part => {
    List.filled(part.open.char_count(), false)
      + List.filled(part.inside.char_count(), part.may_change())
      + List.filled(part.close.char_count(), false)
  })
}

fn blank(char: Char) -> Text {
  if char is '\t' | '\r' | '\n' { "{char}" } else { " ".repeat(unicode.char_width(char)) }
}

fn with_blanks_outside(text: Str, kind: Kind) -> Text {
  var blanked = ""
  may_change = which_may_change(text, kind)
  for at, char in text.char_list() {
    blanked.add(if may_change[at] { "{char}" } else { blank(char) })
  }

  blanked
}

// Puts what was outside back into an answer for the blanked text.
fn with_outside(answer: Str, text: Str, kind: Kind) -> Text {
  var chars = text.char_list(), place = 0
  (may_change, answers) = (which_may_change(text, kind), answer.char_list())
  for at in 0..chars.size {
    if may_change[at] { chars[at] = answers[place] }
    place += if may_change[at] { 1 } else { blank(chars[at]).size }
  }

  Text.from_chars(chars)
}

fn is_banner(row: Str) -> Bool {
  not row.char_list().any(char => char is '━'..='╿' | '▲' | '▼' | '◄' | '►')
}

pub fn model_drawn(text: Str, kind: Kind) -> Redrawn {
  blanked = with_blanks_outside(text, kind)
  plain = to_drawn(blanked)
  var rows = plain.text.split('\n').list()
  for index, row in blanked.split('\n').list() {
    if kind is :source(_) and is_banner(rows[index]) { rows[index] = row }
  }

  Redrawn { ..plain, text: with_outside(rows.join("\n"), text, kind) }
}

// Tries each comment or block in turn, and reads the whole file again.
pub fn model_typed(text: Str, kind: Kind) -> Text {
  all_typed = with_outside(to_typed(with_blanks_outside(text, kind)), text, kind)
  var parts = read_parts(text, kind).map(part => part.whole()), rest = all_typed[..]
  for at in 0..parts.size {
    typed = rest.first_chars(parts[at].char_count())
    rest = rest[typed.size..]
    if typed == parts[at] { continue }
    drawn = replace(edit parts[at], typed)
    if outline(parts.join(""), kind) != outline(text, kind) { parts[at] = drawn }
  }

  parts.join("")
}
