// Compares generated source files and documents with a slow model of the rules for each kind.

import random
import redraw { Kind, Pair, Quote, Redrawn, Syntax, dashes, hashes, slashes, to_drawn, to_typed }
import unicode
import ../helpers/choices { pick }
import ../helpers/pages { Page }
import ../models/file_parts { read_parts }

// Says what's opened and closed where, counting in characters.
fn outline(text: Str, kind: Kind) -> List<(Text, Int, Int)> {
  read_parts(text, kind)
    .map(part => ("{part.what}", part.whole().char_count(), part.close.char_count()))
}

fn which_may_change(text: Str, kind: Kind) -> List<Bool> {
  read_parts(text, kind).flat_map(part => {
    List.filled(part.open.char_count(), false)
      + List.filled(part.inside.char_count(), part.may_change())
      + List.filled(part.close.char_count(), false)
  })
}

fn blank(char: Char) -> Text {
  if char is '\t' | '\r' | '\n' { "{char}" } else { " ".repeat(unicode.char_width(char)) }
}

fn with_blanks_outside(text: Str, kind: Kind) -> Text {
  var blanked = ""
  may_change = which_may_change(text, kind)
  for at, char in text.char_list() {
    blanked.add(if may_change[at] { "{char}" } else { blank(char) })
  }

  blanked
}

// Puts what was outside back into an answer for the blanked text.
fn with_outside(answer: Str, text: Str, kind: Kind) -> Text {
  var chars = text.char_list(), place = 0
  (may_change, answers) = (which_may_change(text, kind), answer.char_list())
  for at in 0..chars.size {
    if may_change[at] { chars[at] = answers[place] }
    place += if may_change[at] { 1 } else { blank(chars[at]).size }
  }

  Text.from_chars(chars)
}

fn is_banner(row: Str) -> Bool {
  not row.char_list().any(char => char is '━'..='╿' | '▲' | '▼' | '◄' | '►')
}

fn model_drawn(text: Str, kind: Kind) -> Redrawn {
  blanked = with_blanks_outside(text, kind)
  plain = to_drawn(blanked)
  var rows = plain.text.split('\n').list()
  for index, row in blanked.split('\n').list() {
    if kind is :source(_) and is_banner(rows[index]) { rows[index] = row }
  }

  Redrawn { ..plain, text: with_outside(rows.join("\n"), text, kind) }
}

// Tries each comment or block in turn, and reads the whole file again.
fn model_typed(text: Str, kind: Kind) -> Text {
  all_typed = with_outside(to_typed(with_blanks_outside(text, kind)), text, kind)
  var parts = read_parts(text, kind).map(part => part.whole()), rest = all_typed[..]
  for at in 0..parts.size {
    typed = rest.first_chars(parts[at].char_count())
    rest = rest[typed.size..]
    if typed == parts[at] { continue }
    drawn = replace(edit parts[at], typed)
    if outline(parts.join(""), kind) != outline(text, kind) { parts[at] = drawn }
  }

  parts.join("")
}

// These have to hold even where the model's answer would break them.
fn expect_no_harm(text: Str, answer: Str, kind: Kind) {
  (before, after) = (text.char_list(), answer.char_list())
  expect outline(answer, kind) == outline(text, kind)
  for at, may_change in which_may_change(text, kind) {
    expect may_change or after[at] == before[at]
  }

  expect Page.of(answer).places() == Page.of(text).places()
}

fn check_file(text: Str, kind: Kind) {
  (redrawn, model) = (to_drawn(text, kind: kind), model_drawn(text, kind))
  expect_no_harm(text, redrawn.text, kind)
  expect to_drawn(redrawn.text, kind: kind).text == redrawn.text

  is_model_safe = outline(model.text, kind) == outline(text, kind)
    and which_may_change(model.text, kind) == which_may_change(text, kind)
    and model_drawn(model.text, kind).text == model.text
  if is_model_safe { expect (text, kind, redrawn) == (text, kind, model) }

  for drawn in [text, redrawn.text[..], to_drawn(text).text[..]] {
    typed = to_typed(drawn, kind: kind)
    expect_no_harm(drawn, typed, kind)
    expect (drawn, kind, typed) == (drawn, kind, model_typed(drawn, kind))
  }
}

const scraps: List<Text> = [
  " ", " ", "  ", "a", "日", "\t", "\\", "+", "|", "|", "v", "`-- a", "+--+", "-----", "-->", "<--",
  "─", "──►", "│", "└", "└└└", "+==+", "+==+", "═",
]

// Most rows start with a margin, so that scraps line up under each other.
fn generate(edit rng: random.Rng, margins: [Text], marks: [Text]) -> Text {
  var text = ""
  for _ in 0..8 {
    text.add(pick(edit rng, margins))
    for _ in 0..rng.below(6) {
      text.add(pick(edit rng, if rng.below(5) == 0 { marks } else { scraps }))
    }

    text.add(pick(edit rng, ["\n", "\n", "\n", "\n", "\r\n", ""]))
  }

  text
}

fn check_source(edit rng: random.Rng, syntax: Syntax) {
  openers = syntax.row_comments + syntax.enclosed_comments.map(pair => pair.open)
  marks = openers
    + syntax.enclosed_comments.map(pair => pair.close)
    + syntax.quotes.map(quote => quote.mark)
  check_file(generate(edit rng, openers + openers + [""], marks), :source(syntax))
}

test "source files match the model" (seed: u32) {
  set_time_limit(120s)
  var rng = random.new(seed)
  for syntax in [slashes(), hashes(), dashes()] { check_source(edit rng, syntax) }
}

// These overlap with each other and with lines, in both their typed and their drawn forms.
const odd_marks: List<Text> = [
  "", "#", "#", "#|", "|#", "#-", "-", "--", "-->", "<!--", "!", "<", "+", "'", "\\", "a+", "│",
  "─►", "=", "#=",
]

test "so do those in any syntax" (seed: u32) {
  set_time_limit(120s)
  var rng = random.new(seed)
  for _ in 0..3 {
    marks = List.filled_by(7, _ => pick(edit rng, odd_marks))
    quote = Quote { mark: marks[6], spans_rows: rng.below(2) == 0, has_escapes: rng.below(2) == 0 }
    syntax = Syntax {
      row_comments: [marks[0], marks[1]],
      enclosed_comments: [2, 4].map(at => Pair { open: marks[at], close: marks[at + 1] }),
      quotes: [quote],
    }

    check_source(edit rng, syntax)
  }
}

test "documents match the model" (seed: u32) {
  set_time_limit(120s)
  var rng = random.new(seed)
  margins: List<Text> = ["", "\n", "    ", "    ", "\t", "```\n", "````\n", " ~~~\n", "```", "~~~"]
  for _ in 0..3 {
    check_file(generate(edit rng, margins, ["```", "`", "Text ", "c"]), :markdown)
  }
}

test "so do those with lists" (seed: u32) {
  set_time_limit(120s)
  var rng = random.new(seed)
  margins: List<Text> = ["", "\n", "    ", "```\n", "- ```\n", "1) + ~~~", "\t* ", "    ─ ", "2."]
  for _ in 0..3 {
    check_file(generate(edit rng, margins, ["```", "~~~", "- ", "> ", "c"]), :markdown)
  }
}
