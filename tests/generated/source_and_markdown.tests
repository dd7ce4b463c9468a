// Compares generated source files and documents with a slow model of the rules for each kind.

import random
import redraw { Kind, Pair, Quote, Syntax, dashes, hashes, slashes, to_drawn, to_typed }
import ../helpers/choices { pick }
import ../helpers/pages { Page }
import ../models/file_answers { model_drawn, model_typed, outline, which_may_change }

// These have to hold even where the model's answer would break them.
fn expect_no_harm(text: Str, answer: Str, kind: Kind) {
  (before, after) = (text.char_list(), answer.char_list())
  expect outline(answer, kind) == outline(text, kind)
  for at, may_change in which_may_change(text, kind) {
    expect may_change or after[at] == before[at]
  }

  expect Page.of(answer).places() == Page.of(text).places()
}

fn check_file(text: Str, kind: Kind) {
  (redrawn, model) = (to_drawn(text, kind: kind), model_drawn(text, kind))
  expect_no_harm(text, redrawn.text, kind)
  expect to_drawn(redrawn.text, kind: kind).text == redrawn.text

  is_model_safe = outline(model.text, kind) == outline(text, kind)
    and which_may_change(model.text, kind) == which_may_change(text, kind)
    and model_drawn(model.text, kind).text == model.text
  if is_model_safe { expect (text, kind, redrawn) == (text, kind, model) }

  for drawn in [text, redrawn.text[..], to_drawn(text).text[..]] {
    typed = to_typed(drawn, kind: kind)
    expect_no_harm(drawn, typed, kind)
    expect (drawn, kind, typed) == (drawn, kind, model_typed(drawn, kind))
  }
}

const scraps: List<Text> = [
  " ", " ", "  ", "a", "日", "\t", "\\", "+", "|", "|", "v", "`-- a", "+--+", "-----", "-->", "<--",
  "─", "──►", "│", "└", "└└└", "+==+", "+==+", "═",
]

// Most rows start with a margin, so that scraps line up under each other.
fn generate(edit rng: random.Rng, margins: [Text], marks: [Text]) -> Text {
  var text = ""
  for _ in 0..8 {
    text.add(pick(edit rng, margins))
    for _ in 0..rng.below(6) {
      text.add(pick(edit rng, if rng.below(5) == 0 { marks } else { scraps }))
    }

    text.add(pick(edit rng, ["\n", "\n", "\n", "\n", "\r\n", ""]))
  }

  text
}

fn check_source(edit rng: random.Rng, syntax: Syntax) {
  openers = syntax.row_comments + syntax.enclosed_comments.map(pair => pair.open)
  marks = openers
    + syntax.enclosed_comments.map(pair => pair.close)
    + syntax.quotes.map(quote => quote.mark)
  check_file(generate(edit rng, openers + openers + [""], marks), :source(syntax))
}

test "source files match the model" (seed: u32) {
  set_time_limit(120s)
  var rng = random.new(seed)
  for syntax in [slashes(), hashes(), dashes()] { check_source(edit rng, syntax) }
}

// These overlap with each other and with lines, in both their typed and their drawn forms.
const odd_marks: List<Text> = [
  "", "#", "#", "#|", "|#", "#-", "-", "--", "-->", "<!--", "!", "<", "+", "'", "\\", "a+", "│",
  "─►", "=", "#=",
]

test "source files in any syntax match the model" (seed: u32) {
  set_time_limit(120s)
  var rng = random.new(seed)
  for _ in 0..3 {
    marks = List.filled_by(7, _ => pick(edit rng, odd_marks))
    quote = Quote { mark: marks[6], spans_rows: rng.below(2) == 0, has_escapes: rng.below(2) == 0 }
    syntax = Syntax {
      row_comments: [marks[0], marks[1]],
      enclosed_comments: [2, 4].map(at => Pair { open: marks[at], close: marks[at + 1] }),
      quotes: [quote],
    }

    check_source(edit rng, syntax)
  }
}

test "documents match the model" (seed: u32) {
  set_time_limit(120s)
  var rng = random.new(seed)
  margins: List<Text> = ["", "\n", "    ", "    ", "\t", "```\n", "````\n", " ~~~\n", "```", "~~~"]
  for _ in 0..3 {
    check_file(generate(edit rng, margins, ["```", "`", "Text ", "c"]), :markdown)
  }
}

test "documents with lists match the model" (seed: u32) {
  set_time_limit(120s)
  var rng = random.new(seed)
  margins: List<Text> = ["", "\n", "    ", "```\n", "- ```\n", "1) + ~~~", "\t* ", "    ─ ", "2."]
  for _ in 0..3 {
    check_file(generate(edit rng, margins, ["```", "~~~", "- ", "> ", "c"]), :markdown)
  }
}
