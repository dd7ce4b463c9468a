// Checks the rules in NOTES.md on any text, by looking only at what goes in and what comes out.

import redraw { to_drawn, to_typed }
import ../helpers/pages { Page, Pages }
import ../helpers/rows { undoubled }
import ./drawn_labels { drawn_labels }
import ./wrong_arms { wrong_arms }
import ./wrong_arrowheads { wrong_arrowheads }
import ./wrong_changes { wrong_changes }
import ./wrong_near_misses { wrong_near_misses }
import ./wrong_styles { wrong_styles }

pub fn check_rules(text: Str) {
  redrawn = to_drawn(text)
  (given, answer) = (Page.of(text), Page.of(redrawn.text))
  expect answer.starts == given.starts
  expect Page.of(to_typed(redrawn.text)).starts == given.starts
  expect to_drawn(redrawn.text) == redrawn

  // A double line is judged as the single one would be, and then for its style.
  (single_text, single_answer) = (as_single(text, redrawn.text), undoubled(redrawn.text))
  (before, after) = (Page.of(single_text), Page.of(single_answer))
  pages = Pages { before, after, near_misses: redrawn.near_misses }
  faults = wrong_styles(given, answer)
    + wrong_changes(pages)
    + wrong_arrowheads(pages)
    + drawn_labels(pages)
    + wrong_arms(pages)
    + wrong_near_misses(pages)

  // The text is here so that a failure shows it.
  expect (text, faults) == (text, [])
}

// Puts a hyphen in place of each equals sign that was drawn.
fn as_single(text: Str, answer: Str) -> Text {
  var chars = undoubled(text).char_list()
  for at, char in answer.char_list() {
    if chars[at] == '=' and char != '=' { chars[at] = '-' }
  }

  Text.from_chars(chars)
}
