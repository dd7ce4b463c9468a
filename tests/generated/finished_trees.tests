// Trees that are drawn already, with names that start with any punctuation.

import random
import ../helpers/choices { pick }
import ../helpers/expectations { expect_unchanged }
import ../helpers/rows { indented, typed_text }
import ../helpers/tree_builder { Style, branches, under_root }

// `marks` are a branch's, a last branch's, a horizontal line's and a trunk's.
fn drawn_style(marks: Str, length: Int, gap: Str, indent: Int) -> Style {
  [mark, last_mark, line, trunk] = marks.char_list().map(char => "{char}") else panic("four marks")
  Style { ..Style.even(mark, last_mark, length, gap, indent), line, trunk }
}

const styles: List<Style> = [
  drawn_style("├└─│", length: 1, gap: "", indent: 2),
  drawn_style("├└─│", length: 2, gap: "", indent: 3),
  drawn_style("├╰─│", length: 2, gap: "", indent: 2),
  drawn_style("├└─│", length: 2, gap: " ", indent: 4),
  drawn_style("┣┗━┃", length: 2, gap: "", indent: 4),
  drawn_style("╠╚═║", length: 1, gap: "", indent: 2),
  drawn_style("├└─│", length: 0, gap: "", indent: 1),
]

// Only a mark that would make an arrow or another branch is left out.
const starts: List<Text> = [
  "", ".", "..", ",", "'", "`", "/", "\\", "=", "(", "[", "<", ":", "_", "*", "^", "~", "\"", "1",
]

const words: List<Text> = ["mount", "1", "v", "日本", "a-b", "x y"]

const names: List<Text> = List
  .filled_by(6, count => "-".repeat(count))
  .flat_map(hyphens => starts.map(start => hyphens + start))
  .flat_map(prefix => words.map(word => prefix + word))

test "redrawing a finished tree changes nothing, whatever its names start with" (seed: u32) {
  set_time_limit(120s)
  var rng = random.new(seed)
  for style in styles {
    margin = pick(edit rng, ["", "  ", "// "])
    rows = under_root("top", branches(edit rng, style, names, 2))
    expect_unchanged(typed_text(indented(rows, margin)))
  }
}

test "redrawing a finished process tree changes nothing" (seed: u32) {
  var rng = random.new(seed)
  four = List.filled_by(4, _ => pick(edit rng, names))
  expect_unchanged("init─┬─{four[0]}\n     ├─sshd───{four[1]}\n     └─{four[2]}───{four[3]}")
}
