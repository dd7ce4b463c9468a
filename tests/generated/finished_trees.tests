// Builds trees that are drawn already, with names that start with any punctuation.

import random
import ../helpers/choices { pick }
import ../helpers/expectations { expect_unchanged }

// A branch, a last branch and the trunk beside a branch's children.
data Style { branch: Text, last: Text, trunk: Text }

const styles: List<Style> = [
  Style { branch: "├─", last: "└─", trunk: "│ " },
  Style { branch: "├──", last: "└──", trunk: "│  " },
  Style { branch: "├──", last: "╰──", trunk: "│ " },
  Style { branch: "├── ", last: "└── ", trunk: "│   " },
  Style { branch: "┣━━", last: "┗━━", trunk: "┃   " },
  Style { branch: "╠═", last: "╚═", trunk: "║ " },
  Style { branch: "├", last: "└", trunk: "│" },
]

// Only a mark that would make an arrow or another branch is left out.
const starts: List<Text> = [
  "", ".", "..", ",", "'", "`", "/", "\\", "=", "(", "[", "<", ":", "_", "*", "^", "~", "\"", "1",
]

const words: List<Text> = ["mount", "1", "v", "日本", "a-b", "x y"]

fn name(edit rng: random.Rng) -> Text {
  "-".repeat(rng.below(6)) + pick(edit rng, starts) + pick(edit rng, words)
}

fn branches(edit rng: random.Rng, style: Style, depth: Int) -> List<Text> {
  var rows = List<Text>()
  count = 1 + rng.below(3)
  for index in 1..=count {
    is_last = index == count
    rows.push((if is_last { style.last } else { style.branch }) + name(edit rng))
    if depth == 0 or rng.below(2) == 0 { continue }
    indent = if is_last { " ".repeat(style.trunk.char_count()) } else { style.trunk }
    rows.append(branches(edit rng, style, depth - 1).map(row => indent + row))
  }

  rows
}

test "redrawing a finished tree changes nothing, whatever its names start with" (seed: u32) {
  set_time_limit(120s)
  var rng = random.new(seed)
  for style in styles {
    margin = pick(edit rng, ["", "  ", "// "])
    rows: List<Text> = ["top"]
    expect_unchanged((rows + branches(edit rng, style, 2)).map(row => margin + row).join("\n"))
  }
}

test "nor does redrawing a finished process tree" (seed: u32) {
  var rng = random.new(seed)
  names = List.filled_by(4, _ => name(edit rng))
  expect_unchanged("init─┬─{names[0]}\n     ├─sshd───{names[1]}\n     └─{names[2]}───{names[3]}")
}
