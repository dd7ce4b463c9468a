// Writes Markdown documents block by block, so that what may change is known without reading them.

import random
import ../helpers/choices { pick }
import ../helpers/expectations { expect_arrows }

const markers: List<Text> = ["-", "*", "+", "1.", "23)", "007."]
const blanks: List<Text> = [" ", "  ", "\t", " \t"]

// None of these rows opens or closes a block.
const sentences: List<Text> = [
  "%",
  "- %",
  "1. Use ```%``` here",
  "- ``",
  "-```",
  "1.```",
  "1 ```",
  ". ```",
  "a. ```",
  "-- ```",
  "1.2. ```",
  "- a ```",
  "> ```",
  "> - ```",
  "- > ```",
  "٣. ```",
]

fn list_markers(edit rng: random.Rng, count: Int) -> Text {
  List.filled_by(count, _ => pick(edit rng, markers) + pick(edit rng, blanks)).join("")
}

// Returns its rows, with an @ for each arrow that may change and a % for each that mustn't.
fn fenced_block(edit rng: random.Rng) -> List<Text> {
  depth = rng.below(4)
  lead = pick(edit rng, ["", "  ", "    "]) + list_markers(edit rng, depth)
  (fence, indent) = (pick(edit rng, ["```", "````", "~~~"]), " ".repeat(lead.size))
  label = pick(edit rng, ["", "text %", "sh", "mermaid %"])
  arrow = if label is "" | "text %" { "@" } else { "%" }
  quoted_fence = list_markers(edit rng, 1) + fence
  inside = List.filled_by(rng.below(4), _ => pick(edit rng, [arrow, "", quoted_fence]))
  rows: List<Text> = [lead + fence + label]
  rows + (inside + [fence]).map(row => indent + row)
}

test "prose and samples never change, and diagrams do, however their fences are nested in lists" (
  seed: u32,
) {
  var rng = random.new(seed), rows = List<Text>()
  for _ in 0..8 {
    rows.append(fenced_block(edit rng))
    for _ in 0..rng.below(3) { rows.push(pick(edit rng, sentences)) }
    if rng.below(2) == 0 { rows.push("") }
  }

  expect_arrows((rows + ["%"]).join(pick(edit rng, ["\n", "\r\n"])), :markdown)
}
