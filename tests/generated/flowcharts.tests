// Builds rows of boxes with arrows between their walls, and draws them without the package's help.

import random
import redraw { to_typed }
import ../helpers/choices { pick }
import ../helpers/expectations { expect_drawn_as }
import ../helpers/rows { Row, doubled, drawn_text, typed_text }

// Its corners are listed from the top left to the bottom right.
data Frame { corners: Text, is_double: Bool }

const frames: List<Frame> = [
  Frame { corners: "++++", is_double: false },
  Frame { corners: "++++", is_double: true },
  Frame { corners: "..''", is_double: false },
]

const labels: List<Text> = ["b", " b ", "   ", "app", " a-b ", "1 + 2", " v ", "  b"]
const arrows: List<Text> = ["->", "-->", "---->", "<-", "<--", "<->", "<-->"]

// Says for each row of labels whether an arrow is on it.
fn links(edit rng: random.Rng, height: Int) -> List<Bool> {
  List.filled_by(height, _ => rng.below(3) > 0)
}

fn add_box(edit rng: random.Rng, edit rows: List<Row>, left: [Bool], right: [Bool]) {
  label = pick(edit rng, labels)

  // A dot or a quote is a corner only at the end of three hyphens.
  frame = pick(edit rng, if label.size < 3 { frames[..2] } else { frames[..] })
  marks = frame.corners.char_list()
  for (row, at, ends) in [(0, 0, ("┌", "┐")), (rows.size - 1, 2, ("└", "┘"))] {
    typed = "{marks[at]}{"-".repeat(label.size)}{marks[at + 1]}"
    drawn = "{ends.0}{"─".repeat(label.size)}{ends.1}"
    if frame.is_double {
      rows[row].add(doubled(typed), doubled(drawn))
    } else {
      rows[row].add(typed, drawn)
    }
  }

  for index in 0..left.size {
    edit row = rows[index + 1]
    if left[index] { row.add("+", "┤") } else { row.add("|", "│") }
    row.add(label, label)
    if right[index] { row.add("+", "├") } else { row.add("|", "│") }
  }
}

fn add_arrows(edit rng: random.Rng, edit rows: List<Row>, has_arrow: [Bool]) {
  width = pick(edit rng, arrows).size
  for index in 0..rows.size {
    arrow = if has_arrow.get(index - 1) == true {
      pick(edit rng, arrows.filter(choice => choice.size == width))
    } else {
      " ".repeat(width)
    }

    rows[index].add(arrow, arrow.replace("-", "─").replace("<", "◄").replace(">", "►"))
  }
}

fn flowchart(edit rng: random.Rng) -> List<Row> {
  (height, margin) = (1 + rng.below(4), pick(edit rng, ["", "// "]))
  var rows = List.filled(height + 2, Row.of(margin))
  var left = List.filled(height, false)
  for _ in 0..=rng.below(3) {
    right = links(edit rng, height)
    add_box(edit rng, edit rows, left, right)
    add_arrows(edit rng, edit rows, right)
    left = right
  }

  add_box(edit rng, edit rows, left, List.filled(height, false))
  rows
}

test "every box is drawn whole, and joined to each arrow that meets its walls" (seed: u32) {
  set_time_limit(120s)
  var rng = random.new(seed)
  for _ in 0..10 {
    rows = flowchart(edit rng)
    caption = pick(edit rng, ["", "Caption\n"])
    drawn = caption + drawn_text(rows)
    for typed in [caption + typed_text(rows), to_typed(drawn)] { expect_drawn_as(typed, drawn) }
  }
}
