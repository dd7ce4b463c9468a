// Builds trees whose branches meet their children in different ways, even from row to row. Each is
// written both ways without the package's help.

import random
import redraw { Redrawn, to_drawn, to_typed }
import ../helpers/choices { pick }
import ../helpers/rows { Row }

// How a branch leads to its children: "+-+ a", "+-+- a", or "+-- a" with them under its name.
type Shape = turn | fork | plain

// The marks that the branches of one tree are typed with, and the shapes that they may have.
data Style { mark: Text, last_mark: Text, shapes: List<Shape>, has_spacers: Bool }

const names: List<Text> = ["a", "left-pad", "@types/node", "c++", "2fa"]

// Returns the rows of two or three branches. The first carries on from its parent's if it forks.
fn branches(edit rng: random.Rng, style: Style, depth: Int, is_forked: Bool) -> List<Row> {
  var rows = List<Row>()
  count = 2 + rng.below(2)
  for index in 1..=count {
    (mark, junction, trunk) = if index == count {
      (style.last_mark, "└", " ")
    } else if index == 1 and is_forked {
      ("+", "┬", "|")
    } else {
      (style.mark, "├", "|")
    }

    subtree = family(edit rng, style, depth)
    rows.push(subtree[0].after(mark, junction))
    rows.append(subtree[1..].map(row => row.after(trunk, trunk.replace("|", "│"))))
  }

  rows
}

// Returns what follows a branch's mark, and then the rows of its children.
fn family(edit rng: random.Rng, style: Style, depth: Int) -> List<Row> {
  (length, name) = (2 + rng.below(3), pick(edit rng, names))
  plain = Row { typed: "{"-".repeat(length)} {name}", drawn: "{"─".repeat(length)} {name}" }
  if depth == 0 or rng.below(3) == 0 { return [plain] }

  shape = pick(edit rng, style.shapes)
  (line, drawn_line) = ("-".repeat(length - 1), "─".repeat(length - 1))
  var children = branches(edit rng, style, depth - 1, is_forked: shape == :fork)
  first = match shape {
    :turn => Row { typed: "{line}+ {name}", drawn: "{drawn_line}┐ {name}" }
    :fork => children.remove(0).after(line, drawn_line)
    :plain => plain
  }

  if style.has_spacers and shape == :turn { children.insert(0, Row { typed: "|", drawn: "│" }) }
  indent = " ".repeat(if shape == :plain { length + 1 } else { length - 1 })
  rows: List<Row> = [first]
  rows + children.map(row => row.after(indent, indent))
}

test "each name hangs from just its own parent, even in a tree that was typed back" (seed: u32) {
  set_time_limit(120s)
  var rng = random.new(seed)
  for (mark, last_mark) in [("+", "+"), ("|", "+"), ("|", "|"), ("|", "`"), ("+", "\\")] {
    shapes = List.filled_by(2, _ => pick(edit rng, Shape.all))
    style = Style { mark, last_mark, shapes, has_spacers: rng.below(4) == 0 }
    (margin, depth) = (pick(edit rng, ["", "// "]), 1 + rng.below(3))
    root: List<Row> = [Row { typed: "app", drawn: "app" }]
    rows = (root + branches(edit rng, style, depth, false)).map(row => row.after(margin, margin))
    drawn = rows.map(row => row.drawn).join("\n")
    for typed in [rows.map(row => row.typed).join("\n"), to_typed(drawn)] {
      expect (typed, to_drawn(typed)) == (typed, Redrawn { text: drawn, near_misses: [] })
    }
  }
}
