// Builds trees whose shape is known, and writes each one both ways without the package's help.

import random
import ./choices { pick }
import ./rows { Row, indented }

// Where a branch's children are: that many columns to the right of its mark, under its name, or
// under a plus sign in its line, as in "+-+ a" and "+-+- a".
pub type Shape = indent(Int) | under_name | turn | fork

// The first four are what a tree is typed with. Each branch picks one of the lengths for its line,
// and one of the shapes. A trunk that overhangs is left running beside its last branch's children,
// and a spacer is a row with just a trunk, after a turn.
pub data Style {
  mark: Text,
  last_mark: Text,
  line: Text = "-",
  trunk: Text = "|",
  gap: Text = " ",
  lengths: List<Int>,
  shapes: List<Shape>,
  overhangs: Bool = false,
  has_spacers: Bool = false,
  fewest_branches: Int = 1,
  leaf_odds: Int = 2,  // One branch in this many has no children.
}

// Returns a style whose branches are all alike.
pub fn Style.even(mark: Str, last_mark: Str, length: Int, gap: Str, indent: Int) -> Style {
  Style { mark, last_mark, gap, lengths: [length], shapes: [:indent(indent)] }
}

// Returns the rows of up to three branches, with up to `depth` more levels below them. The first
// carries on from its parent's line if that forks.
pub fn branches(
  edit rng: random.Rng,
  style: Style,
  names: [Text],
  depth: Int,
  is_forked: Bool = false,
) -> List<Row> {
  var rows = List<Row>()
  count = style.fewest_branches + rng.below(4 - style.fewest_branches)
  for index in 1..=count {
    subtree = family(edit rng, style, names, depth)
    ends_trunk = index == count and not (style.overhangs and subtree.size > 1)
    (mark, junction) = if ends_trunk {
      (style.last_mark, "└")
    } else if index == 1 and is_forked {
      ("+", "┬")
    } else {
      (style.mark, "├")
    }

    rows.push(subtree[0].after(mark, junction))
    rows.append(indented(subtree[1..], if ends_trunk { " " } else { style.trunk }))
  }

  rows
}

// Returns what follows a branch's mark, and then the rows of its children.
fn family(edit rng: random.Rng, style: Style, names: [Text], depth: Int) -> List<Row> {
  (length, name) = (pick(edit rng, style.lengths), style.gap + pick(edit rng, names))
  label = Row { typed: name, drawn: name, name }
  plain = label.after(style.line.repeat(length), "─".repeat(length))
  if depth == 0 or rng.below(style.leaf_odds) == 0 { return [plain] }

  shape = pick(edit rng, style.shapes)
  var children = branches(edit rng, style, names, depth - 1, is_forked: shape == :fork)
  if style.has_spacers and shape == :turn { children.insert(0, Row { typed: "|", drawn: "│" }) }
  indent = match shape {
    :indent(columns) => columns
    :under_name => length + 1 + style.gap.size
    :turn | :fork => length
  }

  // Children under the line's last column hang from it.
  var first = plain
  if indent == length {
    end = if shape == :fork {
      children.remove(0)
    } else {
      label.after(if shape == :turn { "+" } else { style.line }, "┐")
    }

    first = end.after(style.line.repeat(length - 1), "─".repeat(length - 1))
  }

  rows: List<Row> = [first]
  rows + indented(children, " ".repeat(indent - 1))
}

pub fn under_root(root: Str, rows: [Row]) -> List<Row> {
  top: List<Row> = [Row.of(root)]
  top + rows
}
