// Trees whose branches meet their children in different ways, even from row to row.

import random
import redraw { to_typed }
import ../helpers/choices { pick }
import ../helpers/expectations { expect_drawn_as }
import ../helpers/rows { drawn_text, indented, typed_text }
import ../helpers/tree_builder { Shape, Style, branches, under_root }

const names: List<Text> = ["a", "left-pad", "@types/node", "c++", "2fa"]

test "each name hangs from just its own parent, even in a tree that was typed back" (seed: u32) {
  set_time_limit(120s)
  var rng = random.new(seed)
  for (mark, last_mark) in [("+", "+"), ("|", "+"), ("|", "|"), ("|", "`"), ("+", "\\")] {
    style = Style {
      mark,
      last_mark,
      lengths: [2, 3, 4],
      shapes: List.filled_by(2, _ => pick(edit rng, [Shape.turn, :fork, :under_name])),
      has_spacers: rng.below(4) == 0,
      fewest_branches: 2,
      leaf_odds: 3,
    }

    (margin, depth) = (pick(edit rng, ["", "// "]), 1 + rng.below(3))
    rows = indented(under_root("app", branches(edit rng, style, names, depth)), margin)
    drawn = drawn_text(rows)
    for typed in [typed_text(rows), to_typed(drawn)] { expect_drawn_as(typed, drawn) }
  }
}
