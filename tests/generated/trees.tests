// Trees that are typed in the common styles, with names that are full of marks.

import random
import redraw { to_drawn }
import unicode
import ../helpers/choices { pick }
import ../helpers/expectations { expect_drawn_as }
import ../helpers/rows { Row, drawn_text, indented, typed_text }
import ../helpers/tree_builder { Style, branches, under_root }

const styles: List<Style> = [
  Style.even("|", "`", length: 2, gap: " ", indent: 4),
  Style.even("|", "|", length: 2, gap: " ", indent: 4),
  Style.even("+", "`", length: 2, gap: " ", indent: 4),
  Style.even("+", "+", length: 2, gap: " ", indent: 4),
  Style.even("+", "\\", length: 1, gap: " ", indent: 3),
  Style.even("+", "+", length: 1, gap: " ", indent: 3),
  Style.even("+", "\\", length: 3, gap: " ", indent: 5),
  Style.even("+", "\\", length: 3, gap: "", indent: 4),
  Style.even("+", "+", length: 3, gap: "", indent: 4),
  Style.even("|", "`", length: 2, gap: "", indent: 3),
  Style.even("+", "`", length: 2, gap: " ", indent: 2),
  Style.even("+", "+", length: 2, gap: " ", indent: 2),
  Style.even("|", "|", length: 2, gap: " ", indent: 2),
  Style.even("|", "\\", length: 2, gap: "", indent: 2),
  Style.even("|", "`", length: 1, gap: "", indent: 2),
  Style.even("+", "`", length: 1, gap: "", indent: 2),
]

const margins: List<Text> = [
  "", "    ", "\t", "// ", "# ", " * ", "-- ", "> ", "[INFO] ", "//", "REM ",
]

const names: List<Text> = [
  "app", "left-pad", "c++", "g++-12", "x+-y", "my--vg", "i--", "a - b", "a + b", "v", "V", "c++ v",
  "2fa", "2*[getty]", ".git", "/usr", "@types/node", "日本", "x|y", "ls | wc", "a || b",
  "ls [-a|-l]",
]

// Without a gap, these couldn't be told from the branch or from a quotation.
const spaced_names: List<Text> = [
  "-v", "--flag", "+page", "+", "-", "+-5", "..", "bob's", ":", "a----b", "out (`make`)",
  "see `make`",
]

// A trunk that overhangs may end just above a name, and these marks would carry it on.
fn names_for(style: Style) -> List<Text> {
  all = if style.gap == "" { names } else { names + spaced_names }
  if not style.overhangs { return all }
  all.filter(name => not "+./".has(name[0]) and not name.bytes.any(byte => "|vV".has(byte)))
}

fn expect_converts(rows: [Row]) {
  for text in [typed_text(rows), drawn_text(rows)] { expect_drawn_as(text, drawn_text(rows)) }
}

fn tree(edit rng: random.Rng, style: Style) -> List<Row> {
  (root, depth) = (pick(edit rng, names + [".", "--flag"]), rng.below(5))
  under_root(root, branches(edit rng, style, names_for(style), depth))
}

test "every branch is drawn and hangs from its parent, and every name is kept" (seed: u32) {
  set_time_limit(120s)
  var rng = random.new(seed)
  for style in styles {
    rows = tree(edit rng, style)
    expect_converts(indented(rows, pick(edit rng, margins)))
  }
}

test "a tree is drawn whole if its trunks are left running beside their last children" (seed: u32) {
  set_time_limit(120s)
  var rng = random.new(seed)
  for style in styles.filter(style => style.mark == style.last_mark) {
    rows = tree(edit rng, Style { ..style, overhangs: true })
    expect_converts(indented(rows, pick(edit rng, margins)))
  }
}

test "the names are kept in any few rows that are cut from a tree" (seed: u32) {
  set_time_limit(120s)
  var rng = random.new(seed)
  for style in styles {
    rows = branches(edit rng, style, names_for(style), 2)
    excerpt = rows[rng.below(rows.size)..].first_items(1 + rng.below(3))
    redrawn = to_drawn(typed_text(excerpt))
    for index, line in redrawn.text.lines() { expect line.ends_with(excerpt[index].name) }
  }
}

// After a word these could be logic's "G |- e", so they have no margin.
test "a tree of short branches that are typed with bars is drawn whole" (seed: u32) {
  var rng = random.new(seed)
  for (length, gap) in [(1, " "), (2, "")] {
    expect_converts(tree(edit rng, Style.even("|", "|", length, gap, indent: 3)))
  }
}

// Returns the rows of a tree whose first child is beside its parent, as in "init-+-cron".
fn processes(edit rng: random.Rng, depth: Int) -> List<Row> {
  // A name that ends in a hyphen couldn't be told from the line that follows it.
  name = pick(edit rng, names.filter(name => not name.ends_with("-")))
  if depth == 0 { return [Row.of(name)] }

  var rows = List<Row>()
  blank = " ".repeat(unicode.display_width(name) + 1)
  count = 2 + rng.below(2)
  for index in 0..count {
    is_last = index == count - 1
    (typed, drawn) = if index == 0 {
      ("{name}-+-", "{name}─┬─")
    } else if is_last {
      ("{blank}`-", "{blank}└─")
    } else {
      ("{blank}|-", "{blank}├─")
    }

    child_depth = rng.below(depth)
    child = processes(edit rng, child_depth)
    rows.push(Row { typed: typed + child[0].typed, drawn: drawn + child[0].drawn })
    rows.append(indented(child[1..], blank + (if is_last { "  " } else { "| " })))
  }

  rows
}

test "a process tree is drawn whole" (seed: u32) {
  set_time_limit(120s)
  var rng = random.new(seed)
  rows = processes(edit rng, 4)
  expect_converts(indented(rows, pick(edit rng, margins)))
}
