// Checks the rules in NOTES.md on scribbles, by looking only at what goes in and what comes out.

import random
import redraw { to_drawn, to_typed }
import unicode
import ../helpers/choices { pick }
import ../helpers/pages { Page, Pages, Side, sideways }
import ../helpers/rows { undoubled }
import ../judges/drawn_labels { drawn_labels }
import ../judges/wrong_arms { wrong_arms }
import ../judges/wrong_arrowheads { wrong_arrowheads }
import ../judges/wrong_near_misses { wrong_near_misses }

fn check_rules(text: Str) {
  redrawn = to_drawn(text)
  (given, answer) = (Page.of(text), Page.of(redrawn.text))
  expect answer.starts == given.starts
  expect Page.of(to_typed(redrawn.text)).starts == given.starts
  expect to_drawn(redrawn.text) == redrawn

  // A double line is judged as the single one would be, and then for its style.
  (single_text, single_answer) = (as_single(text, redrawn.text), undoubled(redrawn.text))
  (before, after) = (Page.of(single_text), Page.of(single_answer))
  pages = Pages { before, after, near_misses: redrawn.near_misses }
  faults = wrong_styles(given, answer)
    + wrong_changes(pages)
    + wrong_arrowheads(pages)
    + drawn_labels(pages)
    + wrong_arms(pages)
    + wrong_near_misses(pages)

  // The text is here so that a failure shows it.
  expect (text, faults) == (text, [])
}

// Puts a hyphen in place of each equals sign that was drawn.
fn as_single(text: Str, answer: Str) -> Text {
  var chars = undoubled(text).char_list()
  for at, char in answer.char_list() {
    if chars[at] == '=' and char != '=' { chars[at] = '-' }
  }

  Text.from_chars(chars)
}

// An equals sign is drawn double, and so is a junction that has an arm to it. Nothing else is,
// unless it carries a double line on.
fn wrong_styles(before: Page, after: Page) -> List<Text> {
  before.places().filter_map(place => {
    (was, now) = (before.at(place), after.at(place))
    if was == now or (was, now) is ("-", "─") | ("|", "│") { return none }
    arms = sideways.filter(side => side.with_arm.contains(undoubled(now)))
    is_right = if is_double(now) {
      was == "=" or arms.any(side => is_double(after.at(place.go(side))))
    } else {
      was != "="
        and not arms.any(
          side => before.at(place.go(side)) == "=" and after.at(place.go(side)) == "═"
        )
    }

    if is_right { none } else { "{was} has the wrong style, at {place}" }
  })
}

fn is_double(cell: Str) -> Bool { undoubled(cell) != cell }

fn wrong_changes(pages: Pages) -> List<Text> {
  pages.changes().filter_map(place => {
    (was, now) = (pages.before.at(place), pages.after.at(place))
    if may_become(was, now) { none } else { "{was} became {now}, at {place}" }
  })
}

fn may_become(was: Str, now: Str) -> Bool {
  is_line = Side.all.any(side => side.with_arm.contains(now))
  match was {
    "v" | "V" => now == "▼"
    "^" => now == "▲"
    "<" => now == "◄"
    ">" => now == "►"
    "-" | "|" | "+" | "." | "," | "'" | "`" | "/" | "\\" => is_line
    // What's drawn already changes only to meet a new line.
    else => Side.all.any(side => side.with_arm.contains(was))
      and Side.all.any(side => side.with_arm.contains(now) and not side.with_arm.contains(was))
  }
}

test "the rules hold on every small grid" {
  set_time_limit(120s)
  marks = [" ", "-", "|", "+", "v"]
  for number in 0..5.pow(6) {
    grid = List.filled_by(6, place => marks[number / 5.pow(place) % 5])
    for width in [2, 3] {
      check_rules(grid.chunks(width).map(row => row.join("")).join("\n"))
    }
  }
}

const palettes: List<Text> = [
  "  --|+",
  "   ----||++av^<>",
  "    -----|||++a5vV^<>`.,'/\\",
  "      ----|++`\\aaa",
  "     aaa5---|+",
  "    aav||",
  "   ---||++v>─│┌┘├┬▼\t日e\u{301}",
]

fn scribble(edit rng: random.Rng, palette: Str, rows: Int, columns: Int) -> List<Text> {
  marks = unicode.graphemes(palette).list()
  List.filled_by(rows, _ => List.filled_by(columns, _ => pick(edit rng, marks)).join(""))
}

test "the rules hold on scribbles" (seed: u32) {
  set_time_limit(120s)
  var rng = random.new(seed)
  for palette in palettes {
    check_rules(scribble(edit rng, palette, 8, 16).join("\n") + "\n")
  }
}

// These pass for a branch or its name in one pass, and for a line in the next.
const scraps: List<Text> = [
  " ", "  ", "  ", "  ", "+", "^", "--+", "--+", "+-- ", "`- a", "`-a", "\\- a", "-+-- a|a",
]

test "the rules hold on scraps of trees" {
  set_time_limit(120s)
  for seed in 0..10_000 {
    var rng = random.new(u64(seed))
    rows = List.filled_by(5, _ => List.filled_by(5, _ => pick(edit rng, scraps)).join(""))
    check_rules(rows.join("\n"))
  }
}

const table_scraps: List<Text> = [
  "+==", "+==", "+==", "|==", "+--", "+--", "|--", "|  ", "|  ", "| a", "|a ", "   ", "===", "+=+",
  "+  ", " | ", "==>", "-->", " v ",
]

test "the rules hold on scraps of tables" {
  set_time_limit(120s)
  for seed in 0..10_000 {
    var rng = random.new(u64(seed))
    rows = List.filled_by(5, _ => List.filled_by(4, _ => pick(edit rng, table_scraps)).join(""))
    check_rules(rows.join("\n"))
  }
}

test "the rules hold on scribbles with equals signs" {
  set_time_limit(120s)
  palette = each("   =====--|||+++av>", " ===||++", "  ====-||++│┌┘├┬a")
  for seed in 0..2000 {
    var rng = random.new(u64(seed))
    check_rules(scribble(edit rng, palette, 5, 12).join("\n"))
  }
}

// If `to_drawn`'s check of its own answer failed, the arrow would stay typed.
test "scribbles and repeated patterns don't affect the paragraphs around them" (seed: u32) {
  set_time_limit(120s)
  var rng = random.new(seed)
  for palette in palettes {
    (rows, columns) = (1 + rng.below(4), 1 + rng.below(6))
    pattern = scribble(edit rng, palette, rows, columns).map(row => row.repeat(10)).join("\n")
    paragraphs = [scribble(edit rng, palette, 4, 16).join("\n"), pattern]
    drawn = paragraphs.map(paragraph => to_drawn(paragraph).text)
    expect to_drawn("{paragraphs.join("\n\n")}\n\na --> b").text
      == "{drawn.join("\n\n")}\n\na ──► b"
  }
}

// The claim about redrawing covers only what `to_drawn` returned, and not what was drawn by hand.
test "a diagram that has nothing left typed stays as it is" (seed: u32) {
  var rng = random.new(seed)
  text = scribble(edit rng, "   aa───││┌┐└┘├┤┬┴┼╶╷▲▼◄►", 8, 16).join("\n")
  expect to_drawn(text).text == text
}

test "a v doesn't become an arrowhead once the line beside it has turned away" {
  check_rules("  |  ||\n  +---v\n   || +<---a")
}

test "a plus sign doesn't become a joint once the one beside it is drawn" {
  check_rules("  ││\n ├++--\n  ▼\n--+--\n  |")
}

test "a drawn arrowhead isn't part of a branch's name" { check_rules("     +--\n|-- a▼") }

test "a trunk ends at an arrowhead, even if a branch follows" { check_rules(".\n+->-v\nv\n`-   a") }

test "a first branch may be under the right half of a wide character" { check_rules("日\n +-- a") }

test "a trunk may end in a branch that was drawn with a loose arm" {
  check_rules("app\n+-- a\n├── b")
}

test "a line that an arrow points at isn't a parent's name" { check_rules("--<---\n+-- a") }

test "a corner that turns left isn't a branch" { check_rules("app\n+-- a\n┘── b") }

test "a caret doesn't become an arrowhead by being a parent" { check_rules("+--\n^\n+- a") }

test "any text beside a box keeps its place" (label: Text) {
  text = "+--+{label}\n|  |{label}-->\n+--+"
  expect Page.of(to_drawn(text).text).starts == Page.of(text).starts
}

test "a branch doesn't keep its arm up to a mark that's later drawn without one down" {
  check_rules("`\n`-aa\n\\- `- a")
}

test "a junction is put right when a later pass draws the marks around it" {
  text = each(
    "+- a | a\n   --+-a\n     ||",
    "       a\n       |- a\n|-    a|a\n       +---    a\n          |",
    "+--\n^\n`-- a",
    "   |-+\n---' ^ a\n     |",
    "+-|-    a\na `-a --+",
    "--+- a----a\n       |- a",
    "       |\n      |--++\n|-   a|a",
    "     a\n     +--     a\n+-  a| a\n -+--+a",
    "      a\n `-a  +--    a\n-+-- a| a\n     -+-- a\n      +-",
    "a\n`-a --+\n +- a\n|",
    "|\n--+-a\n   +- a|\n-|   |",
  )
  check_rules(text)
}

test "a branch doesn't keep its arm up if its name is later drawn as a rule" {
  text = each(
    " v ==>| a|==\n+  |---->+==\n|--+==|     \n|  === | ===\n|     +   | ",
    "+  +---->|--\n+--|--+==|  \n      +==-->\n v +==+==+==\n|  +--==>+--",
    " |  v |==+--\n| a+==+--+  \n============\n===+=+|==|--\n|--+=====|  ",
    "-┌ ==┘┘| ┘ =\n=┘||==+-=┬┬+\n+┘= ==│++-==\n┌-a +│=┌a+|a\n|-┬| +┘+==│=",
  )
  check_rules(text)
}

test "a trunk is judged as it will be drawn, and so are the marks beside it" {
  text = each(
    "  │ |\n┌-┌+|--\n  ├",
    "a\n+- a\n`-\n`-a\n+- a",
    "a\n+- a\n`-a\n`-a\n+- a",
    " a\n |- a\n \\-a\n-+",
    "  a\n  |- a\n->'---",
    "a\n`- a\nv\n|-",
    "a\n+-- a\n+-5",
    "+ ─\n│─a\n├- a",
    "+- a\n  +-a | a\n  +-+-|- a\n    ||",
    "+ --+\n|- a |\n||- a",
  )
  check_rules(text)
}

test "a trunk doesn't reach up to a name if an arrow enters it at a wall's plus sign" {
  check_rules("+ a     |a|a+<--\n| v |a|a|a||-->+\n| v +-->-->++a+-\n|a||-->+|a|||a|a")
}
