// Small grids and random scribbles, which have no known answer and so are left to the judges.

import random
import redraw { to_drawn }
import unicode
import ../helpers/choices { pick }
import ../helpers/pages { Page }
import ../judges/rules { check_rules }

test "the rules hold on every small grid" {
  set_time_limit(120s)
  marks = [" ", "-", "|", "+", "v"]
  for number in 0..5.pow(6) {
    grid = List.filled_by(6, place => marks[number / 5.pow(place) % 5])
    for width in [2, 3] {
      check_rules(grid.chunks(width).map(row => row.join("")).join("\n"))
    }
  }
}

const palettes: List<Text> = [
  "  --|+",
  "   ----||++av^<>",
  "    -----|||++a5vV^<>`.,'/\\",
  "      ----|++`\\aaa",
  "     aaa5---|+",
  "    aav||",
  "   ---||++v>─│┌┘├┬▼\t日e\u{301}",
]

fn scribble(edit rng: random.Rng, palette: Str, rows: Int, columns: Int) -> List<Text> {
  marks = unicode.graphemes(palette).list()
  List.filled_by(rows, _ => List.filled_by(columns, _ => pick(edit rng, marks)).join(""))
}

test "the rules hold on scribbles" (seed: u32) {
  set_time_limit(120s)
  var rng = random.new(seed)
  for palette in palettes {
    check_rules(scribble(edit rng, palette, 8, 16).join("\n") + "\n")
  }
}

// These pass for a branch or its name in one pass, and for a line in the next.
const scraps: List<Text> = [
  " ", "  ", "  ", "  ", "+", "^", "--+", "--+", "+-- ", "`- a", "`-a", "\\- a", "-+-- a|a",
]

test "the rules hold on scraps of trees" {
  set_time_limit(120s)
  for seed in 0..10_000 {
    var rng = random.new(u64(seed))
    rows = List.filled_by(5, _ => List.filled_by(5, _ => pick(edit rng, scraps)).join(""))
    check_rules(rows.join("\n"))
  }
}

const table_scraps: List<Text> = [
  "+==", "+==", "+==", "|==", "+--", "+--", "|--", "|  ", "|  ", "| a", "|a ", "   ", "===", "+=+",
  "+  ", " | ", "==>", "-->", " v ",
]

test "the rules hold on scraps of tables" {
  set_time_limit(120s)
  for seed in 0..10_000 {
    var rng = random.new(u64(seed))
    rows = List.filled_by(5, _ => List.filled_by(4, _ => pick(edit rng, table_scraps)).join(""))
    check_rules(rows.join("\n"))
  }
}

test "the rules hold on scribbles with equals signs" {
  set_time_limit(120s)
  palette = each("   =====--|||+++av>", " ===||++", "  ====-||++│┌┘├┬a")
  for seed in 0..2000 {
    var rng = random.new(u64(seed))
    check_rules(scribble(edit rng, palette, 5, 12).join("\n"))
  }
}

// If `to_drawn`'s check of its own answer failed, the arrow would stay typed.
test "scribbles and repeated patterns don't affect the paragraphs around them" (seed: u32) {
  set_time_limit(120s)
  var rng = random.new(seed)
  for palette in palettes {
    (rows, columns) = (1 + rng.below(4), 1 + rng.below(6))
    pattern = scribble(edit rng, palette, rows, columns).map(row => row.repeat(10)).join("\n")
    paragraphs = [scribble(edit rng, palette, 4, 16).join("\n"), pattern]
    drawn = paragraphs.map(paragraph => to_drawn(paragraph).text)
    expect to_drawn("{paragraphs.join("\n\n")}\n\na --> b").text
      == "{drawn.join("\n\n")}\n\na ──► b"
  }
}

// The claim about redrawing covers only what `to_drawn` returned, and not what was drawn by hand.
test "a diagram that has nothing left typed stays as it is" (seed: u32) {
  var rng = random.new(seed)
  text = scribble(edit rng, "   aa───││┌┐└┘├┤┬┴┼╶╷▲▼◄►", 8, 16).join("\n")
  expect to_drawn(text).text == text
}

test "any text beside a box keeps its place" (label: Text) {
  text = "+--+{label}\n|  |{label}-->\n+--+"
  expect Page.of(to_drawn(text).text).starts == Page.of(text).starts
}
