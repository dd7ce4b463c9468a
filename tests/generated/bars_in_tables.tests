// Fills tables with labels whose bars often line up, and draws them without the package's help.

import random
import ../helpers/choices { pick }
import ../helpers/expectations { expect_drawn_as }
import ../helpers/rows { Row, doubled, drawn_text, indented, typed_text }

// The bars in these are well clear of the cell's corners, so none could have missed one.
const labels: List<Text> = [
  " R|W   ", " R|X   ", "ab|c|d ", "a || b ", " x||y  ", "  ||   ", " -a|-l ", "i--|j  ", "C++|C  ",
  "日|本  ", "  V    ", "  ^    ", " a+b   ", "my-app ", "       ",
]

// A floor's marks at its left end, at its inner walls and at its right end, typed and then drawn.
data Floor { typed: Text, drawn: Text }

const tops: List<Floor> = [
  Floor { typed: "+++", drawn: "┌┬┐" },
  Floor { typed: ".+.", drawn: "┌┬┐" },
]

const bottoms: List<Floor> = [
  Floor { typed: "+++", drawn: "└┴┘" },
  Floor { typed: "'+'", drawn: "└┴┘" },
]

fn rule(marks: Str, line: Str, columns: Int) -> Text {
  chars = marks.char_list()
  "{chars[0]}{List.filled(columns, line.repeat(7)).join("{chars[1]}")}{chars[2]}"
}

fn floor(edit rng: random.Rng, marks: Floor, columns: Int) -> Row {
  row = Row { typed: rule(marks.typed, "-", columns), drawn: rule(marks.drawn, "─", columns) }
  if marks.typed != "+++" or rng.below(3) > 0 { return row }
  Row { typed: doubled(row.typed), drawn: doubled(row.drawn) }
}

fn bordered_table(edit rng: random.Rng) -> List<Row> {
  (columns, bands) = (1 + rng.below(3), 1 + rng.below(3))
  top = pick(edit rng, tops)
  var rows: List<Row> = [floor(edit rng, top, columns)]
  for band in 1..=bands {
    for _ in 0..=rng.below(4) {
      cells = List.filled_by(columns, _ => pick(edit rng, labels))
      rows.push(Row { typed: "|{cells.join("|")}|", drawn: "│{cells.join("│")}│" })
    }

    marks = if band == bands {
      pick(edit rng, bottoms)
    } else {
      Floor { typed: "+++", drawn: "├┼┤" }
    }

    rows.push(floor(edit rng, marks, columns))
  }

  rows
}

fn in_titled_box(rows: [Row]) -> List<Row> {
  width = rows[0].typed.size
  (top, bottom) = ("- T ".pad_end(width + 2, '-'), "-".repeat(width + 2))
  ends = [("+{top}+", "┌{top}┐"), ("+{bottom}+", "└{bottom}┘")].map(((typed, drawn)) => Row {
    typed,
    drawn: drawn.replace("-", "─"),
  })

  ends[..1]
    + rows.map(row => Row { typed: "| {row.typed} |", drawn: "│ {row.drawn} │" })
    + ends[1..]
}

test "a table has just the walls that it was given, and its labels are kept" (seed: u32) {
  set_time_limit(120s)
  var rng = random.new(seed)
  for _ in 0..10 {
    var rows = bordered_table(edit rng)
    if rng.below(3) == 0 { rows = in_titled_box(rows) }
    rows = indented(rows, pick(edit rng, ["", "// ", "note "]))

    // Some of its rows may have been drawn already.
    mixed = rows.map(row => pick(edit rng, [row.typed, row.drawn])).join("\n")
    for text in [typed_text(rows), mixed] { expect_drawn_as(text, drawn_text(rows)) }
  }
}
