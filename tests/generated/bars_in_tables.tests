// Fills tables with labels whose bars often line up, and draws them without the package's help.

import random
import redraw { Redrawn, to_drawn }
import ../helpers/expectations { doubled }

// The bars in these are well clear of the cell's corners, so none could have missed one.
const labels: List<Text> = [
  " R|W   ", " R|X   ", "ab|c|d ", "a || b ", " x||y  ", "  ||   ", " -a|-l ", "i--|j  ", "C++|C  ",
  "日|本  ", "  V    ", "  ^    ", " a+b   ", "my-app ", "       ",
]

// A floor's marks at its left end, at its inner walls and at its right end, typed and then drawn.
data Floor { typed: Text, drawn: Text }

const tops: List<Floor> = [
  Floor { typed: "+++", drawn: "┌┬┐" },
  Floor { typed: ".+.", drawn: "┌┬┐" },
]

const bottoms: List<Floor> = [
  Floor { typed: "+++", drawn: "└┴┘" },
  Floor { typed: "'+'", drawn: "└┴┘" },
]

data Row { typed: Text, drawn: Text }

fn pick<T: Copy>(edit rng: random.Rng, choices: [T]) -> T { choices[rng.below(choices.size)] }

fn rule(marks: Str, line: Str, columns: Int) -> Text {
  chars = marks.char_list()
  "{chars[0]}{List.filled(columns, line.repeat(7)).join("{chars[1]}")}{chars[2]}"
}

fn floor(edit rng: random.Rng, marks: Floor, columns: Int) -> Row {
  row = Row { typed: rule(marks.typed, "-", columns), drawn: rule(marks.drawn, "─", columns) }
  if marks.typed != "+++" or rng.below(3) > 0 { return row }
  Row { typed: doubled(row.typed), drawn: doubled(row.drawn) }
}

fn bordered_table(edit rng: random.Rng) -> List<Row> {
  (columns, bands) = (1 + rng.below(3), 1 + rng.below(3))
  top = pick(edit rng, tops)
  var rows: List<Row> = [floor(edit rng, top, columns)]
  for band in 1..=bands {
    for _ in 0..=rng.below(4) {
      cells = List.filled_by(columns, _ => pick(edit rng, labels))
      rows.push(Row { typed: "|{cells.join("|")}|", drawn: "│{cells.join("│")}│" })
    }

    marks = if band == bands {
      pick(edit rng, bottoms)
    } else {
      Floor { typed: "+++", drawn: "├┼┤" }
    }

    rows.push(floor(edit rng, marks, columns))
  }

  rows
}

fn in_titled_box(rows: [Row]) -> List<Row> {
  width = rows[0].typed.size
  (top, bottom) = ("- T ".pad_end(width + 2, '-'), "-".repeat(width + 2))
  ends = [("+{top}+", "┌{top}┐"), ("+{bottom}+", "└{bottom}┘")].map(((typed, drawn)) => Row {
    typed,
    drawn: drawn.replace("-", "─"),
  })

  ends[..1]
    + rows.map(row => Row { typed: "| {row.typed} |", drawn: "│ {row.drawn} │" })
    + ends[1..]
}

test "a table has just the walls that it was given, and its labels are kept" (seed: u32) {
  set_time_limit(120s)
  var rng = random.new(seed)
  for _ in 0..10 {
    var rows = bordered_table(edit rng)
    if rng.below(3) == 0 { rows = in_titled_box(rows) }
    margin = pick(edit rng, ["", "// ", "note "])
    typed = rows.map(row => margin + row.typed).join("\n")
    expected = Redrawn { text: rows.map(row => margin + row.drawn).join("\n"), near_misses: [] }

    // Some of its rows may have been drawn already.
    mixed = rows.map(row => margin + pick(edit rng, [row.typed, row.drawn])).join("\n")
    for text in [typed, mixed] { expect (text, to_drawn(text)) == (text, expected) }
  }
}
