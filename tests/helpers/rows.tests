// Rows that a generator writes both ways, without the package's help.

// `name` is the text at the row's end, if it's a tree's.
pub data Row { typed: Text = "", drawn: Text = "", name: Text = "" }

// Returns a row of text, which is the same both ways.
pub fn Row.of(text: Str) -> Row { Row { typed: text, drawn: text } }

pub fn Row.after(self, typed: Str, drawn: Str) -> Row {
  Row { ..self, typed: typed + @typed, drawn: drawn + @drawn }
}

pub fn Row.add(edit self, typed: Str, drawn: Str) {
  @typed.add(typed)
  @drawn.add(drawn)
}

// Any bars in the indent are trunks.
pub fn indented(rows: [Row], indent: Str) -> List<Row> {
  rows.map(row => row.after(indent, indent.replace("|", "│")))
}

pub fn typed_text(rows: [Row]) -> Text { rows.map(row => row.typed).join("\n") }
pub fn drawn_text(rows: [Row]) -> Text { rows.map(row => row.drawn).join("\n") }

// Returns the row with its horizontal lines doubled, whether they're typed or drawn.
pub fn doubled(row: Str) -> Text { swapped(row, "-─┌┬┐├┼┤└┴┘", "=═╒╤╕╞╪╡╘╧╛") }

// Returns the text with its drawn double lines made single.
pub fn undoubled(text: Str) -> Text { swapped(text, "═╒╤╕╞╪╡╘╧╛", "─┌┬┐├┼┤└┴┘") }

fn swapped(text: Str, from: Str, to: Str) -> Text {
  (olds, news) = (from.char_list(), to.char_list())
  Text.from_chars(text.char_list().map(char => olds.find(char).map(at => news[at]) else char))
}
