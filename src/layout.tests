fn column_of_bar(line: Str, tab_width: TabWidth = 8) -> Int? {
  lay_out(line, tab_width).rows[0].find('|')
}

test "columns are counted as a terminal shows them" {
  expect column_of_bar("ab|") == 2
  expect column_of_bar("日本|") == 4
  expect column_of_bar("e\u{301}|") == 1
  expect column_of_bar("\u{feff}|") == 0
  expect column_of_bar("👩\u{200d}🔬|") == 2
}

test "a tab reaches the next tab stop" {
  expect column_of_bar("\t|") == 8
  expect column_of_bar("abc\t|", 4) == 4
  expect column_of_bar("abcd\t|", 4) == 8
}

test "everything off the page is blank" {
  spot = Spot { row: each(-1, 0, 1), column: each(-1, 1) }
  expect lay_out("x", 8).at(spot) == ' '
}

test "a mark with an accent isn't read as that mark" {
  expect lay_out("v\u{303}-\u{301}", 8).rows[0] == ['x', '?']
}

test "a replacement lands on its display column" {
  text = "日a\r\n\tb\nxyzw"
  chars = lay_out(text, 2)
  rewritten = rewrite(text, 2, chars, spot => if spot.column == 2 { '#' } else { chars.at(spot) })
  expect rewritten == "日#\r\n\t#\nxy#w"
}

test "a text with no replacements is copied exactly" (text: Text, tab_width: TabWidth) {
  chars = lay_out(text, tab_width)
  expect rewrite(text, tab_width, chars, spot => chars.at(spot)) == text
}

test "a row has the columns of the library's graphemes" (text: Text) {
  line = text.replace("\n", "").replace("\t", "")
  rows = lay_out("{line}\r\n{line}", 8).rows
  columns = unicode.graphemes(line).map(grapheme => unicode.display_width(grapheme)).sum()
  expect rows.map(row => row.size) == [columns, columns]
}
