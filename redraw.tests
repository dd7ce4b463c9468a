// If each pass settled only the next copy of a pattern, the time would grow with the text's square.
// These all did that once.
test "a repeated pattern is settled all at once" {
  text = each(
    "  |--\n -+- \n-|<-a\n".repeat(20),
    " || \n----\n".repeat(20),
    "----- -+\n|-|+|-|-\n".repeat(20),
    "^ >v\n+-v+\n".repeat(20),
    "a".repeat(80) + "\n" + "|`-a".repeat(20),
    "|\n+\n`- a\n".repeat(20),
    "|    ".repeat(20) + "\n" + "`--  ".repeat(20),
    [" ^->", "-- `", "`+  "].map(row => row.repeat(20)).join("\n"),
    ["a ||-", "`--- "].map(row => row.repeat(20)).join("\n"),
  )

  expect redraw_once(redraw_once(text, 8).text, 8).text == to_drawn(text).text
}

test "a drawn line may settle a mark beside it" {
  text = "--|+\n|+|"
  expect redraw_once(text, 8).text == "──┐+\n|+│"
  expect to_drawn(text).text == "┌─┐+\n│+│"
}
