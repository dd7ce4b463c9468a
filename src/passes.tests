import ./layout { lay_out }

// If each pass settled only the next copy of a pattern, a long one would be left as it was typed.
// These all did that once.
test "a repeated pattern is settled all at once" {
  text = each(
    "  |--\n -+- \n-|<-a\n".repeat(20),
    " || \n----\n".repeat(20),
    "----- -+\n|-|+|-|-\n".repeat(20),
    "^ >v\n+-v+\n".repeat(20),
    "a".repeat(80) + "\n" + "|`-a".repeat(20),
    "|\n+\n`- a\n".repeat(20),
    "|    ".repeat(20) + "\n" + "`--  ".repeat(20),
    [" ^->", "-- `", "`+  "].map(row => row.repeat(20)).join("\n"),
    ["a ||-", "`--- "].map(row => row.repeat(20)).join("\n"),
  )

  typed = lay_out(text, 8)
  drawing = draw(typed)
  expect drawing.is_finished and drawing.chars == redraw_once(redraw_once(typed).chars).chars
}

test "a drawn line may settle a mark beside it" {
  typed = lay_out("--|+\n|+|", 8)
  expect redraw_once(typed).chars == lay_out("──┐+\n|+│", 8)
  expect draw(typed).chars == lay_out("┌─┐+\n│+│", 8)
}
