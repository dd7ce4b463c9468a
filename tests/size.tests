import redraw { to_drawn }

test "very long lines are traced" {
  set_time_limit(120s)
  length = 100_000
  expect to_drawn("{"-".repeat(length)}>").text == "{"─".repeat(length)}►"
  expect to_drawn("{"|\n".repeat(length)}v").text == "{"│\n".repeat(length)}▼"
}

test "every near miss of a long table is reported" {
  set_time_limit(120s)
  expect to_drawn("+---+\n| a  |\n".repeat(10_000) + "+---+").near_misses.size == 20_000
}

test "very long and very deep trees are drawn" {
  set_time_limit(120s)
  expect to_drawn("a\n{"|-b\n".repeat(50_000)}`-c").text == "a\n{"├─b\n".repeat(50_000)}└─c"

  var typed = "a", drawn = "a"
  for depth in 0..300 {
    typed.add("\n{"  ".repeat(depth)}`-- a")
    drawn.add("\n{"  ".repeat(depth)}{if depth < 299 { "└─┐" } else { "└──" }} a")
  }

  expect to_drawn(typed).text == drawn
}
