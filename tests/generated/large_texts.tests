import redraw { Kind, Pair, Syntax, slashes, to_drawn, to_typed }
import ../helpers/expectations { listed }

test "very long lines are traced" {
  set_time_limit(120s)
  length = 100_000
  expect to_drawn("{"-".repeat(length)}>").text == "{"─".repeat(length)}►"
  expect to_drawn("{"|\n".repeat(length)}v").text == "{"│\n".repeat(length)}▼"
}

test "every near miss of a long table is reported" {
  set_time_limit(120s)
  expect to_drawn("+---+\n| a  |\n".repeat(10_000) + "+---+").near_misses.size == 20_000
}

test "very wide and very long tables get their double rules" {
  set_time_limit(120s)
  (rule, blank) = ("+=".repeat(50_000), " ".repeat(99_999))
  line = "═".repeat(99_999)
  expect to_drawn("{rule}+\n|{blank}|\n{rule}+").text == "╒{line}╕\n│{blank}│\n╘{line}╛"

  // Each of these is in the box only because the one below it is.
  expect to_drawn("{"|==|\n".repeat(50_000)}+--+").text == "╒══╕\n{"╞══╡\n".repeat(49_999)}└──┘"
}

test "very long and very deep trees are drawn" {
  set_time_limit(120s)
  expect to_drawn("a\n{"|-b\n".repeat(50_000)}`-c").text == "a\n{"├─b\n".repeat(50_000)}└─c"

  var typed = "a", drawn = "a"
  for depth in 0..300 {
    typed.add("\n{"  ".repeat(depth)}`-- a")
    drawn.add("\n{"  ".repeat(depth)}{if depth < 299 { "└─┐" } else { "└──" }} a")
  }

  expect to_drawn(typed).text == drawn
}

test "many siblings that have children are drawn, and so are many trees side by side" {
  set_time_limit(120s)
  expect to_drawn("a\n{"|-+ b\n| +-- c\n".repeat(20_000)}`-- d").text
    == "a\n{"├─┐ b\n│ └── c\n".repeat(20_000)}└── d"

  (typed, drawn) = (["+-- a ", "|     ", "+-- b "], ["┌── a ", "│     ", "└── b "])
  expect to_drawn(typed.map(row => row.repeat(20_000)).join("\n")).text
    == drawn.map(row => row.repeat(20_000)).join("\n")
}

test "a long row of last branches is drawn" {
  set_time_limit(120s)
  drawn = to_drawn([" ^->", "-- `", "`+  "].map(row => row.repeat(3600)).join("\n"))
  expect drawn.text.lines()[1] == "--{" ╶──".repeat(3599)} `"
}

// Each pass draws one more copy of this, apart from the last, whose line is too short.
fn slow_pattern(copies: Int) -> Text {
  ["^`|^^", "-+`-+"].map(row => row.repeat(copies)).join("\n")
}

test "a pattern that takes a pass for each copy is drawn, up to a limit" {
  expect to_drawn(slow_pattern(32)).text.count("└") == 31
  expect to_drawn(slow_pattern(33)).text == slow_pattern(33)
}

test "a pattern that needs too many passes leaves only its own paragraph typed" {
  set_time_limit(120s)
  (pattern, gap) = (slow_pattern(1000), each("\n\n", "\r\n \t\r\n"))
  redrawn = to_drawn(["a --> b", pattern, "+--+\n|a  |", pattern].join(gap))
  expect redrawn.text == ["a ──► b", pattern, "┌──+\n│a  |", pattern].join(gap)
  expect listed(redrawn.near_misses) == "7:5 by 6:4"
  expect to_drawn(redrawn.text) == redrawn
}

test "a long file of short comments or blocks is drawn, and typed back" {
  set_time_limit(120s)
  (kind, unit) = each((Kind.source(slashes()), "/*-->*/"), (Kind.markdown, "\t-->\n\n"))
  typed = unit.repeat(50_000)
  drawn = to_drawn(typed, kind: kind).text
  expect drawn == typed.replace("-->", "──►") and to_typed(drawn, kind: kind) == typed
}

// Each of these would open a comment that runs to the end of the text.
test "a long file of comments that have to stay drawn is typed back" {
  set_time_limit(120s)
  syntax = Syntax { row_comments: ["#"], enclosed_comments: [Pair { open: "#|", close: "|#" }] }
  drawn = "#│\n".repeat(100_000)
  expect to_typed("{drawn}# │", kind: :source(syntax)) == "{drawn}# |"
}
