import redraw { to_drawn }
import ../helpers/expectations { expect_redrawn, expect_unchanged }

test "underlines, rules and front matter are left alone" {
  expect_unchanged(each("Heading\n-------\n", "a\n\n  ----------  \n\nb", "---\ntitle: x\n---"))
}

test "a Markdown table is left alone" {
  expect_unchanged(
    each(
      "| name | size |\n|------|------|\n| a    | 1    |",
      "Sizes:\nname | size\n:--- | ----:\na --> b | 1",
      "/// | name | size |\n/// | ---- | ---- |",
    )
  )
}

test "a table with a border is a diagram" {
  expect_redrawn("""
    +---+---+  ¦ ┌───┬───┐
    | a | b |  ¦ │ a │ b │
    |---|---|  ¦ ├───┼───┤
    | 1 | 2 |  ¦ │ 1 │ 2 │
    +---+---+  ¦ └───┴───┘
    """)
}

test "the end of an HTML comment isn't an arrow" {
  expect_redrawn("""
    <!-- note --> a --> b  ¦ <!-- note --> a ──► b
    <!----- a long         ¦ <!----- a long
    one ----->             ¦ one ----->
    """)
}

test "the end of an empty HTML comment isn't an arrow" {
  expect_redrawn("<!-->--> <!----> ¦ <!-->──► <!---->")
}

test "a quoted opening of a comment doesn't spoil a diagram in a later paragraph" {
  (quote, gap) = (each("`", "'", "\""), each("\n\n", "\r\n \t\r\n"))
  prose = "Write {quote}<!--{quote} to open a comment.{gap}"
  expect to_drawn("{prose}+---+     +---+\n| a |---->| b |\n+---+     +---+").text
    == "{prose}┌───┐     ┌───┐\n│ a ├────►│ b │\n└───┘     └───┘"
}

test "an HTML comment whose opening is quoted is still closed in its own paragraph" {
  expect_unchanged("Write `<!--` to open and{each(" ", "\n")}`-->` to close.")
  expect_redrawn("`<!--` and `-->` a --> b ¦ `<!--` and `-->` a ──► b")
}

test "an unquoted HTML comment spans paragraphs, whatever is quoted before it or in it" {
  start = each("<!-- start", "` <!-- start", "`<!--` and <!-- start", "<!-- a `<!--` b")
  expect_unchanged("{start}\n\nend -->")
}

test "a Markdown table is left alone whatever is written above it" {
  above = each("## C++ options", "Use --all:", "# a | b", "Options\n-------")
  expect_unchanged("{above}\n| a | b |\n|---|---|\n| 1 | 2 |")
}

test "a Markdown table needs no words in its header" {
  expect_unchanged("{each("|   |   |", "| ✓ | ✗ |")}\n|---|---|\n| 1 | 2 |")
}

test "a Markdown table is left alone after a semicolon or a percent sign" {
  mark = each(";", "%")
  expect_unchanged("{mark} | a | b |\n{mark} |---|---|\n{mark} | 1 | 2 |")
}

test "a row of hyphens and bars isn't a table's if a line comes down to the row above it" {
  expect_redrawn("""
    Sizes      ¦ Sizes
    ---------  ¦ ┌───┬───┐
    | a | b |  ¦ │ a │ b │
    |---|---|  ¦ ├───┼───┤
    | 1 | 2 |  ¦ │ 1 │ 2 │
    ---------  ¦ └───┴───┘
               ¦
    |    |     ¦ │    │
    | hi |     ¦ │ hi │
    |----|     ¦ ├────┤
    |    |     ¦ │    │
    """)
}

test "a row of hyphens and bars isn't a table's in a stack that's open at the top" {
  expect_redrawn("""
    |      |  ¦ │      │
    |------|  ¦ ├──────┤
    | heap |  ¦ │ heap │
    |------|  ¦ └──────┘
    """)
}

test "drawing an arrow above a Markdown table doesn't make the table a box" {
  expect_redrawn("""
    a  --> b   ¦ a  ──► b
    | a | b |  ¦ | a | b |
    |---|---|  ¦ |---|---|
    """)
}

test "an underlined heading is left alone in a comment or a quotation" {
  margin = each("/// ", " * ", "> ")
  expect_unchanged("{margin}Heading\n{margin}-------")
}

test "a heading's underline isn't joined to a tree below it" {
  expect_redrawn("""
    Files  ¦ Files
    -----  ¦ -----
    |-- a  ¦ ┌── a
    `-- b  ¦ └── b
    """)
}

test "a rule isn't an underline if it's the top of a box, or if lines come down to it" {
  expect_redrawn("""
    Caption  ¦ Caption
    -------  ¦ ┌─────┐
    | a-b |  ¦ │ a-b │
    -------  ¦ └─────┘
             ¦
    |     |  ¦ │     │
    v     v  ¦ ▼     ▼
    -------  ¦ ───┬───
       |     ¦    │
       |     ¦    │
    """)
}

test "a row whose wall is drawn already isn't a Markdown table's header" {
  expect_redrawn("""
    ┌──    ¦ ┌──
    │ a|b  ¦ │ a│b
    |--|   ¦ └──┘
    """)
}

test "a bar in the sentence above a Markdown table doesn't carry its column on" {
  expect_unchanged("cat | sort\none | two\n-|-------\n1 | 2")
}
