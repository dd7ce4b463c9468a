import ./pictures { expect_redrawn, expect_unchanged }

test "underlines, rules and front matter are left alone" {
  expect_unchanged(each("Heading\n-------\n", "a\n\n  ----------  \n\nb", "---\ntitle: x\n---"))
}

test "a Markdown table is left alone" {
  expect_unchanged(
    each(
      "| name | size |\n|------|------|\n| a    | 1    |",
      "Sizes:\nname | size\n:--- | ----:\na --> b | 1",
      "/// | name | size |\n/// | ---- | ---- |",
    )
  )
}

test "a table with a border is a diagram" {
  expect_redrawn("""
    +---+---+  ¦ ┌───┬───┐
    | a | b |  ¦ │ a │ b │
    |---|---|  ¦ ├───┼───┤
    | 1 | 2 |  ¦ │ 1 │ 2 │
    +---+---+  ¦ └───┴───┘
    """)
}

test "the end of an HTML comment isn't an arrow" {
  expect_redrawn("""
    <!-- note --> a --> b  ¦ <!-- note --> a ──► b
    <!----- a long         ¦ <!----- a long
    one ----->             ¦ one ----->
    """)
}

test "nor is the end of an empty one" { expect_redrawn("<!-->--> <!----> ¦ <!-->──► <!---->") }
