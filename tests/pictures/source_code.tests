import redraw { Kind, Pair, Quote, Syntax, dashes, hashes, slashes, to_drawn }
import ../helpers/expectations { expect_arrows, expect_redrawn, expect_typed }

test "only comments are redrawn" {
  picture = [
    `while (x --> 0) {  // x --> 0 ¦ while (x --> 0) {  // x ──► 0`,
    `  s = "// a --> b";           ¦   s = "// a --> b";`,
    `  t = "\" // --> ";           ¦   t = "\" // --> ";`,
    `}                             ¦ }`,
    `/* +---+                      ¦ /* ┌───┐`,
    ` * | a |--> b                 ¦  * │ a ├──► b`,
    ` * +---+ */ y-->z;            ¦  * └───┘ */ y-->z;`,
  ]
  expect_redrawn(picture.join("\n"), kind: :source(slashes()))
}

test "code never joins a line, and a near miss has its place in the whole file" {
  picture = """
    a = 1;  // +-----+  ¦ a = 1;  // ┌─────+
    b = 2;  // | one  | ¦ b = 2;  // │ one  |
    c = 3;  // +-----+  ¦ c = 3;  // └─────+
                        ¦
    // +-----+          ¦ // ┌─────┐
    // |     |          ¦ // │     │
    // +--+--+          ¦ // └─────┘
       x  |= 1;         ¦    x  |= 1;
    """
  expect_redrawn(picture, "2:19 by 1:18, 2:19 by 3:18", :source(slashes()))
}

test "code keeps its width, with tabs, wide characters and accents" {
  typed = "\t日e\u{301}# +-+\r\n1234567# | |\r\n\t\t# a\r\n"
  expect to_drawn(typed, 4, :source(hashes())).text
    == "\t日e\u{301}# ┌─┐\r\n1234567# │ │\r\n\t\t# a\r\n"
}

test "only comments are typed back" {
  expect_typed(`s = "└─►";  // └─► ¦ s = "└─►";  // +->`, :source(slashes()))
}

test "nothing opens inside a comment or a string" {
  text = each("// /* @\n%", "/* // */ %", "// it's @", "/* \" */ % // @", "'/*' %", "`\n// %\n` %")
  expect_arrows(text, :source(slashes()))
}

test "a comment's marks don't overlap" { expect_arrows("/*/ @ */ % /**/ %", :source(slashes())) }

test "what's never closed runs to the end of the text, or of its row" {
  expect_arrows(
    each("/* @\n@", "` %\n// %", "\" // %\n// @", "' /* %\r\n% // @"),
    :source(slashes()),
  )
  expect_arrows(each("'\n-- %", "\"\n-- %", "/*\n@"), :source(dashes()))
}

test "a backslash protects the next character, even a row's end" {
  text = each(`"\" // %" // @`, `"\\" // @`, "'\\\n// %' // @", "'\\\r\n// %' // @", "// @\n'\\")
  expect_arrows(text, :source(slashes()))
}

test "a backslash protects nothing in a comment, or in a quote with no escapes" {
  expect_arrows(each("// \\\n%", `/* \*/ %`), :source(slashes()))
  expect_arrows(`'\' -- @`, :source(dashes()))
}

test "a doubled quote doesn't end its string early" {
  picture = "select 'it''s -- a --> b' -- a --> b ¦ select 'it''s -- a --> b' -- a ──► b"
  expect_redrawn(picture, kind: :source(dashes()))
}

test "comments don't nest" {
  picture = "/* /* a --> b */ x --> 0 */ ¦ /* /* a ──► b */ x --> 0 */"
  expect_redrawn(picture, kind: :source(slashes()))
}

test "the longest mark at a place wins, whatever their order" {
  expect_arrows(each("'''\n# %\n''' # @", `""" " # % """ # @`, "'' # @"), :source(hashes()))

  lua = Syntax { row_comments: ["--"], enclosed_comments: [Pair { open: "--[[", close: "]]" }] }
  expect_arrows("--[[ @\n@ ]] x\n--[ ]] @", :source(lua))
}

test "a row comment's mark takes in repeats of its last character" {
  expect_redrawn("-----> b ¦ -----> b", kind: :source(dashes()))
  expect_redrawn("-+++--> b ¦ -+++──► b", kind: :source(Syntax { row_comments: ["-+"] }))
}

test "an empty mark is ignored" {
  syntax = Syntax {
    row_comments: ["", "#"],
    enclosed_comments: [Pair { open: "", close: ")" }, Pair { open: "(", close: "" }],
    quotes: [Quote { mark: "", spans_rows: true, has_escapes: true }],
  }

  expect_arrows("% ( % ) % # @\n%", :source(syntax))
  expect_arrows("% # %", :source(Syntax {}))
}

test "a mark may be any text" {
  pair = Pair { open: "«", close: "»" }
  expect_arrows("% « @ » % ⍝ @", :source(Syntax { row_comments: ["⍝"], enclosed_comments: [pair] }))
}
