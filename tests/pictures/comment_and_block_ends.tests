// Swapping a mark mustn't open or close a comment, a string or a block.

import redraw { Kind, Pair, Quote, Syntax, dashes, to_typed }
import ../helpers/expectations { expect_redrawn, expect_typed }

fn enclosed_by(open: Str, close: Str, row_comment: Str = "") -> Kind {
  :source(Syntax { row_comments: [row_comment], enclosed_comments: [Pair { open, close }] })
}

test "a comment stays drawn if typing it would close it early" {
  picture = """
    <!-- ┌───┐       ¦ <!-- ┌───┐
         │ a ├──► b  ¦      │ a ├──► b
         └───┘ -->   ¦      └───┘ -->
    <p>│</p>         ¦ <p>│</p>
    <!-- ┌───┐       ¦ <!-- +---+
         │ c │       ¦      | c |
         └───┘ -->   ¦      +---+ -->
    """
  expect_typed(picture, enclosed_by("<!--", "-->"))
}

test "a comment that's never closed stays drawn if typing it would close it" {
  expect_typed("<!-- a ──► ¦ <!-- a ──►", enclosed_by("<!--", "-->"))
}

test "a closing mark may be partly typed already" {
  expect_typed("(│ ─) -) (│ ─-) ¦ (│ ─) -) (| --)", enclosed_by("(", "-)"))
  expect_typed("(│ ─-- (│ -- ¦ (│ ─-- (| --", enclosed_by("(", "--"))
}

test "a double rule stays drawn if its equals signs would open or close a comment" {
  picture = "#══ a ¦ #══ a\n# ══ ¦ # ==\n#= ═# =# ¦ #= ═# =#"
  expect_typed(picture, enclosed_by("#=", "=#", "#"))
}

test "a row comment stays drawn if typing it would open another kind of comment, or a string" {
  expect_typed("#│ a ¦ #│ a\n# │ ¦ # |\n#│ ¦ #│", enclosed_by("#|", "|#", "#"))

  quote = Quote { mark: "#+", spans_rows: false, has_escapes: false }
  expect_typed("#┌─ ¦ #┌─\n#─┐ ¦ #-+", :source(Syntax { row_comments: ["#"], quotes: [quote] }))
}

test "a comment stays drawn if typing it would make a mark that overlaps either of its ends" {
  expect_typed("<!── a ¦ <!── a\n !── a ¦  !-- a", enclosed_by("<!--", "-->", "!"))

  pairs: List<Pair> = [Pair { open: "(", close: ")" }, Pair { open: "(-)(-)x", close: "x" }]
  expect_typed("(─)(─)x (─) ¦ (-)(─)x (-)", :source(Syntax { enclosed_comments: pairs }))
}

test "a comment is typed if that only makes its own mark longer" {
  expect_typed("--──► a ¦ ----> a", :source(dashes()))
}

test "a block stays drawn if typing it would make a fence that closes it" {
  end = each("\n```", "")
  expect to_typed("~~~\nabc\n└└└\n~~~\n```\nabc\n└└└{end}", kind: :markdown)
    == "~~~\nabc\n```\n~~~\n```\nabc\n└└└{end}"
}

test "an indented block stays drawn if typing it would make a fence that opens another" {
  picture = """
        abc   ¦     abc
        └└└ ─ ¦     └└└ ─
              ¦
        abc   ¦     abc
        └└  ─ ¦     ``  -
    """
  expect_typed(picture, :markdown)
}

// The backtick in its label is all that keeps the second row from being a fence.
test "a block stays typed if drawing it would make a fence, and the others are drawn" {
  picture = """
            |     ¦         |
        ``` `-- a ¦     ``` `-- a
                  ¦
        a --> b   ¦     a ──► b
    """
  expect_redrawn(picture, kind: :markdown)
}

test "a comment stays typed if drawing it would make its closing mark" {
  expect_redrawn("(a --> b) ¦ (a --> b)", kind: enclosed_by("(", "►"))
  expect_redrawn("(a --> b ► ¦ (a --> b ►\n ¦\n(a <-- b ¦ (a ◄── b", kind: enclosed_by("(", "►"))
}
