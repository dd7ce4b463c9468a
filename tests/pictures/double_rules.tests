// Rules of equals signs, and the double lines that they become.

import redraw { hashes, to_drawn }
import ../helpers/expectations { expect_redrawn, expect_unchanged }

test "a header's rule is double" {
  expect_redrawn("""
    +------+-------+  ¦ ┌──────┬───────┐
    | Name | Value |  ¦ │ Name │ Value │
    +======+=======+  ¦ ╞══════╪═══════╡
    | a    | 1     |  ¦ │ a    │ 1     │
    +------+-------+  ¦ └──────┴───────┘
    """)
}

test "a table's top and bottom may be double" {
  expect_redrawn("""
    +=====+=====+  ¦ ╒═════╤═════╕
    | in  | out |  ¦ │ in  │ out │
    +=====+=====+  ¦ ╞═════╪═════╡
    | 0   | 1   |  ¦ │ 0   │ 1   │
    +-----+-----+  ¦ ├─────┼─────┤
    | 1   | 0   |  ¦ │ 1   │ 0   │
    +=====+=====+  ¦ ╘═════╧═════╛
    """)
}

test "a box may have only double rules" {
  expect_redrawn("""
    +======+           ¦ ╒══════╕
    | core |---> disk  ¦ │ core ├───► disk
    +======+           ¦ ╘══════╛
    """)
}

test "cells beside a double rule may span two columns" {
  expect_redrawn("""
    +-----------+  ¦ ┌───────────┐
    | Totals    |  ¦ │ Totals    │
    +=====+=====+  ¦ ╞═════╤═════╡
    | 12  | 30  |  ¦ │ 12  │ 30  │
    +=====+=====+  ¦ ╞═════╧═════╡
    | 42        |  ¦ │ 42        │
    +-----------+  ¦ └───────────┘
    """)
}

test "a double rule may go from wall to wall" {
  expect_redrawn("""
    +----+------+  ¦ ┌────┬──────┐
    | id | name |  ¦ │ id │ name │
    |====|======|  ¦ ╞════╪══════╡
    | 7  | Ann  |  ¦ │ 7  │ Ann  │
    +----+------+  ¦ └────┴──────┘
    """)
}

test "a double rule is drawn in a comment, and not in the code" {
  picture = """
    # +-----+  ¦ # ┌─────┐
    # | key |  ¦ # │ key │
    # +=====+  ¦ # ╞═════╡
    # | a   |  ¦ # │ a   │
    # +-----+  ¦ # └─────┘
    n = 1      ¦ n = 1
    """
  expect_redrawn(picture, kind: :source(hashes()))
  expect_unchanged("+===+\n| a |\n+===+\n# ==== Parsing ====", :source(hashes()))
}

test "a double rule is drawn in a diagram block, and not in the prose" {
  (typed, drawn) = ("+===+\n| a |\n+===+", "╒═══╕\n│ a │\n╘═══╛")
  expect to_drawn("{typed}\n~~~\n{typed}\n~~~", kind: :markdown).text
    == "{typed}\n~~~\n{drawn}\n~~~"
}

test "a plus sign on a double line is double from side to side" {
  expect_redrawn("""
    +═══+═══+═══+  ¦ ╒═══╤═══════╕
    | a | b     |  ¦ │ a │ b     │
    +═══+---+---+  ¦ ╘═══╧───────┘
    """)
}

test "a plus sign that would be half a double line stays typed" { expect_unchanged("+═══ a") }

test "hyphens that carry a double line on stay single, even where a wall ends at the first" {
  expect_redrawn("""
    ═══--  ¦ ═══┬─
       |   ¦    │
       |   ¦    │
    """)
}

// The second child is in a Markdown table, which is only found after its parent is.
test "a branch's last hyphen matches a double line only if a child joins it" {
  expect_redrawn("""
    app          ¦ app
    `═-> a       ¦ ╘═╤► a
      `- b       ¦   └─ b
                 ¦
    app          ¦ app
    `═-> a       ¦ ╘═─► a
      |-- b      ¦   |-- b
      |---|---|  ¦   |---|---|
      `-- d      ¦   ╶── d
    """)
}

test "a line that's typed onto a double rule is joined to it" {
  expect_redrawn("""
    ╒═══════╕--> a  ¦ ╒═══╤═══╤──► a
    │   |   │       ¦ │   │   │
    │   |   │       ¦ │   │   │
    ╘═══╤═══╛       ¦ ╘═══╪═══╛
        │           ¦     │
    """)
}

test "a box that's double all round doesn't change, and nor does a junction with no double line" {
  expect_redrawn("""
    ╔═══╗  ╡--> a  ¦ ╔═══╗  ╡──► a
    ╚═══╝          ¦ ╚═══╝
      |            ¦   │
      v            ¦   ▼
    """)
}

test "a double rule that's in no box stays typed" {
  expect_unchanged(
    each(
      "+=====+",
      "Title\n=====",
      "a |====| b",
      "a+=+b\nc+=+d",
      "| a | b |\n|===|===|\n| 1 | 2 |",
      "===+===+===\n a | b | c\n===+===+===",
      "100% |====| a\n100% |====| b\n 50% |==  | c\n100% |====| d",
    )
  )
}

test "a double rule stays typed in a Markdown table, or under it" {
  expect_unchanged("| a | b |\n|---|---|\n| 1 | 2 |\n|===|===|\n| 3 | 4 |\n+===+===+")
}

test "a table with a double top isn't Markdown's" {
  expect_redrawn("""
    +===+===+  ¦ ╒═══╤═══╕
    | a | b |  ¦ │ a │ b │
    |---|---|  ¦ ├───┼───┤
    | 1 | 2 |  ¦ │ 1 │ 2 │
    +===+===+  ¦ ╘═══╧═══╛
    """)
}

test "labels, arrows and links between boxes keep their equals signs" {
  expect_redrawn("""
    +=========+==> x +-+-+-+  ¦ ╒═════════╕==> x ┌─┬─┬─┐
    | a == b  |======|a|=|b|  ¦ │ a == b  │======│a│=│b│
    | x +=+ y |=====>| | | |  ¦ │ x +=+ y │=====>│ │ │ │
    | [=====] |      +-+-+-+  ¦ │ [=====] │      └─┴─┴─┘
    +=========+               ¦ ╞═════════╡
    | |=====| |               ¦ │ |=====| │
    +---------+               ¦ └─────────┘
    """)
}

test "a table whose other lines are drawn already is finished" {
  expect_redrawn("""
    ┌───┬───┐  ¦ ┌───┬───┐
    │ a │ b │  ¦ │ a │ b │
    +===+===+  ¦ ╞═══╪═══╡
    │ 1 │ 2 │  ¦ │ 1 │ 2 │
    │===│===│  ¦ ╞═══╪═══╡
    │ 3 │ 4 │  ¦ │ 3 │ 4 │
    ╞═══╪══=╡  ¦ ╞═══╪═══╡
    │ 5 │ 6 │  ¦ │ 5 │ 6 │
    └===┴===┘  ¦ ╘═══╧═══╛
    """)
}

test "a line that leaves a double rule is single, and is joined to it" {
  expect_redrawn("""
    Caption        ¦ Caption
    +=====+---> a  ¦ ╒═════╤───► a
    |     |        ¦ │     │
    +=====+        ¦ ╘══╤══╛
       |           ¦    │
       v           ¦    ▼
    """)
}

test "a box with a double rule may be tiny, flat, rounded or have no corners" {
  expect_redrawn("""
    +=+  +==+  .---.  |===|  ¦ ╒═╕  ╒══╕  ┌───┐  ╒═══╕
    |a|  +==+  | a |  | a |  ¦ │a│  ╘══╛  │ a │  │ a │
    +=+        |===|  |===|  ¦ ╘═╛        ╞═══╡  ╘═══╛
               | b |         ¦            │ b │
               '---'         ¦            └───┘
    """)
}

test "a rule with a title, a gap or other marks stays typed, but closes its box" {
  top = each("+== a ==+", "+====== +", "+~~~~~~~+", "+===----+")
  rows = to_drawn("{top}\n|       |\n+=======+").text.lines()
  expect rows[0].count("=") == top.count("=") and rows[2] == "╘═══════╛"
}

test "a wall that misses a double rule's corner is pointed out, and can be mended" {
  picture = """
    +===+===+   ¦ ╒═══╤═══+
    | a | b  |  ¦ │ a │ b  |
    +===+===+   ¦ ╞═══╧═══╕
    | 1  | 2|   ¦ │ 1  | 2│
    +---+---+   ¦ └───+───┘
    """
  expect_redrawn(picture, "2:10 by 1:9, 2:10 by 3:9, 4:6 by 3:5, 4:6 by 5:5")
  expect_redrawn("""
    ╒═══╤═══+  ¦ ╒═══╤═══╕
    │ a │ b |  ¦ │ a │ b │
    ╞═══╧═══╕  ¦ ╞═══╪═══╡
    │ 1 | 2 │  ¦ │ 1 │ 2 │
    └───+───┘  ¦ └───┴───┘
    """)
}
