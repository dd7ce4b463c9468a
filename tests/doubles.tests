// Rules of equals signs, and the double lines that they become.

import ./pictures { expect_redrawn, expect_unchanged }

test "a plus sign on a double line is double from side to side" {
  expect_redrawn("""
    +═══+═══+═══+  ¦ ╒═══╤═══════╕
    | a | b     |  ¦ │ a │ b     │
    +═══+---+---+  ¦ ╘═══╧───────┘
    """)
}

test "one that would be half a double line stays typed" { expect_unchanged("+═══ a") }

test "a line that's typed onto a double rule is joined to it" {
  expect_redrawn("""
    ╒═══════╕--> a  ¦ ╒═══╤═══╤──► a
    │   |   │       ¦ │   │   │
    │   |   │       ¦ │   │   │
    ╘═══╤═══╛       ¦ ╘═══╪═══╛
        │           ¦     │
    """)
}

test "a box that's double all round doesn't change, and nor does a junction with no double line" {
  expect_redrawn("""
    ╔═══╗  ╡--> a  ¦ ╔═══╗  ╡──► a
    ╚═══╝          ¦ ╚═══╝
      |            ¦   │
      v            ¦   ▼
    """)
}
