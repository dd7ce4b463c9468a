import ../helpers/expectations { expect_redrawn }

test "a line that leaves a wall is joined to it, and an arrowhead isn't" {
  expect_redrawn("""
    +---+    +---+  +---+  ¦ ┌───┐    ┌───┐  ┌───┐
    | a |--->| b |->| c |  ¦ │ a ├───►│ b ├─►│ c │
    |   |----|   |--|   |  ¦ │   ├────┤   ├──┤   │
    +---+    +---+  +---+  ¦ └───┘    └───┘  └───┘
    """)
}

test "a line that leaves a floor is joined to it, and an arrowhead isn't" {
  expect_redrawn("""
    +-------+  ¦ ┌───────┐
    | a | b |  ¦ │ a | b │
    +-------+  ¦ └─┬───┬─┘
      |   |    ¦   │   │
      |   v    ¦   │   ▼
    +-------+  ¦ ┌─┴─────┐
    |       |  ¦ │       │
    """)
}

test "a box needs no plus signs" {
  expect_redrawn("""
    -------  |-----|  ¦ ┌─────┐  ┌─────┐
    | a-b |  | c|d |  ¦ │ a-b │  │ c|d │
    -------  |-----|  ¦ └─────┘  └─────┘
    """)
}

test "a sequence diagram's arrows are joined to the lifelines that they leave" {
  expect_redrawn("""
    client      server  ¦ client      server
      |           |     ¦   │           │
      |---SYN---->|     ¦   ├───SYN────►│
      |<-- ACK ---|     ¦   │◄── ACK ───┤
      |           |     ¦   │           │
    """)
}

test "a line that's typed onto a finished diagram is joined to it" {
  expect_redrawn("""
    ┌───┐--> a  ╔═╗       ¦ ┌───┬──► a  ╔═╗
    │   │--> b  ║ ║--> c  ¦ │   ├──► b  ║ ║──► c
    └───┘       ╚═╝       ¦ └─┬─┘       ╚═╝
      |                   ¦   │
      v                   ¦   ▼
    """)
}

test "a table's columns reach its heading" {
  expect_redrawn("""
    // n | name  ¦ // n │ name
    // --------  ¦ // ──┼─────
    // 1 | one   ¦ // 1 │ one
    """)
}

test "a drawn line that's joined at its end makes a corner" {
  expect_redrawn("""
    a ─────  ¦ a ────┐
          |  ¦       │
          v  ¦       ▼
    """)
}

test "hyphens that are drawn for another reason are joined to the wall that they end at" {
  expect_redrawn("""
     |   |     ¦  │   │
     |   |     ¦  │   │
    a----|-->  ¦ a└───┴──►
    """)
}

test "a bar between two arrows' tips is a line, even beside a branch" {
  expect_redrawn("""
    |<-->|<-->|        ¦ │◄──►│◄──►│
    |<-->|<-->|        ¦ │◄──►│◄──►│
    +------------ end  ¦ └────┴────┴── end
    """)
}
