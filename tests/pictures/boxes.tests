import redraw { to_drawn }
import ../helpers/expectations { expect_redrawn, expect_unchanged }

test "a grid has every kind of junction" {
  expect_redrawn("""
    +---+---+  ¦ ┌───┬───┐
    | a | b |  ¦ │ a │ b │
    +---+---+  ¦ ├───┼───┤
    |c-d|e+f|  ¦ │c-d│e+f│
    +---+---+  ¦ └───┴───┘
    """)
}

test "a plus sign gets exactly the arms that have a line" {
  arms = each(1..16)
  up = if (arms & 8) != 0 { "  |\n  |\n" } else { "" }
  down = if (arms & 4) != 0 { "\n  |\n  |" } else { "" }
  left = if (arms & 2) != 0 { "--" } else { "  " }
  right = if (arms & 1) != 0 { "--" } else { "" }

  // At the very end of a vertical line it's a label, like a battery's terminal.
  junction = " ╶╴─+┌┐┬+└┘┴│├┤┼".char_list()[arms]
  expected = "{up}{left}{junction}{right}{down}".replace("-", "─").replace("|", "│")
  expect to_drawn("{up}{left}+{right}{down}").text == expected
}

test "boxes may be tiny, flat or touching" {
  expect_redrawn("""
    +-++-+  +--+  ¦ ┌─┐┌─┐  ┌──┐
    |a||b|  +--+  ¦ │a││b│  └──┘
    +-++-+        ¦ └─┘└─┘
    """)
}

test "a packet's ticks become junctions only where its fields meet" {
  expect_redrawn("""
    +-+-+-+-+-+  ¦ ┌───┬─────┐
    |Ver| Len |  ¦ │Ver│ Len │
    +-+-+-+-+-+  ¦ ├───┴─────┤
    |         |  ¦ │         │
    +  Token  +  ¦ │  Token  │
    |         |  ¦ │         │
    +-+-+-+-+-+  ¦ └─────────┘
    """)
}

test "a box may have a title, and be in a comment" {
  expect_redrawn("""
    // +-Title-+ +- my-app -+  ¦ // ┌─Title─┐ ┌─ my-app ─┐
    // |       | |          |  ¦ // │       │ │          │
    // +-------+ +----------+  ¦ // └───────┘ └──────────┘
    """)
}

test "lines are traced by display column" {
  label = each("日本", "cafe\u{301}", "👩\u{200d}🔬ok", "a\t ")
  expect to_drawn("+----+\r\n|{label}|\r\n+----+\r\n", tab_width: 4).text
    == "┌────┐\r\n│{label}│\r\n└────┘\r\n"
}

test "a line needs no corner" {
  expect_redrawn("""
    a ---- b  [c]--[d]  ¦ a ──── b  [c]──[d]
    |                   ¦ │
    e------f            ¦ e──────f
    """)
}

test "a half-drawn diagram is finished" {
  expect_redrawn("""
    ┌──--+  ╔═-+  ¦ ┌────┐  ╔═─┐
    | ok │  ║  |  ¦ │ ok │  ║  │
    +────┘  ╚══╝  ¦ └────┘  ╚══╝
    """)
}

test "a finished diagram is kept, even with loose arms" {
  expect_redrawn("┼ ├─ ╭╮ ¦ ┼ ├─ ╭╮\n─│─  ╰╯ ¦ ─│─  ╰╯", "1:4 by 1:6, 2:2 by 1:3")
  expect_unchanged(".\n├── a-b\n└── c++")
}

test "stacked boxes stay apart, but a trunk's branches don't" {
  expect_redrawn("""
    | a |    |      ¦ │ a │    │
    +---+    +-- c  ¦ └───┘    ├── c
    +-----+  +-- d  ¦ ┌─────┐  ├── d
    | b   |  |      ¦ │ b   │  │
    """)
}

test "a title may start with a digit" {
  expect_redrawn("""
    +-0-+-1-+  +-8 bits-+  ¦ ┌─0─┬─1─┐  ┌─8 bits─┐
    | a | b |  | +-5    |  ¦ │ a │ b │  │ +-5    │
    +---+---+  +--------+  ¦ └───┴───┘  └────────┘
    """)
}

test "dots, quotes and slashes may be corners" {
  expect_redrawn("""
    .-----.  /----\\  ¦ ┌─────┐  ┌────┐
    | a.b |  | c/ |   ¦ │ a.b │  │ c/ │
    '-----'  \\----/  ¦ └─────┘  └────┘
    """)
}

test "a short line may bend at a slash" {
  expect_redrawn("""
    a <---\\  ¦ a ◄───┐
          |   ¦       │
    """)
}

test "a floor that has a plus sign in it may bend" {
  expect_redrawn("""
    .-+-.  name    ¦ ┌───┐  name
    | a |  |-+-\\  ¦ │ a │  │───┐
    '-+-'      |   ¦ └─┬─┘      │
      |            ¦   │
    """)
}
