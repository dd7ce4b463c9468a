import redraw { hashes }
import ../helpers/expectations { expect_redrawn, expect_round_trip, expect_unchanged }

test "arrows point all four ways" {
  expect_redrawn("""
    a --> b<--c <---> d  ¦ a ──► b◄──c ◄───► d
    |     ^       e   |  ¦ │     ▲       e   │
    v     |           V  ¦ ▼     │           ▼
    """)
}

test "a short arrow counts when it's part of a diagram" {
  expect_redrawn("""
    |       ^      ¦ │       ▲
    +-> a <-+--+   ¦ └─► a ◄─┴──┐
               v   ¦            ▼
    """)
}

test "an arrow connects to the junction that it points at" {
  expect_redrawn("""
    a --->+    ¦ a ───►┐
          |    ¦       │
          v    ¦       ▼
       +--+--+ ¦    ┌──┴──┐
       |     | ¦    │     │
    """)
}

test "an arrowhead may sit in a border" {
  expect_redrawn("""
       |     ¦    │
    +--v--+  ¦ ┌──▼──┐
    | vat |  ¦ │ vat │
    +-----+  ¦ └─────┘
    """)
}

test "an arrow may have a label" {
  expect_redrawn("""
    a --yes--> b         ¦ a ──yes──► b
    a <-- re-try -- b    ¦ a ◄── re-try ── b
    a --- not yet --> b  ¦ a ─── not yet ──► b
    | no                 ¦ │ no
    v way                ¦ ▼ way
    """)
}

test "a flag or a dash near an arrow isn't its tail" {
  expect_redrawn("""
    --force --> yes             ¦ --force ──► yes
    so -- as ever a --> b       ¦ so -- as ever a ──► b
    x <-- this is it -- really  ¦ x ◄── this is it -- really
    """)
}

test "a v under a line stays a letter if it's part of a label" {
  expect_redrawn("""
    |     |     |     |     |     |  ¦ │     │     │     │     │     │
    |     |     |     |     |     |  ¦ │     │     │     │     │     │
    via  -v   a v b   v2  env     v. ¦ via  -v   a v b   v2  env     v.
    """)
}

test "a V between a packet's ticks stays a letter" {
  expect_redrawn("""
    +-+-+-+  ¦ ┌───┬─┐
    | V |v|  ¦ │ V │v│
    +-+-+-+  ¦ └───┴─┘
    """)
}

test "an arrowhead needs a line behind it" {
  expect_unchanged(each("v\n|", "|\n^", "|\n v", "+\nv", "x | y\n  ^", "> quote\n> more"))
}

test "an arrowhead that's already drawn keeps its style" {
  expect_redrawn("a ←-- b --▶ c  ¦ a ←── b ──▶ c")
}

test "a line may carry on after an arrowhead" { expect_redrawn("| ¦ │\nv ¦ ▼\n| ¦ │") }

test "a drawn arrowhead counts even if a label touches it" {
  expect_redrawn("""
    --+    ¦ ──┐
      ▼no  ¦   ▼no
    """)
}

test "a border doesn't end at an arrowhead that sits in it" {
  expect_redrawn("""
         ||      ¦      ││
         ||      ¦      ││
    +----v----+  ¦ ┌────▼┴───┐
    |  a|b    |  ¦ │  a|b    │
    +---------+  ¦ └─────────┘
    """)
}

test "a short arrow that starts at a word is drawn whole, or not at all" {
  expect_redrawn("""
    a->+  p->+q  ¦ a─►┐  p->+q
       |         ¦    │
    """)
}

test "a v under a Markdown table's bar stays a letter" {
  expect_redrawn("""
    a | b  ¦ a | b
    --|--  ¦ --|--
      v    ¦   v
      +--  ¦   ╶──
    """)
}

test "an arrow may point at a plus sign in a wall" {
  expect_round_trip("""
    +---+   +---+   +---+  ¦ ┌───┐   ┌───┐   ┌───┐
    | a +-->+ b +-->+ c |  ¦ │ a ├──►┤ b ├──►┤ c │
    +---+   +---+   +---+  ¦ └───┘   └───┘   └───┘
    """)
}

test "an arrow may point at a plus sign in a double box's wall, in a comment" {
  picture = """
    # +---+   +===+  ¦ # ┌───┐   ╒═══╕
    # | a +-->+ b |  ¦ # │ a ├──►┤ b │
    # +---+   +===+  ¦ # └───┘   ╘═══╛
    x = 1            ¦ x = 1
    """
  expect_round_trip(picture, :source(hashes()))
}

test "a plus sign that's in no wall may still start a name" {
  expect_redrawn("""
    app          ¦ app
    +-->+error   ¦ ├──►+error
    +-->+layout  ¦ ├──►+layout
    +-->+page    ¦ └──►+page
    """)
}
