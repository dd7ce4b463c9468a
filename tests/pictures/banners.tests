import redraw { Kind, dashes, hashes, to_drawn }
import ../helpers/expectations { expect_redrawn, expect_typed, expect_unchanged }

fn python() -> Kind { :source(hashes()) }

test "a banner stays typed, and so does a string" {
  picture = [
    `# ---- Parsing ---- ¦ # ---- Parsing ----`,
    `s = """             ¦ s = """`,
    `# a --> b           ¦ # a --> b`,
    `"""                 ¦ """`,
    `x = '日本'  # +---+ ¦ x = '日本'  # ┌───┐`,
    `y = 1       # | a | ¦ y = 1       # │ a │`,
    `z = 2       # +---+ ¦ z = 2       # └───┘`,
  ]
  expect_redrawn(picture.join("\n"), kind: python())
}

test "hyphens that open a comment are no part of a line" {
  picture = """
    --> see below            ¦ --> see below
    -------- totals -------- ¦ -------- totals --------
    --+---+                  ¦ --┌───┐
    --| a |--> b             ¦ --│ a ├──► b
    --+---+                  ¦ --└───┘
    select '-- a --> b';     ¦ select '-- a --> b';
    """
  expect_redrawn(picture, kind: :source(dashes()))
}

test "a banner may be partly drawn, or have typed marks or an arrow in its title" {
  expect_unchanged("# ---- {each("a ────", "a > v | b + c", "in → out")} ----", python())
}

test "drawing characters in the code don't make a diagram of a banner" {
  expect_unchanged("'│►' # a ---- b", python())
}

test "an arrowhead or another drawing character makes a banner part of a diagram" {
  picture = each(
    "# a ---- b --> c ¦ # a ──── b ──► c",
    "# a ----→ b      ¦ # a ────→ b",
    "# a ---- b ▼     ¦ # a ──── b ▼",
    "# a ---- b ═     ¦ # a ──── b ═",
  )
  expect_redrawn(picture, kind: python())
}

test "all of a row's comments count together in judging a banner" {
  picture = "/* a ---- b */ x -- c --> d ¦ /* a ──── b */ x -- c ──► d"
  expect_redrawn(picture, kind: :source(dashes()))
}

test "a near miss in a banner is still pointed out" {
  expect_redrawn("# a ----- + ¦ # a ----- +\n#         | ¦ #         |", "1:9 by 1:11", python())
}

test "only source code has banners" {
  expect_redrawn("    ---- a ---- ¦     ──── a ────", kind: each(:plain, :markdown))
}

test "a drawn banner is typed back" { expect_typed("# ──── a ──── ¦ # ---- a ----", python()) }

// Otherwise, a second call would join the typed plus sign to the trunk that's drawn under it.
test "a banner is drawn if a second redrawing would change its paragraph" {
  picture = """
    # ---- kept ----      ¦ # ---- kept ----
    x = 1                 ¦ x = 1
    # -+-- a|a  --+       ¦ # ──── a|a  ──╴
    # ^ ^                 ¦ # ^ ^
    # ^\\- a-+-- a|a--+   ¦ # ^\\- a──── a|a--+
    # -+-- a|a  \\- a     ¦ # ──── a|a  └─ a
    """
  expect_redrawn(picture, kind: python())
}

test "near misses are those of the text as it was given, even if a second call would differ" {
  typed = "# + -++-\n# | |||\n# -"
  once = to_drawn(typed, kind: python())
  expect once.near_misses == to_drawn(typed.replace("#", " ")).near_misses
  expect once.near_misses.size == 1 and to_drawn(once.text, kind: python()).text == once.text
}
