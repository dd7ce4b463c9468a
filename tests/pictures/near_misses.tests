import redraw { to_drawn }
import ../helpers/expectations { expect_redrawn, expect_unchanged }

test "a wall that's one column too far is pointed out" {
  picture = """
    +-----+   ¦ ┌─────+
    | wide |  ¦ │ wide |
    +-----+   ¦ └─────+
    """
  expect_redrawn(picture, "2:8 by 1:7, 2:8 by 3:7")
}

test "a wall that's one column short isn't joined to the floor" {
  picture = """
    +-----+  ¦ ┌─────+
    | a  |   ¦ │ a  │
    | b  |   ¦ │ b  │
    +-----+  ¦ └─────+
    """
  expect_redrawn(picture, "2:6 by 1:7, 3:6 by 4:7")
}

test "an arrow that misses its tee is pointed out" {
  picture = """
    +---+---+  ¦ ┌───+───┐
    |    |  |  ¦ │    │  │
         v     ¦      ▼
    """
  expect_redrawn(picture, "2:6 by 1:5")
}

test "a missed junction keeps the arms that do connect" {
  picture = """
    |   |   |  ¦ │   │   │
    +---+---+  ¦ ├───┴───┤
    | a  | b|  ¦ │ a  | b│
    """
  expect_redrawn(picture, "3:6 by 2:5")
}

test "a horizontal line that stops one column short is pointed out" {
  picture = """
    +---- +  ¦ ┌──── +
    |     |  ¦ │     │
    + ----+  ¦ + ────┘
    """
  expect_redrawn(picture, "1:5 by 1:7, 3:3 by 3:1")
}

test "a near miss in a finished diagram is pointed out" {
  expect_redrawn("┌─┐ ¦ ┌─┐\n│  │ ¦ │  │", "2:4 by 1:3")
}

test "two columns is no near miss, and nor is a corner that has its line" {
  expect_redrawn("""
    +-----+    +--+   ¦ ┌─────╴    ┌──┐
    |       |  |  ||  ¦ │       |  │  │|
    """)
}

test "a near miss's positions are display columns" {
  misses = to_drawn("\t+---+\n\t|日本|", tab_width: 4).near_misses
  expect misses.map(miss => "{miss}") == ["2:10: this line misses the corner at 1:9 by one column"]
}

test "a redrawn diagram can be mended and redrawn" {
  mended = to_drawn(to_drawn("+---+\n| a  |\n+---+").text.replace("a  ", "a "))
  expect mended.text == "┌───┐\n│ a │\n└───┘" and mended.near_misses.is_empty()
}

test "a line may leave a box right beside its corner" {
  expect_redrawn("""
    |   |  ¦ │   │
    +---+  ¦ └┬──┘
     |     ¦  │
     v     ¦  ▼
    """)
}

test "a line beside a corner is a near miss if it's the wall of a table's next row" {
  picture = """
    |     |  ¦ │     │
    +-----+  ¦ ├─────┘
    |    |   ¦ │    │
    +-----+  ¦ ├─────┐
    |     |  ¦ │     │
    """
  expect_redrawn(picture, "3:6 by 2:7, 3:6 by 4:7")
}

test "the ticks of two scales aren't lines" { expect_unchanged(" ├──┼──┤\n├──┼──┤") }

test "a wall that misses a dot or a quote is pointed out" {
  picture = """
    .-----.   ¦ ┌─────.
    | wide |  ¦ │ wide |
    '-----'   ¦ └─────'
    """
  expect_redrawn(picture, "2:8 by 1:7, 2:8 by 3:7")
}

test "a wall that misses a quote isn't joined to the floor beside it" {
  picture = """
    .-----.   ¦ ┌─────┐
    |  a  |   ¦ │  a  │
    '------'  ¦ └──────'
    """
  expect_redrawn(picture, "2:7 by 3:8")
}

test "a wall is pointed out although a note is beside it and a line leaves its corner" {
  picture = """
    +-------+--> out  ¦ ┌───────+──► out
    | parser | slow   ¦ │ parser | slow
    +-------+         ¦ └───────+
    """
  expect_redrawn(picture, "2:10 by 1:9, 2:10 by 3:9")
}

test "a misplaced wall after a tree's names is pointed out" {
  picture = """
    +------+        ¦ ┌──────┐
    | app  |        ¦ │ app  │
    | |-- a|        ¦ │ ├── a│
    | `-- b | note  ¦ │ └── b | note
    +------+        ¦ └──────+
    """
  expect_redrawn(picture, "4:9 by 5:8")
}

test "a line that misses a branch is pointed out, although it has a label on each side" {
  picture = """
    a --+        ¦ a ──┐
        |        ¦     │
     yes | no    ¦  yes | no
        +--> b   ¦     +──► b
    """
  expect_redrawn(picture, "3:6 by 4:5")
}

test "a wall misses a corner although the title touches the line before it" {
  picture = """
    +--app-----+   ¦ ┌──app─────+
    | read      |  ¦ │ read      |
    | write    |   ¦ │ write    │
    +----------+   ¦ └──────────┘
    """
  expect_redrawn(picture, "2:13 by 1:12")
}

test "a wall misses a corner although the line after the title is one hyphen" {
  picture = """
    +- app -+   ¦ ┌─ app ─+
    | read   |  ¦ │ read   |
    | write |   ¦ │ write │
    +-------+   ¦ └───────┘
    """
  expect_redrawn(picture, "2:10 by 1:9")
}

test "the smallest box's walls are pointed out, but one bar isn't both of them" {
  expect_redrawn("+-+   ¦ +─+\n |a|  ¦  |a|", "2:2 by 1:1, 2:2 by 1:3, 2:4 by 1:3")
  expect_unchanged("+-+\n |")
}

test "a plus sign that's no corner doesn't make a line of a bar in the row below" {
  expect_redrawn("+ +-- a ¦ + ╶── a\nx|y     ¦ x|y")
}
