import redraw { to_drawn }
import unicode
import ../helpers/expectations { expect_redrawn, expect_unchanged }

const labels: List<Text> = [
  "well-known",
  "state-of-the-art",
  "a - b",
  "a -- b",
  "a--b",
  "wait --- what",
  "-",
  "-5",
  "-v",
  "--verbose",
  "- item",
  "i--",
  "2027-01-08",
  "-rw-r--r--",
  "+",
  "a+b",
  "1 + 2",
  "+1",
  "C++",
  "C++-style",
  "i++",
  "+-5",
  "x+-y",
  "+/-",
  "i--+j",
  "a|b",
  "cat | grep",
  "a || b",
  "[-a|--all]",
  "p->next",
  "a -> b",
  "x <- y",
  "<-ch",
  "a <-> b",
  "List<T>",
  "x^2",
  "v",
  "v1.0",
  "very vivid",
  "us-v-them",
  "`--flag`",
  "'--'",
  "e\u{301}-mail",
  "前-後",
]

test "a label on its own is left alone" { expect_unchanged(each(labels)) }

test "a label in a box is left alone, however tight the box" {
  label = each(labels)
  padding = each("", " ")
  inside = "{padding}{label}{padding}"
  width = unicode.display_width(inside)
  (typed, drawn, blank) = ("-".repeat(width), "─".repeat(width), " ".repeat(width))
  spare_rows = each(0, 1)
  expect to_drawn("+{typed}+\n|{inside}|\n{"|{blank}|\n".repeat(spare_rows)}+{typed}+").text
    == "┌{drawn}┐\n│{inside}│\n{"│{blank}│\n".repeat(spare_rows)}└{drawn}┘"
}

test "a label is left alone wherever a line runs into it" {
  // A bar, and each of those in the next test, really is part of a line that passes through it.
  label = each(labels.filter(label => not label.has('|') and label is not "v" | "+" | "i--+j"))
  for column in 0..label.size {
    line = "{" ".repeat(column)}|\n".repeat(2)
    expect to_drawn("{line}{label}\n{line}").text.lines()[2] == label
  }
}

test "marks that fit a line on both sides are part of it" {
  expect_redrawn("""
    |     |   ¦ │     │
    |     |   ¦ │     │
    +  i--+j  ¦ │  i──┤j
    |     |   ¦ │     │
    """)
}

test "marks that line up by chance aren't a diagram" {
  expect_unchanged(
    each(
      "",
      "- one\n- two\n+ three\n+ four",
      "cat a | sort\ncat b | uniq\ncat c | head",
      "match x with\n| A -> 1\n| B -> 2",
      "-a|--all\n-b|--both",
      "--- a/file\n+++ b/file\n@@ -1 +1 @@",
      " a.c | 5 ++---\n b.c | 2 +-",
      "drwx------ 2 me",
      "-----BEGIN CERTIFICATE-----",
    )
  )
}

test "operators and strings in source code are left alone" {
  expect_unchanged(
    each(
      "if a == 1 ||\n   b == 2 ||\n   c == 300 \{",
      "plain = \" -+.0\"\nsharp = \" -+.0#\"",
      "mask = f() | g()\n    last = v",
      "first(input, x)\nsecond(a, `-",
      `operators = "<=+-|^"`,
      `parts = split('-----')`,
      `start = "\n-----BEGIN "`,
    )
  )
}

test "bars that line up in a table's labels aren't a wall" {
  expect_redrawn("""
    +------+-----+  ¦ ┌──────┬─────┐
    | mode | who |  ¦ │ mode │ who │
    +------+-----+  ¦ ├──────┼─────┤
    | R|W  | me  |  ¦ │ R|W  │ me  │
    | R|X  | you |  ¦ │ R|X  │ you │
    +------+-----+  ¦ └──────┴─────┘
    """)
}

test "pairs of bars in labels aren't walls, and a letter under a label's bar isn't an arrowhead" {
  expect_redrawn("""
    +--------+  +-----+  ¦ ┌────────┐  ┌─────┐
    | a || b |  | R|W |  ¦ │ a || b │  │ R|W │
    | c || d |  |  V  |  ¦ │ c || d │  │  V  │
    +--------+  +-----+  ¦ └────────┘  └─────┘
    """)
}

test "bars are a wall if a plus sign marks an end, if a space touches one, or if they miss a corner" {
  picture = """
    +--+--+  ¦ ┌──┬──┐
    |ab|cd|  ¦ │ab│cd│
    |ef|gh|  ¦ │ef│gh│
    +-----+  ¦ └──┴──┘
             ¦
    +-----+  ¦ ┌──┬──┐
    |ab|cd|  ¦ │ab│cd│
    |e |gh|  ¦ │e │gh│
    +-----+  ¦ └──┴──┘
             ¦
    +--+--+  ¦ ┌──+──┐
    |abc|d|  ¦ │abc│d│
    |abc|d|  ¦ │abc│d│
    +--+--+  ¦ └──+──┘
    """
  expect_redrawn(picture, "12:5 by 11:4, 13:5 by 14:4")
}

test "a drawn junction marks a wall too, and one that's missed is pointed out" {
  picture = """
    ┌──┬──┐  ┌──┬──┐  ¦ ┌──┬──┐  ┌──┬──┐
    │ab|cd│  │abc|d│  ¦ │ab│cd│  │abc│d│
    │ef|gh│  │abc|d│  ¦ │ef│gh│  │abc│d│
    └─────┘  └──┴──┘  ¦ └──┴──┘  └──┴──┘
    """
  expect_redrawn(picture, "2:14 by 1:13, 3:14 by 4:13")
}

test "a line that leaves a box doesn't make a wall of the bars above it" {
  expect_redrawn("""
    +-----+  ¦ ┌─────┐
    | R|W |  ¦ │ R|W │
    | R|X |  ¦ │ R|X │
    +-----+  ¦ └──┬──┘
       |     ¦    │
       v     ¦    ▼
    """)
}

test "half of a pair of bars is text although the other half is a wall, unless a line joins it" {
  expect_redrawn("""
    +----+  +------+  ¦ ┌────┐  ┌──────┐
    ||a  |  |app   |  ¦ │|a  │  │app   │
    ||b  |  ||-- a |  ¦ │|b  │  │├── a │
    +----+  ||-- b |  ¦ └────┘  │├── b │
            +------+  ¦         └┴─────┘
    """)
}

test "a pair of bars is a pair of walls where lines run into it" {
  expect_redrawn("""
    +--------+  ¦ ┌───┬┬───┐
    | a || b |  ¦ │ a ││ b │
    |---||---|  ¦ ├───┤├───┤
    +--------+  ¦ └───┴┴───┘
    """)
}

test "bars are a label's in a box that has no corners, a ragged wall or other labels" {
  expect_redrawn("""
    -------  +------------+  ¦ ┌─────┐  ┌────────────┐
    | a|b |  | x | y  a|b |  ¦ │ a|b │  │ x | y  a|b │
    | c|d |  | x-y    c|d  | ¦ │ c|d │  │ x-y    c|d  |
    -------  | x + y  e|f |  ¦ └─────┘  │ x + y  e|f │
             +------------+  ¦          └────────────┘
    """)
}

test "bars are a label's in a box that has a floor that stays typed" {
  expect_redrawn("""
    += T ==+  ¦ += T ==+
    | a||b |  ¦ │ a||b │
    | c||d |  ¦ │ c||d │
    +------+  ¦ └──────┘
    """)
}

test "bars that line up outside a box are a wall, although text touches them" {
  expect_redrawn("""
    ----------  +---+ a|b +---+  +---+  ¦ ─┬──┬──┬──  ┌───┐ a│b ┌───┐  ┌─┬─┐
    a|bc|de|fg  |   | c|d |   |  |a|b|  ¦ a│bc│de│fg  │   │ c│d │   │  │a│b│
    a|bc|de|fg  |   |-----|   |  |c|d|  ¦ a│bc│de│fg  │   ├──┴──┤   │  │c│d│
    ----------  +---+     +---+         ¦ ─┴──┴──┴──  └───┘     └───┘
    """)
}
