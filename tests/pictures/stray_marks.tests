// Texts that once broke a rule, most of them cut from scribbles. The judges say what's right.

import ../judges/rules { check_rules }

test "a v doesn't become an arrowhead once the line beside it has turned away" {
  check_rules("  |  ||\n  +---v\n   || +<---a")
}

test "a plus sign doesn't become a joint once the one beside it is drawn" {
  check_rules("  ││\n ├++--\n  ▼\n--+--\n  |")
}

test "a drawn arrowhead isn't part of a branch's name" { check_rules("     +--\n|-- a▼") }

test "a trunk ends at an arrowhead, even if a branch follows" { check_rules(".\n+->-v\nv\n`-   a") }

test "a first branch may be under the right half of a wide character" { check_rules("日\n +-- a") }

test "a trunk may end in a branch that was drawn with a loose arm" {
  check_rules("app\n+-- a\n├── b")
}

test "a line that an arrow points at isn't a parent's name" { check_rules("--<---\n+-- a") }

test "a corner that turns left isn't a branch" { check_rules("app\n+-- a\n┘── b") }

test "a caret doesn't become an arrowhead by being a parent" { check_rules("+--\n^\n+- a") }

test "a branch doesn't keep its arm up to a mark that's later drawn without one down" {
  check_rules("`\n`-aa\n\\- `- a")
}

test "a junction is put right when a later pass draws the marks around it" {
  text = each(
    "+- a | a\n   --+-a\n     ||",
    "       a\n       |- a\n|-    a|a\n       +---    a\n          |",
    "+--\n^\n`-- a",
    "   |-+\n---' ^ a\n     |",
    "+-|-    a\na `-a --+",
    "--+- a----a\n       |- a",
    "       |\n      |--++\n|-   a|a",
    "     a\n     +--     a\n+-  a| a\n -+--+a",
    "      a\n `-a  +--    a\n-+-- a| a\n     -+-- a\n      +-",
    "a\n`-a --+\n +- a\n|",
    "|\n--+-a\n   +- a|\n-|   |",
  )
  check_rules(text)
}

test "a branch doesn't keep its arm up if its name is later drawn as a rule" {
  text = each(
    " v ==>| a|==\n+  |---->+==\n|--+==|     \n|  === | ===\n|     +   | ",
    "+  +---->|--\n+--|--+==|  \n      +==-->\n v +==+==+==\n|  +--==>+--",
    " |  v |==+--\n| a+==+--+  \n============\n===+=+|==|--\n|--+=====|  ",
    "-┌ ==┘┘| ┘ =\n=┘||==+-=┬┬+\n+┘= ==│++-==\n┌-a +│=┌a+|a\n|-┬| +┘+==│=",
  )
  check_rules(text)
}

test "a trunk is judged as it will be drawn, and so are the marks beside it" {
  text = each(
    "  │ |\n┌-┌+|--\n  ├",
    "a\n+- a\n`-\n`-a\n+- a",
    "a\n+- a\n`-a\n`-a\n+- a",
    " a\n |- a\n \\-a\n-+",
    "  a\n  |- a\n->'---",
    "a\n`- a\nv\n|-",
    "a\n+-- a\n+-5",
    "+ ─\n│─a\n├- a",
    "+- a\n  +-a | a\n  +-+-|- a\n    ||",
    "+ --+\n|- a |\n||- a",
  )
  check_rules(text)
}

test "a trunk doesn't reach up to a name if an arrow enters it at a wall's plus sign" {
  check_rules("+ a     |a|a+<--\n| v |a|a|a||-->+\n| v +-->-->++a+-\n|a||-->+|a|||a|a")
}
