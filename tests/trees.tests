import redraw { to_drawn, to_typed }
import ./pictures { expect_redrawn, expect_unchanged }

test "a tree of folders" {
  expect_redrawn("""
    .                   ¦ .
    |-- my-lib          ¦ ├── my-lib
    |   |-- a.c -- old  ¦ │   ├── a.c -- old
    |   `-- v           ¦ │   └── v
    |       `-- c++     ¦ │       └── c++
    `-- z               ¦ └── z
    """)
}

test "short branches" {
  expect_redrawn("""
    root    ¦ root
    |- a    ¦ ├─ a
    |--b    ¦ ├──b
    +- c    ¦ ├─ c
    \\- d   ¦ └─ d
    """)
}

test "a trunk stops at its last branch" {
  expect_redrawn("""
    root   ¦ root
    |-- a  ¦ ├── a
    |-- b  ¦ └── b
    """)
}

test "a plus sign reaches up only to a line" {
  expect_redrawn("""
    root    root   ¦ root    root
    +-- a   |      ¦ ┌── a   │
    +-- b   +-- c  ¦ └── b   └── c
    """)
}

test "a drawn tree survives being typed" {
  tree = ".\n├── a\n│   └── b\n└── c\n    ├── d\n    └── e"
  expect to_typed(tree) == ".\n|-- a\n|   `-- b\n+-- c\n    |-- d\n    +-- e"
  expect to_drawn(to_typed(tree)).text == tree
}

test "dots, quotes and slashes may be corners" {
  expect_redrawn("""
    .-----.  /----\\  ¦ ┌─────┐  ┌────┐
    | a.b |  | c/ |   ¦ │ a.b │  │ c/ │
    '-----'  \\----/  ¦ └─────┘  └────┘
    """)
}

test "quotes and escapes aren't branches" {
  expect_unchanged(
    each("pass\n`-- x` to it", "a name\nls \\- list", "rule\n|-x| = x", "given\nG |- e")
  )
}

test "a short line may bend at a slash" {
  expect_redrawn("""
    a <---\\  ¦ a ◄───┐
          |   ¦       │
    """)
}

test "a name isn't joined to the branches above and below it" {
  expect_redrawn("""
    .              ¦ .
    |---.git       ¦ ├───.git
    |   |---hooks  ¦ │   ├───hooks
    |   `---info   ¦ │   └───info
    |-- v          ¦ ├── v
    |   |-- a      ¦ │   └── a
    |-- +page      ¦ ├── +page
    `-- a----b     ¦ └── a----b
    """)
}

test "a branch that's named with a hyphen isn't a Markdown table's rule" {
  expect_redrawn("""
    *      ¦ *
    |-- a  ¦ ├── a
    |-- -  ¦ ├── -
    `-- b  ¦ └── b
    """)
}
