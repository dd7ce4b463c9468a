import redraw { to_drawn, to_typed }
import ../helpers/expectations { expect_redrawn, expect_round_trip, expect_unchanged }

test "a tree of folders is drawn, and its names are kept" {
  expect_redrawn("""
    .                   ¦ .
    |-- my-lib          ¦ ├── my-lib
    |   |-- a.c -- old  ¦ │   ├── a.c -- old
    |   `-- v           ¦ │   └── v
    |       `-- c++     ¦ │       └── c++
    `-- z               ¦ └── z
    """)
}

test "short branches are drawn, whichever mark they're typed with" {
  expect_redrawn("""
    root    ¦ root
    |- a    ¦ ├─ a
    |--b    ¦ ├──b
    +- c    ¦ ├─ c
    \\- d   ¦ └─ d
    """)
}

test "a trunk stops at its last branch" {
  expect_redrawn("""
    root   ¦ root
    |-- a  ¦ ├── a
    |-- b  ¦ └── b
    """)
}

test "a plus sign reaches up to a name or a line" {
  expect_redrawn("""
    root    root   ¦ root    root
    +-- a   |      ¦ ├── a   │
    +-- b   +-- c  ¦ └── b   └── c
    """)
}

test "a drawn tree survives being typed" {
  tree = ".\n├── a\n│   └── b\n└── c\n    ├── d\n    └── e"
  expect to_typed(tree) == ".\n|-- a\n|   `-- b\n+-- c\n    |-- d\n    +-- e"
  expect to_drawn(to_typed(tree)).text == tree
}

test "quotes and escapes aren't branches" {
  expect_unchanged(
    each("pass\n`-- x` to it", "a name\nls \\- list", "rule\n|-x| = x", "given\nG |- e")
  )
}

test "a name isn't joined to the branches above and below it" {
  expect_redrawn("""
    .              ¦ .
    |---.git       ¦ ├───.git
    |   |---hooks  ¦ │   ├───hooks
    |   `---info   ¦ │   └───info
    |-- v          ¦ ├── v
    |   |-- a      ¦ │   └── a
    |-- +page      ¦ ├── +page
    `-- a----b     ¦ └── a----b
    """)
}

test "a branch that's named with a hyphen isn't a Markdown table's rule" {
  expect_redrawn("""
    *      ¦ *
    |-- a  ¦ ├── a
    |-- -  ¦ ├── -
    `-- b  ¦ └── b
    """)
}

test "a first branch that's typed with a plus sign reaches up to its parent" {
  expect_redrawn("""
    app            ¦ app
    +- junit       ¦ ├─ junit
    |  +- core     ¦ │  ├─ core
    |  \\- mock-it ¦ │  └─ mock-it
    \\- log        ¦ └─ log
    """)
  expect_redrawn("""
    // app       ¦ // app
    // +-- only  ¦ // └── only
    """)
}

test "a box's corner doesn't reach up, and nor does a plus sign whose trunk ends in a bar" {
  expect_redrawn("""
    Parts          ¦ Parts
    +-- Title --+  ¦ ┌── Title ──┐
    |-id: int   |  ¦ │-id: int   │
    +-----------+  ¦ └───────────┘
                   ¦
    Fields         ¦ Fields
    +---- minute   ¦ ┌──── minute
    | +-- hour     ¦ │ ┌── hour
    | |            ¦ │ │
    5 4            ¦ 5 4
    """)
}

test "a first branch that's typed with a bar reaches up, whatever its trunk ends in" {
  expect_redrawn("""
    app/                  ¦ app/
    |-- src/              ¦ ├── src/
    |                     ¦ │
    |-- test/             ¦ ├── test/
    |                     ¦ │
                          ¦
    Client        Server  ¦ Client        Server
      |--- SYN --->|      ¦   ├─── SYN ───►│
      |<-- ACK ----|      ¦   │◄── ACK ────┤
      |            |      ¦   │            │
    """)
}

test "a bar at a box's corner doesn't reach up, nor a plus sign whose trunk ends in an arrowhead" {
  expect_redrawn("""
    caption    ¦ caption
    |-- t --|  ¦ ┌── t ──┐
    | a     |  ¦ │ a     │
    |-------|  ¦ └───────┘
               ¦
    note       ¦ note
    +-- a      ¦ ┌── a
    |          ¦ │
    v          ¦ ▼
    """)
}

test "reaching up doesn't make branches of the bullets further down" {
  expect_redrawn("""
    app       ¦ app
    |-- a     ¦ ├── a
    |- b |    ¦ │- b │
    +----+    ¦ └────┘
    """)
}

test "a first branch that's typed with a bar keeps its arm if the trunk overhangs" {
  expect_redrawn("""
    app        ¦ app
    |-- src    ¦ ├── src
    |-- docs   ¦ ├── docs
    |   |-- a  ¦ │   └── a
    """)
}

test "a first branch that's typed with a plus sign keeps its arm if the trunk overhangs" {
  expect_redrawn("""
    app/         ¦ app/
    +-- src/     ¦ ├── src/
    |   +-- a.c  ¦ │   └── a.c
    +-- test/    ¦ ├── test/
    |   +-- t.c  ¦ │   └── t.c
    """)
}

test "a branch may end in an arrowhead, or lead on to another" {
  expect_redrawn("""
    app      app       ¦ app      app
    +--> a   +--+-- a  ¦ ├──► a   ├──┬── a
    +--> b   |  +-- b  ¦ └──► b   │  └── b
             +-- c     ¦          └── c
    """)
}

test "a sum under other text isn't an only child" {
  expect_unchanged(each("within\n+- 0.5%", "the mean\nx +- y", "\\.    46\n\\-    45"))
}

test "a tree that's already drawn isn't given an arm" {
  expect_unchanged(each("app\n┌── a\n└── b", "app\n╶── a", "app\n│── a\n│── b"))
}

test "an only child needs no space before its name" {
  expect_redrawn("""
    project        ¦ project
    +---src        ¦ ├───src
    |   \\---main  ¦ │   └───main
    \\---docs      ¦ └───docs
        \\---old   ¦     └───old
    """)
}

test "a quotation, a string or a picture under other text isn't an only child" {
  expect_unchanged(
    each(
      "pass\n`--all' to it",
      "// a test key\nkey = `-----BEGIN",
      "the first half\n\\---v---/",
      " .--.\n `--.__",
    )
  )
}

test "a child under the last hyphen of its parent's branch is joined to it" {
  expect_redrawn("""
    app            ¦ app
    +-- left-pad   ¦ ├─┐ left-pad
    | +-- util     ¦ │ ├── util
    | `-- core     ¦ │ └── core
    `-- c++        ¦ └─┐ c++
      `-- read-me  ¦   └── read-me
    """)
}

test "a drawn hyphen is joined only to a child that's typed" {
  expect_redrawn("""
    app        ¦ app
    ├── a      ¦ ├── a
    │ └── b    ¦ │ └── b
    └── c      ¦ └─┐ c
      `-- new  ¦   └── new
    """)
}

test "one hyphen with no space is a branch if its trunk ends in a backtick branch" {
  expect_redrawn("""
    sda          ¦ sda
    |-sda1       ¦ ├─sda1
    `-sda2       ¦ └─sda2
      `-vg-root  ¦   └─vg-root
    """)
  expect_redrawn("""
    init-+-cron   ¦ init─┬─cron
         |-getty  ¦      ├─getty
         `-sshd   ¦      └─sshd
    """)
}

test "trees of one hyphen may stand side by side, or in a box" {
  expect_redrawn("""
    +-----------+  ¦ ┌───────────┐
    | a     d   |  ¦ │ a     d   │
    | |-b   |-e |  ¦ │ ├─b   ├─e │
    | `-c   `-f |  ¦ │ └─c   └─f │
    +-----------+  ¦ └───────────┘
    """)
}

test "options and quotations aren't branches" {
  expect_unchanged(
    each(
      "Give it\n`-v` or, as older\n`-q' pages say, none.",
      "usage\n|-v\n|-q",
      "usage\n|-v\n\\-q",
      "usage\n|-v\n`-o file' writes it",
      "usage\n\\-v",
      "`-v",
    )
  )
}

test "a quotation under a trunk keeps its backtick" {
  expect_redrawn("""
    app        ¦ app
    |-- a      ¦ └── a
    `-q' hush  ¦ `-q' hush
    """)
}

test "a quotation of any length doesn't make the option above it a branch" {
  hyphens = "-".repeat(each(1..=3))
  expect to_drawn("usage\n|-v\n`{hyphens}all{each("'", "`")} lists").text.contains("-v\n")
}

test "a trunk that a drawn corner enters from the left doesn't reach up to a name" {
  expect_redrawn("""
    |app    ¦ │app
    ||-- a  ¦ │┌── a
    └+-- b  ¦ └┴── b
    """)
}

test "a trunk that an arrow enters doesn't reach up to a name" {
  expect_redrawn("""
       app    ¦    app
       |-- a  ¦    ┌── a
    -->+      ¦ ──►┤
       +-- b  ¦    └── b
    """)
}

test "a bar in a name isn't a line that misses the branch beside it" {
  expect_redrawn("""
    app        ¦ app
    |-- src    ¦ ├── src
    |   `-- a  ¦ │   └── a
    `-- x|y    ¦ └── x|y
    """)
}

test "bars in names aren't a line that ends at the branch below them" {
  expect_redrawn("""
    jobs          ¦ jobs
    |-- ls | wc   ¦ ├── ls | wc
    `-- ps | wc   ¦ └── ps | wc
        `--- tee  ¦     └─── tee
    """)
}

test "a bar in the last name isn't a wall that closes its branch in" {
  expect_redrawn("""
    app     ¦ app
    |- a    ¦ ├─ a
    |- x|y  ¦ └─ x|y
    """)
}

test "the wall after a tree's names is still a wall" {
  expect_redrawn("""
    +-------+---+  ¦ ┌───────┬───┐
    | app   | 1 |  ¦ │ app   │ 1 │
    | |-- a | 2 |  ¦ │ ├── a │ 2 │
    | `-- b | 3 |  ¦ │ └── b │ 3 │
    +-------+---+  ¦ └───────┴───┘
    """)
}

test "a bar in a name doesn't make a corner of the plus sign below it" {
  expect_redrawn("""
    a-+-a || b   ¦ a─┬─a || b
      `-c++-+-d  ¦   └─c++─┬─d
            `-e  ¦         └─e
    """)
}

test "a lone branch keeps the hyphens in its name" { expect_redrawn("+-- a----b ¦ ╶── a----b") }

test "a last branch's name may have a code span in brackets" {
  expect_redrawn("""
    app               ¦ app
    |-- a             ¦ ├── a
    `-- out (`make`)  ¦ └── out (`make`)
    """)
}

test "a branch that's named with a colon isn't a Markdown table's rule" {
  expect_redrawn("""
    sh     ¦ sh
    |-- a  ¦ ├── a
    |-- :  ¦ ├── :
    `-- b  ¦ └── b
    """)
}

test "a bar in a root's name, or in the row under a tree, isn't a line that misses a branch" {
  expect_redrawn("""
    ls | wc    ¦ ls | wc
      |-- a    ¦   ┌── a
      `-- b    ¦   └── b
    ps | wc    ¦ ps | wc
               ¦
    abcd|e     ¦ abcd|e
    +--+-- a   ¦ └──┬── a
       `-- b   ¦    └── b
    """)
}

test "names that start with a corner's mark don't make a box of a tree" {
  expect_redrawn("""
    root         ¦ root
    |---.git     ¦ ├───.git
    |   |---app  ¦ │   └───app
    |---/usr     ¦ └───/usr
    """)
}

test "a drawn branch's name keeps its first hyphens, but the branch can be lengthened" {
  expect_redrawn("""
    top        ¦ top
    ├─-.mount  ¦ ├─-.mount
    ├─-1       ¦ ├─-1
    ├─-- new   ¦ ├─── new
    ├─--> far  ¦ ├───► far
    └──--all   ¦ └──--all
    """)
}

test "an arrowhead that touches a drawn branch is drawn, and a hyphen isn't" {
  expect_redrawn("""
    top     ¦ top
    ├─>out  ¦ ├─►out
    └─-1    ¦ └─-1
    """)
}

test "a process tree's link to an only child stays typed" {
  expect_redrawn("""
    init-+-cron         ¦ init─┬─cron
         `-sshd---bash  ¦      └─sshd---bash
    """)
}

test "a drawn line can also be lengthened to a corner, a wall, a title or an arrow's label" {
  expect_redrawn("""
    ├─--+ a      ┌─--T--─┐  ¦ ├───┐ a      ┌───T───┐
    │   `-- b    │       │  ¦ │   └── b    │       │
    ├─--yes--> c ├──-----|  ¦ ├───yes──► c ├───────┤
    └───--.      └───────┘  ¦ └─────┐      └───────┘
          |                 ¦       │
    """)
}

test "a last child isn't joined to its parent's next sibling" {
  expect_round_trip("""
    app      ¦ app
    |-+ a    ¦ ├─┐ a
    | +-- b  ¦ │ └── b
    +-+ c    ¦ ├─┐ c
    | +-- d  ¦ │ └── d
    +-+ e    ¦ └─┐ e
      +-- f  ¦   └── f
    """)
}

test "a last child ends its line in a process tree, a half-drawn one or one that overhangs" {
  expect_redrawn("""
    init-+-a-+-b  app      app          ¦ init─┬─a─┬─b  app      app
         |   +-c  ├─┐ a    +-- a        ¦      │   └─c  ├─┐ a    ├─┐ a
         +-d-+-e  │ ├── b  | |-- b      ¦      └─d─┬─e  │ ├── b  │ ├── b
             +-f  +-+ c    | |   |-- c  ¦          └─f  └─┐ c    │ │   └── c
                    +-- d  +----- d     ¦                 └── d  └───── d
    """)
}

test "a last child isn't joined to its parent's next sibling, if that has no children" {
  expect_redrawn("""
    app      app        ¦ app      app
    +-+ a    +--+-- a   ¦ ├─┐ a    ├──┬── a
    | +-- b  |  +-- b   ¦ │ └── b  │  └── b
    +-+ c    +--+-- c   ¦ ├─╴ c    └───── c
    +-- d               ¦ └── d
    """)
}

test "a box keeps its wall, although lines leave it as branches would" {
  expect_redrawn("""
    +---+--> a  +----+ 0x00  +---+--> a  ¦ ┌───┬──► a  ┌────┐ 0x00  ┌───┬──► a
    |   +--> b  |    +--> x  | x +--> b  ¦ │   ├──► b  │    ├──► x  │ x ├──► b
    +---+--> c  +----+ 0x10  +---+--> c  ¦ └───┴──► c  ├────┤ 0x10  └───┼──► c
                |    +--> y      +--> d  ¦             │    ├──► y      └──► d
                +----+ 0x20              ¦             └────┘ 0x20
    """)
}

test "a child may be above its parent, in a tree that's entered partway down" {
  expect_redrawn("""
        +-- a      ¦     ┌── a
        |   +-- b  ¦     │   ┌── b
        +---+-- c  ¦     ├───┼── c
        |   +-- d  ¦     │   └── d
    r --+          ¦ r ──┘
    """)
}

test "an empty cell that a line leaves isn't a branch's children, if it's plainly in a box" {
  expect_redrawn("""
    +---+--> a  +----+ note  ¦ ┌───┬──► a  ┌────┐ note
    |   +--> b  | x  |       ¦ │   ├──► b  │ x  │
    +---+ note  +----+ note  ¦ ├───┘ note  ├────┤ note
    |           |    +-- b   ¦ │           │    ├── b
    v           +----+-- c   ¦ ▼           └────┼── c
                     +-- d   ¦                  └── d
    """)
}
