# Reviews

## 2027-01-09, at 25027cb

Everything was run through demo/main.stet. I tried:
- About 200 diagrams by hand: tables, packet headers, sequence charts, half-drawn boxes, wide characters and each kind of text, with some typed back.
- The diagrams in real C headers, Go and Python sources and Vim's help. Redrawing each result changed nothing.
- 60,000 generated tables with known answers, with single and double rules and punctuation in their cells. Each wrong one had a bar in a label, or `--`, `==` or `->` in a cell with no padding.
- 600,000 scribbles with odd Unicode, over all five kinds. None panicked, changed on a second redrawing or left a box beside it typed.
- About 30 repeated patterns, at 10,000 and 40,000 copies. Time grew in step with size, and none took half a second.

### Bugs, worst first

Each is plain text unless it says otherwise. The pictures show the input, the right answer, and what the program did.

**1. Bars in labels are drawn as a wall if they line up on two rows.** The table gains a column that it never had, with no warning. Rule 2 in NOTES.md says that labels keep their bars, and README.md lists `a || b` as left alone. Here every real wall is marked by a plus sign.

    +------+-----+      ┌──────┬─────┐      ┌──────┬─────┐
    | mode | who |      │ mode │ who │      │ mode │ who │
    +------+-----+      ├──────┼─────┤      ├──┬───┼─────┤
    | R|W  | me  |      │ R|W  │ me  │      │ R│W  │ me  │
    | R|X  | you |      │ R|X  │ you │      │ R│X  │ you │
    +------+-----+      └──────┴─────┘      └──┴───┴─────┘

    +--------+          ┌────────┐          ┌───┬┬───┐
    | a || b |          │ a || b │          │ a ││ b │
    | c || d |          │ c || d │          │ c ││ d │
    +--------+          └────────┘          └───┴┴───┘

One such bar is enough if there's a `V` under it. Then a label loses a letter too, against rule 4. Typing back gives a small `v`, and plus signs that weren't there.

    +-----+             ┌─────┐             ┌──┬──┐
    | R|W |             │ R|W │             │ R│W │
    |  V  |             │  V  │             │  ▼  │
    +-----+             └─────┘             └─────┘

**2. Two plus signs side by side break a box's floor.** The first picture is how LLVM's RDFGraph.h draws a line that leaves a box next to its corner. The corner stays typed, the junction lacks its left arm, and there's a false near miss (2:1 misses 3:2). The second gets a gap in its floor, with no warning. SPEC.md gives a junction exactly the arms that connect, and these aren't two boxes that touch. The first goes wrong in the same way at the right corner, and with a double floor.

    +------+            ┌──────┐            ┌──────┐
    | node |            │ node │            │ node │
    ++-----+            └┬─────┘            +┌─────┘
     |                   │                   │
     v                   ▼                   ▼

    +------+            ┌──────┐            ┌──────┐
    | node |            │ node │            │ node │
    +-++---+            └─┬┬───┘            └─┐┌───┘
      ||                  ││                  ││
      ||                  ││                  ││

**3. A Markdown table in some doc comments is redrawn, so it stops being a table.** Rule 8 says that Markdown tables stay as they are, and README.md adds "even in a comment". This is R's doc comment, with `--kind hashes`. Doxygen's `///<` goes the same way with `--kind slashes`. After `#`, `//!` or `///` the table is kept.

    #' | a | b |        #' | a | b |        #' │ a │ b │
    #' |---|---|        #' |---|---|        #' ├───┼───┤
    #' | 1 | 2 |        #' | 1 | 2 |        #' │ 1 │ 2 │

**4. A box's double rules stay typed if one row of a wall is something other than a bar.** That may be an arrowhead, a port's `o`, a gap for an arrow, or the `:`, `~` or `/` that marks a field of any length. The ticket's rule 1 draws the rules of any box, and the same boxes typed with hyphens are drawn whole. The second also has one wall typed and one drawn, which is what the ticket complains of. README.md's limit, that two walls must lead to another floor, might be read to allow the second, but the first one's walls are unbroken.

    +=====+             ╒═════╕             +=====+
    | a   |             │ a   │             │ a   │
    v     |             ▼     │             ▼     │
    | b   |             │ b   │             │ b   │
    +=====+             ╘═════╛             +=====+

    +=====+             ╒═════╕             +=====+
    | a   |             │ a   │             | a   │
    :     :             :     :             :     :
    | b   |             │ b   │             | b   │
    +=====+             ╘═════╛             +=====+

**5. A line that leaves a box three columns wide isn't joined, and gets two false near misses** (4:2 misses 3:1 and 3:3). NOTES.md says that a line that leaves a box beside a complete corner isn't a near miss, and that one that ends against another is joined to it. A box that's one column wider is right. A resistor in a circuit, with a wire at each end, gets four.

    +-+                 ┌─┐                 ┌─┐
    |R|                 │R│                 │R│
    +-+                 └┬┘                 └─┘
     |                   │                   │
     v                   ▼                   ▼

**6. A link of equals signs between two boxes is drawn if they're inside a third.** README.md and NOTES.md both say that such a link stays typed. It does if the outer box has a blank row above and below them. A link between two boxes' tops, as in `+---+===+---+`, is drawn too, and so are two links, one above the other. It does little harm, and the owner may prefer to change the words.

    +---------------+   ┌───────────────┐   ┌───────────────┐
    | +---+   +---+ |   │ ┌───┐   ┌───┐ │   │ ┌───┐   ┌───┐ │
    | | a |===| b | |   │ │ a │===│ b │ │   │ │ a ╞═══╡ b │ │
    | +---+   +---+ |   │ └───┘   └───┘ │   │ └───┘   └───┘ │
    +---------------+   └───────────────┘   └───────────────┘

### For the owner to decide

These follow the ticket, or a limit in README.md or NOTES.md, but could hurt. I saw each, and none gives a warning.

- **Code and strings change where a file is misread.** With `slashes`, `r = /[/*]/;` makes a later `while (x --> 0)` into `x ──► 0`, and Go's `` `C:\` `` lets a later raw string that holds `// a --> b` be redrawn. With `hashes`, so is the string in `[ $# -gt 0 ] && echo "a --> b"`, and a here-document's row that starts with `#`. A directive such as `//go:generate x --a-->b` changes too, since it's a comment.
- **One fence after a list's bullet turns what follows inside out.** The prose after it is redrawn, and so is a later `mermaid` block, whose `A --> B` then no longer works. A list's indented paragraph and a code sample with no label are redrawn too.
- **A cell that's full of equals signs becomes a rule.** In a bordered table, a full progress bar `|==========|` becomes `╞══════════╡` while the partial ones stay typed, and the operator in `|==|equal|` can become `╞══╡equal│`. Outside a table, a full bar directly above `|----------|` becomes a box.
- **Hyphens in a cell can be lost as a label.** A placeholder `| ---- |` is drawn, and `|--    |` becomes `├──    │`.
- **A box is left half drawn** if its double rule has a title (`+== Title ==+`), an arrowhead (`+===v===+`) or alignment colons (`+:====+`), or stops a space short of its corner. That last one is a line that misses its corner by one column, which SPEC.md says is pointed out.
- **A misplaced wall isn't pointed out** where a note touches its corner, as in `+-------+note`, and a `<!--` that's never closed leaves the next arrow typed, paragraphs later.

## 2027-01-09, at 979a1b9

This looked where the review above didn't, through demo/main.stet and a build for Python. I tried:
- About 200 more cases by hand: the output of common tools, labeled links, typing onto drawn diagrams, and custom syntaxes.
- 60,000 generated flowcharts with known answers, with links routed between boxes. They found bugs 1 and 4.
- 20,000 finished trees in four styles, each redrawn, and also typed back and then redrawn. They found bug 3, and showed how often bug 2 happens.
- Tab widths from 0 to 256, a byte order mark, and labels in about 30 scripts and kinds of emoji. I saw nothing wrong.
- 250,000 random repeated patterns, for speed. None panicked, and three were slow (see the end).

### Bugs, worst first

Each is plain text, and none gives a near miss. The pictures show the input, the right answer, and what the program did.

**1. An arrow that points at a plus sign in a wall breaks the box.** The box loses that wall and both its corners. NOTES.md says that an arrow's tip joins a corner mark, and rule 3 gives a junction the arms that connect. It's right if the arrow points left, or if the box is a row taller. The same happens in a comment, and after `├────►┤` is typed back.

    +---+     +---+     ┌───┐     ┌───┐     ┌───┐     ╶───┐
    | a +---->+ b |     │ a ├────►┤ b │     │ a ├────►+ b │
    +---+     +---+     └───┘     └───┘     └───┘     ╶───┘

**2. A child is joined to its parent's next sibling, if that sibling's branch is typed `+-+`.** Here `b` is joined to `c`, and `c` hangs from both `app` and `a`. Rule 7 says that every branch hangs from its parent. `to_typed` gives just this input for the right answer, and for the trees that npm draws, so typing a tree back to edit it and then redrawing it goes wrong. That happened to about one in eight generated trees in npm's style.

    app                 app                 app
    |-+ a               ├─┐ a               ├─┐ a
    | +-- b             │ └── b             │ ├── b
    +-+ c               └─┐ c               └─┤ c
      +-- d               └── d               └── d

**3. Redrawing a finished tree eats the hyphens that start a name,** if no space comes before the name. This is how systemd shows its root mount, `-.mount`. Likewise `└─-1` becomes `└──1`, and `└──--all` becomes `└────all`. Rule 5 says that a tree that's already drawn stays as it is, and rule 2 that names keep their hyphens.

    local-fs.target     local-fs.target     local-fs.target
    ├─-.mount           ├─-.mount           ├──.mount
    └─boot.mount        └─boot.mount        └─boot.mount

**4. An arrowhead that comes straight after a plus sign stays typed, and the line is broken there.** In the first picture the corner stays typed too. In the second it becomes half a line, and the floor loses its junction. SPEC.md has corners and arrowheads drawn, and neither README.md nor NOTES.md makes an exception for these. The first is right with `+->`, and the second if the floor has no plus sign under the `v`. `<+` and `^` go wrong in the same ways, and `| a +>| b |` costs the first box a wall and two corners.

    a                   a                   a
    | +---+             │ ┌───┐             │ ┌───┐
    +>| b |             └►│ b │             +>│ b │
      +---+               └───┘               └───┘

    a ---+              a ───┐              a ───╴
         v                   ▼                   v
       +-+-+               ┌─┴─┐               ┌───┐
       | b |               │ b │               │ b │
       +---+               └───┘               └───┘

**5. In a sequence chart, a lifeline that only receives arrows stays typed from top to bottom.** README.md redraws bars that stand clear of text, and these have only an arrowhead beside them. It's right as soon as `B` sends one reply.

    A           B       A           B       A           B
    |           |       │           │       │           |
    |---ping--->|       ├───ping───►│       ├───ping───►|
    |           |       │           │       │           |

**6. Of arrows that are two columns apart, only the outer ones get their heads.** Each is a `v` alone under a line, which README.md lists as redrawn. `^ ^ ^` goes the same way.

    +-------+           ┌───────┐           ┌───────┐
    |  bus  |           │  bus  │           │  bus  │
    +-+-+-+-+           └─┬─┬─┬─┘           └─┬─┬─┬─┘
      | | |               │ │ │               │ │ │
      v v v               ▼ ▼ ▼               ▼ v ▼

**7. A line with a label in it is drawn on one side of the label only.** The rest stays typed, and isn't joined to its wall. README.md draws `a --yes--> b`, and the first picture is right if its walls have plus signs or its label has a space on each side. In the second, the labels' space and plus sign make the difference.

    +---+          +---+    ┌───┐          ┌───┐    ┌───┐          ┌───┐
    | a |---uses---| b |    │ a ├───uses───┤ b │    │ a ├───uses---│ b │
    +---+          +---+    └───┘          └───┘    └───┘          └───┘

    A             B     A             B     A             B
    |             |     │             │     │             │
    |--GET /a---->|     ├──GET /a────►│     │--GET /a────►│
    |<--SYN+ACK---|     │◄──SYN+ACK───┤     │◄──SYN+ACK---│
    |<----ok------|     │◄────ok──────┤     │◄────ok──────┤
    |----ok------>|     ├────ok──────►│     ├────ok──────►│
    |             |     │             │     │             │

### For the owner to decide

- **A tree in lsblk's style can't be redrawn once it's typed back.** `to_typed` ends its trunk in a plus sign, and README.md counts such tight branches only where the trunk ends in a backtick. So both calls keep their rules, but a tree like README.md's `sda` comes back half drawn. These are the tree, what `to_typed` gave, and what `to_drawn` made of that:

      sda                 sda                 sda
      ├─sda1              |-sda1              │-sda1
      └─sda2              +-sda2              └─sda2
        └─vg-root           `-vg-root           └─vg-root

- **In Markdown, an HTML comment can lose its closing mark.** If its `-->` is on an indented row in a block that follows a blank row, it becomes `──►`, and the comment then hides the rest of the document. README.md says that such rows are taken for diagram blocks, but not that this can follow.
- **Clang's syntax trees are left half drawn.** A last branch whose row has a quoted type, such as `` `-FunctionDecl main 'int ()' ``, is taken for a quotation, so its whole trunk stays typed while deeper branches are drawn. README.md gives the rule.
- **A Markdown table directly under a rule of four or more hyphens is redrawn,** unless that rule underlines a heading. Under `---` it's kept. NOTES.md allows this.
- **Code changes in a file whose rows end in a carriage return alone.** The first `//` comment runs to the end of the file, so a later `while (x --> 0)` becomes `x ──► 0`. NOTES.md says that rows end at a line feed.
- **One very wide pattern takes time that grows with the square of its size.** Its three rows are `+-`, nothing and `|-`, followed by copies of `+--`, `| '` and `---`, and then by `a '`, nothing and `a`. With 16,000 copies it took 2 seconds, and with 64,000 (580 KB) it took 36. Ordinary tables and timelines of that shape were fast, so I don't count it as a bug.
