# Reviews

## 2027-01-09, at 25027cb

Everything was run through demo/main.stet. I tried:
- About 200 diagrams by hand: tables, packet headers, sequence charts, half-drawn boxes, wide characters and each kind of text, with some typed back.
- The diagrams in real C headers, Go and Python sources and Vim's help. Redrawing each result changed nothing.
- 60,000 generated tables with known answers, with single and double rules and punctuation in their cells. Each wrong one had a bar in a label, or `--`, `==` or `->` in a cell with no padding.
- 600,000 scribbles with odd Unicode, over all five kinds. None panicked, changed on a second redrawing or left a box beside it typed.
- About 30 repeated patterns, at 10,000 and 40,000 copies. Time grew in step with size, and none took half a second.

### Bugs, worst first

Each is plain text unless it says otherwise. The pictures show the input, the right answer, and what the program did.

**1. Bars in labels are drawn as a wall if they line up on two rows.** The table gains a column that it never had, with no warning. Rule 2 in NOTES.md says that labels keep their bars, and README.md lists `a || b` as left alone. Here every real wall is marked by a plus sign.

    +------+-----+      ┌──────┬─────┐      ┌──────┬─────┐
    | mode | who |      │ mode │ who │      │ mode │ who │
    +------+-----+      ├──────┼─────┤      ├──┬───┼─────┤
    | R|W  | me  |      │ R|W  │ me  │      │ R│W  │ me  │
    | R|X  | you |      │ R|X  │ you │      │ R│X  │ you │
    +------+-----+      └──────┴─────┘      └──┴───┴─────┘

    +--------+          ┌────────┐          ┌───┬┬───┐
    | a || b |          │ a || b │          │ a ││ b │
    | c || d |          │ c || d │          │ c ││ d │
    +--------+          └────────┘          └───┴┴───┘

One such bar is enough if there's a `V` under it. Then a label loses a letter too, against rule 4. Typing back gives a small `v`, and plus signs that weren't there.

    +-----+             ┌─────┐             ┌──┬──┐
    | R|W |             │ R|W │             │ R│W │
    |  V  |             │  V  │             │  ▼  │
    +-----+             └─────┘             └─────┘

**2. Two plus signs side by side break a box's floor.** The first picture is how LLVM's RDFGraph.h draws a line that leaves a box next to its corner. The corner stays typed, the junction lacks its left arm, and there's a false near miss (2:1 misses 3:2). The second gets a gap in its floor, with no warning. SPEC.md gives a junction exactly the arms that connect, and these aren't two boxes that touch. The first goes wrong in the same way at the right corner, and with a double floor.

    +------+            ┌──────┐            ┌──────┐
    | node |            │ node │            │ node │
    ++-----+            └┬─────┘            +┌─────┘
     |                   │                   │
     v                   ▼                   ▼

    +------+            ┌──────┐            ┌──────┐
    | node |            │ node │            │ node │
    +-++---+            └─┬┬───┘            └─┐┌───┘
      ||                  ││                  ││
      ||                  ││                  ││

**3. A Markdown table in some doc comments is redrawn, so it stops being a table.** Rule 8 says that Markdown tables stay as they are, and README.md adds "even in a comment". This is R's doc comment, with `--kind hashes`. Doxygen's `///<` goes the same way with `--kind slashes`. After `#`, `//!` or `///` the table is kept.

    #' | a | b |        #' | a | b |        #' │ a │ b │
    #' |---|---|        #' |---|---|        #' ├───┼───┤
    #' | 1 | 2 |        #' | 1 | 2 |        #' │ 1 │ 2 │

**4. A box's double rules stay typed if one row of a wall is something other than a bar.** That may be an arrowhead, a port's `o`, a gap for an arrow, or the `:`, `~` or `/` that marks a field of any length. The ticket's rule 1 draws the rules of any box, and the same boxes typed with hyphens are drawn whole. The second also has one wall typed and one drawn, which is what the ticket complains of. README.md's limit, that two walls must lead to another floor, might be read to allow the second, but the first one's walls are unbroken.

    +=====+             ╒═════╕             +=====+
    | a   |             │ a   │             │ a   │
    v     |             ▼     │             ▼     │
    | b   |             │ b   │             │ b   │
    +=====+             ╘═════╛             +=====+

    +=====+             ╒═════╕             +=====+
    | a   |             │ a   │             | a   │
    :     :             :     :             :     :
    | b   |             │ b   │             | b   │
    +=====+             ╘═════╛             +=====+

**5. A line that leaves a box three columns wide isn't joined, and gets two false near misses** (4:2 misses 3:1 and 3:3). NOTES.md says that a line that leaves a box beside a complete corner isn't a near miss, and that one that ends against another is joined to it. A box that's one column wider is right. A resistor in a circuit, with a wire at each end, gets four.

    +-+                 ┌─┐                 ┌─┐
    |R|                 │R│                 │R│
    +-+                 └┬┘                 └─┘
     |                   │                   │
     v                   ▼                   ▼

**6. A link of equals signs between two boxes is drawn if they're inside a third.** README.md and NOTES.md both say that such a link stays typed. It does if the outer box has a blank row above and below them. A link between two boxes' tops, as in `+---+===+---+`, is drawn too, and so are two links, one above the other. It does little harm, and the owner may prefer to change the words.

    +---------------+   ┌───────────────┐   ┌───────────────┐
    | +---+   +---+ |   │ ┌───┐   ┌───┐ │   │ ┌───┐   ┌───┐ │
    | | a |===| b | |   │ │ a │===│ b │ │   │ │ a ╞═══╡ b │ │
    | +---+   +---+ |   │ └───┘   └───┘ │   │ └───┘   └───┘ │
    +---------------+   └───────────────┘   └───────────────┘

### For the owner to decide

These follow the ticket, or a limit in README.md or NOTES.md, but could hurt. I saw each, and none gives a warning.

- **Code and strings change where a file is misread.** With `slashes`, `r = /[/*]/;` makes a later `while (x --> 0)` into `x ──► 0`, and Go's `` `C:\` `` lets a later raw string that holds `// a --> b` be redrawn. With `hashes`, so is the string in `[ $# -gt 0 ] && echo "a --> b"`, and a here-document's row that starts with `#`. A directive such as `//go:generate x --a-->b` changes too, since it's a comment.
- **One fence after a list's bullet turns what follows inside out.** The prose after it is redrawn, and so is a later `mermaid` block, whose `A --> B` then no longer works. A list's indented paragraph and a code sample with no label are redrawn too.
- **A cell that's full of equals signs becomes a rule.** In a bordered table, a full progress bar `|==========|` becomes `╞══════════╡` while the partial ones stay typed, and the operator in `|==|equal|` can become `╞══╡equal│`. Outside a table, a full bar directly above `|----------|` becomes a box.
- **Hyphens in a cell can be lost as a label.** A placeholder `| ---- |` is drawn, and `|--    |` becomes `├──    │`.
- **A box is left half drawn** if its double rule has a title (`+== Title ==+`), an arrowhead (`+===v===+`) or alignment colons (`+:====+`), or stops a space short of its corner. That last one is a line that misses its corner by one column, which SPEC.md says is pointed out.
- **A misplaced wall isn't pointed out** where a note touches its corner, as in `+-------+note`, and a `<!--` that's never closed leaves the next arrow typed, paragraphs later.
