# redraw

A Stet package that converts diagrams typed with hyphens, bars and plus signs into box-drawing characters, and back. It leaves the punctuation in labels alone, and points out lines that miss their corner by one column. It can take a whole source file or Markdown document, and change just its comments or diagram blocks.

    +-----------+     +-------+        ┌───────────┐     ┌───────┐
    | front-end |---->| a + b |        │ front-end ├────►│ a + b │
    +-----+-----+     +-------+        └─────┬─────┘     └───────┘
          |                                  │
          v                                  ▼
          vendor                             vendor
          |-- c++                            ├── c++
          `-- read-me                        └── read-me

## Using it

Add it with `stet add DIR local/redraw`, where DIR is this folder. It uses no ports.

```stet
import local/redraw

fn main() {
  redrawn = redraw.to_drawn("+-----+\n| a-b |\n+------+")
  Console.print(redrawn.text)
  for miss in redrawn.near_misses { Console.print("{miss}") }
  Console.print(redraw.to_typed("a ──► b"))
}
```

    ┌─────┐
    │ a-b │
    └──────+
    2:7: this line misses the corner at 3:8 by one column
    a --> b

| Call | What it returns |
|-|-|
| `to_drawn(text, tab_width = 8, kind = :plain)` | The redrawn `text`, and `near_misses`. Each of those has a `line_end` and a `corner`, with a `row` and a display `column` that count from 1. |
| `to_typed(text, tab_width = 8, kind = :plain)` | The text, with its horizontal and vertical lines and their arrowheads typed again. |

Neither call can fail. Columns are counted as a terminal shows them, with tabs, wide characters and accents. Color codes count as text, so strip them first, or the wall after a colored label will be out of line and stay typed. You can type changes onto a diagram that's been drawn, and redraw it.

demo/main.stet is a filter that uses the package:

    stet build demo/main.stet -o tmp/demo
    echo 'a --> b' | tmp/demo
    echo 'a ──► b' | tmp/demo --typed
    tmp/demo --kind slashes < main.c
    tmp/demo --kind markdown --typed < guide.md

Its kinds are `plain`, `slashes`, `hashes`, `dashes` and `markdown`.

## Source code and Markdown

| `kind` | What may change |
|-|-|
| `:plain` | Everything |
| `:source(syntax)` | The inside of comments |
| `:markdown` | The inside of diagram blocks |

The inside gets the answer that plain text would, if everything outside were blanks of the same width. The marks that open and close a comment or a block are outside. So code never joins a line or causes a near miss, and a near miss has its row and column in the whole file.

```stet
import local/redraw { Pair, Quote, Syntax, slashes, to_drawn, to_typed }

fn main() {
  Console.print(to_drawn("while (x --> 0) \{  // x --> 0", kind: :source(slashes())).text)
  Console.print(to_drawn("Use `a --> b`:\n~~~\na --> b\n~~~", kind: :markdown).text)

  lua = Syntax {
    row_comments: ["--"],
    enclosed_comments: [Pair { open: "--[[", close: "]]" }],
    quotes: ["'", "\""].map(mark => Quote { mark, spans_rows: false, has_escapes: true }),
  }
  Console.print(to_typed("s = '└─►'  -- └─►", kind: :source(lua)))
}
```

    while (x --> 0) {  // x ──► 0
    Use `a --> b`:
    ~~~
    a ──► b
    ~~~
    s = '└─►'  -- +->

If typing a comment or a block back would open or close a comment, a string or a block, all of it stays drawn. So `<!-- a ──► b -->` stays as it is, in a syntax that has those marks.

### Source code

| Ready-made syntax | Comments | Quotes within a row | Quotes that span rows | Escapes |
|-|-|-|-|-|
| `slashes()` | `//`, `/*` to `*/` | `"`, `'` | a backtick | yes |
| `hashes()` | `#` | `"`, `'` | `"""`, `'''` | yes |
| `dashes()` | `--`, `/*` to `*/` | none | `"`, `'` | no |

The file is read from its start, and the longest mark at a place wins. Nothing opens inside a comment or a string. One that's never closed runs to the end of the text, or of its row if it can't span rows. With escapes, a backslash protects the next character, even a row's end. A row comment's mark takes in any repeats of its last character, as in `///`. An empty mark is ignored. So is the whole of a pair that has one, since a comment that could never close would let all the code after it be redrawn.

Banners such as `# ---- Parsing ----` stay typed: a row is left as it was if its redrawn comments would have no drawing character but `─`, and no drawn arrowhead. `▲`, `▼`, `◄` and `►` always count as arrowheads. An arrow such as `→` counts only at the end of a line, so `# ---- in → out ----` stays typed.

These rules are simpler than any real language's, so look at the diff. Where they misread a file, code can be taken for a comment, and redrawn.
- Comments don't nest. The first `*/` ends one, and what's left of the outer one is read as code.
- A pattern between slashes isn't a string. So in `/[/*]/` a comment opens, and in `/"/` a string does.
- Raw strings, here-documents and code inside a string's `${…}` aren't known. A backslash at the end of Go's raw string protects its backtick.
- A lone apostrophe, as in Rust's `&'a str`, opens a string, which hides a comment later in its row. With `dashes()` it runs on to the next apostrophe.
- A mark opens a comment wherever it's outside a string, as the `#` in a shell's `$#` does, or the `//` of a URL with no quotes.
- A docstring is a string, so its diagrams stay typed. Code that's commented out is a comment, so it's redrawn.
- A backslash doesn't carry a row comment on to the next row, as it does in C.
- A line that has a row to itself, with no corner or arrowhead, is a banner even in a diagram.

### Markdown

A diagram block is one of these:
- A fenced block with no label, or one whose label's first word is `text`, `txt`, `plain` or `ascii`, in any case. A fence is a row of three or more backticks or tildes, at any indentation. After backticks, its label has no backtick. The fence that opens a block may follow list markers, each of which is `-`, `*`, `+`, or digits and then `.` or `)`, with blanks after it. The block ends at a row with only as many or more of the same mark, or else with the text.
- Outside fences, a run of rows that are each indented by four spaces or a tab, if it follows a blank row or starts the text.

There are some limits:
- A list's indented paragraphs are taken for diagram blocks, and so are indented rows of HTML or front matter that follow a blank row.
- A code sample that's indented, or fenced with no label, is redrawn. Give it a label.
- A fence after a quotation's `>` isn't seen.
- A block doesn't end with its list item. If its fence is never closed and has no label, the prose after it is redrawn to the end of the text.
- A row of backticks or tildes is a fence even in an indented block, or under a heading.

## What counts as a line

Tracing starts from marks that plainly belong to a diagram, and takes in whatever connects to them.

| Redrawn | Left alone |
|-|-|
| Boxes, bordered tables and trees | Markdown tables, underlined headings and rules, even in a comment |
| `a --> b`, `a --yes--> b` | `a -> b`, `p->next`, `<!-- note -->` |
| `a ---- b`, `[a]--[b]` | `well-known`, `--flag`, `a --- b`, `"-----"` |
| `\|-sda1` on a trunk that ends in `` `-sda2 `` | `\|-v` on any other trunk, `` `-v` ``, `` `-q' `` |
| `+=====+` and `\|=====\|` in a box | `a == b`, `==>`, a heading's `=====` |
| A plus sign where lines meet | `1 + 2`, `C++`, `+-5` |
| Bars that reach a corner, or stand clear of text | `cat \| grep`, `a \|\| b` |
| A `v` alone under a line | `very`, `-v`, `let v = 1` |

These are judgments about shapes. In plain text, `-->` in a string is redrawn too, so give a source file its kind. NOTES.md has the finer rules.

A line that's been drawn can settle a mark beside it, so tracing is repeated until nothing changes, which nearly always takes two passes. A junction that one pass drew is put right if a later one draws the marks around it. A paragraph that's still changing after 32 is left as it was typed, even if there's a tree in it, and nothing tells the caller. The only ones known are long, repeated patterns of stray marks.

There are some other limits:
- Diagonals aren't converted, in either direction.
- A rule that's alone in a comment's row stays typed, even if it's under no heading.
- A wall that's one column off in the middle of a box isn't a near miss, since it misses a wall and not a corner. Nor is a lone `v` beside a corner, since it has no line.
- A floor that stops one space short of its corner isn't pointed out if its title cuts that part off, and the part has under four hyphens or touches the title, as in `+-- app --- +`. Those hyphens stay typed, like a label's.
- A plus sign in a wall may break its box if it's next to a floor that has no marks for its corners, or that stays typed.
- A wall that misses a plus sign isn't pointed out there if text touches that plus sign, as in `+-------+note`.
- A `<!--` that isn't directly after a backtick, an apostrophe or a double quote opens an HTML comment, so the next `-->` stays typed, even paragraphs later. A quoted one has that effect only in its own paragraph.

## Bars in labels

A column of bars inside a box is text if, in every row, its bar touches text on both sides or is half of a `||`. It's still a wall if a plus sign or a drawn junction marks either end.

    +--------+-----+      ┌────────┬─────┐
    | a || b | R|W |      │ a || b │ R|W │
    | c || d | R|X |      │ c || d │ R|X │
    +--------+-----+      └────────┴─────┘

The text can't always settle this, so there are some limits:
- A real wall stays typed if text touches it on both sides in every row, and neither end has a plus sign. Give it one. So does the inner half of a `||` that's meant as a double wall.
- A label's bars are taken for a wall if they line up and reach a floor, and one of them has a space beside it, as in `a | b`. So are those that end at a corner, or one column from a plus sign that has no wall there, which is pointed out as a near miss.
- A bar that a line or an arrow comes to from the side is a wall, even if it's half of a `||`. So `|---||---|` makes two walls of an `a || b` above it.
- A box needs both sides, a top and a bottom. Outside one, bars that line up and reach a floor are a wall, whatever touches them.
- A label's bar is pointed out as a near miss if a line joins the floor one column beside it.

## Double rules

In a box or a bordered table, a run of equals signs from one plus sign or wall to the next is drawn as a double line. Walls and rules of hyphens stay single. Where a line ends against the rule with no plus sign, that `=` becomes `╤`, `╧` or `╪`. `to_typed` turns every `═` back into `=`.

    +------+-------+      ┌──────┬───────┐
    | Name | Value |      │ Name │ Value │
    +======+=======+      ╞══════╪═══════╡
    | a    | 1     |      │ a    │ 1     │
    +------+-------+      └──────┴───────┘

There are some limits:
- Two of the rule's walls have to lead to another floor, though they may be a column off. So a table with no top or no bottom is bordered only if it has another floor, and a rule stays typed above rows that nothing closes, or if it links two boxes. So do arrows such as `==>`, and lines of `_` or `~`.
- Equals signs stay typed if a title, an arrowhead, a colon, a hyphen or a space breaks their run, or if it ends at a rounded corner's dot or quote. So a double rule that stops one space short of its corner stays typed and isn't pointed out, though a wall that misses a double rule's corner is.
- An `=` in a tight cell, as in `|a|=|b|`, is a label, unless its line has another `=` or it's between two corners.
- Two full progress bars such as `|=====|` are taken for a box, if an empty one is between them.

## Trees

A tree's first branch reaches up to the name directly above it, and a child under the last hyphen of its parent's branch is joined to that hyphen. A last child's line ends at that child, whatever branch is on the row below. A tree may be indented or in a comment.

    app              app              sda           sda
    +-- left-pad     ├─┐ left-pad     |-sda1        ├─sda1
    | `-- core       │ └── core       `-sda2        └─sda2
    `-- c++          └── c++            `-vg-root     └─vg-root

Hyphens between a drawn branch and a name that touches them are part of the name, as in `├─-.mount`. Those that end at a space, an arrowhead or a real corner are drawn, so you can lengthen a branch.

There are some limits:
- A name is taken for something that you've typed onto a drawn tree if it starts with an arrowhead, an arrow or a branch, as in `├─>out` and `├── +- a`, or with a bar or a plus sign that a line meets.
- A branch of one hyphen with no space looks like an option, so it counts only where its trunk ends in a backtick branch. A backtick that opens a quotation, closed on that row by a backtick or an apostrophe, isn't such a branch. So a trunk whose last branch is `` `-bob's `` is left unfinished.
- A first branch that's typed with a plus sign doesn't reach up to a name if its trunk ends in a bar or an arrowhead, unless that trunk is left running beside its last branch's children. One that's typed with a bar does. Neither does if it's a box's corner, or if a line enters its trunk from the left. That includes a trunk that ends in the middle of a floor, or at a corner that turns left.
- `|-- Title` on a box with no right side is taken for a first branch, so it reaches up to a caption.
- A tree is taken for a box if it starts with a plus sign and its last row turns down to no child, as in `+-+ c`, directly under another's last child. A fork that's typed with a bar, as in `|--|-- c`, is joined to the line above it.
- If a trunk that's left running stops just above a name, a bar, a lone `v` or a corner's mark there may carry it on.
- A child that's indented past the end of its parent's name doesn't hang from it, so an only child that's typed with a backtick stays typed there.
- The three hyphens in a process tree's `sshd---bash` stay typed, as they would in a name.
- A line in a root's name, or after a bracket or a bar in another name, is drawn, as in `b (c----d)`. So is `+- b` in a name, if it lines up with another.
- `|- a` isn't a branch right after a word, such as `REM`, unless its trunk ends in another mark.
- An escaped option that starts a row under other text, such as Markdown's `\--all`, is taken for an only child.

## What's proved, and what's tested

Proved, for every text, kind and syntax:
- Both calls return, and never panic, unless memory runs out. `to_drawn` traces plain text at most 67 times, Markdown 69 and source code 137.
- Neither changes anything outside the comments or diagram blocks that it finds. Finding them is only tested.
- Both only swap marks, one for one. Nothing is added, dropped or put in another order.
- `to_drawn` makes only these swaps. A hyphen or a bar may become a light line or a double line's junction, but never `═`. A corner's mark or a light line may become a light or a double line. An `=` or a double line may become a double line. `<`, `>`, `^`, `v` and `V` may become their arrowheads.
- `to_typed` swaps only drawn lines and arrowheads, and never changes ASCII. `═` can only become `=`, another horizontal line `-`, a vertical one `|`, and any other `+`, except that `├` may become `|`, and `└` a backtick.
- The only letter that `to_drawn` changes is a `v` or `V`, which becomes `▼`. It had a blank or a line's mark on each side, and in the result a drawn line comes down to it.
- A hyphen or a plus sign between two ASCII letters or digits is never drawn.
- Equals signs are drawn only as a whole run, with a line's mark touching each end. So those in `a == b`, `x += 1` and `==>` never are.
- Each near miss has a hyphen, a bar or a drawn line at one position, and a corner's mark or a drawn junction at the other, one column from where that line is heading. Near misses are in reading order.
- Once a junction's arms have been decided, the character that's picked for it has exactly those arms.
- When `to_typed` picks the character for a place, it never picks a drawn horizontal or vertical line.

Here a corner's mark is a plus sign, a dot, a comma, an apostrophe, a backtick or either slash. A line's mark is one of those, a hyphen, a bar or a box-drawing character, even if it's really part of a label. The double lines are `═` and its junctions with single walls. In source code and Markdown, everything outside the comments or diagram blocks counts as blank.

Checked on every call of `to_drawn`:
- Every character that may change is in the row and column where it was, and every row is as wide. The claims above about a letter's line, a word's hyphen, a run of equals signs and the near misses rest on this check too.
- Redrawing the result gives the same text, and the same near misses unless it's source code. There, a banner among stray marks may have other near misses the second time.
- A near miss in a banner still has its line. If not, the near misses would be found again in the result.

It's proved that no other result is returned. If either of the first two checks failed, the text would come back as it was typed. No text is known to fail any of them.

Only tested:
- That anything is drawn at all, and which marks count as lines. So the proofs don't show that other labels and names are left alone, or that a tree's branches are drawn and hang from their parents. Nor do they show that a label's bars are told from a wall, or its `V` from an arrowhead.
- That no name in a tree hangs from two parents, and that a box is drawn whole where an arrow meets its wall.
- That equals signs are drawn just in boxes and bordered tables, and which junctions are double.
- Which arms a junction gets.
- That the line at a near miss really ends there, that the mark is really a corner, and that no near miss is left out.
- That Markdown tables and underlined headings are left alone, and so is a finished diagram that didn't come from `to_drawn`.
- Where comments, strings and blocks start and end, and that neither call opens or closes one.
- That the inside gets plain text's answer, that banners stay typed, and that the code beside a comment keeps its columns.
- That columns are counted as a terminal shows them, and that each drawing character has the arms that Unicode gives it. The claims and the checks use the package's own count and its own table.
- That `to_typed` keeps every column, and puts each character that it chose into the text. Each mark that it swaps is one column wide, and is tried beside every character of Unicode's first two planes.

REVIEWS.md has ordinary diagrams on which some of these went wrong, and many still do: labels, junctions, near misses, double rules and Markdown tables.

The tests have pictures, generated mazes and boxes with misplaced walls (both with single and double rules), boxes, flowcharts, tables with bars in their labels, trees (typed, typed back and finished), fences in lists and Markdown tables with known answers, every grid of 2 by 3 or 3 by 2 of the commonest marks, and random scribbles. The grids and scribbles are judged by rules that use none of the package's code, and that accept either answer where a shape could be read both ways. Generated source files, in the ready-made syntaxes and in odd ones, and generated documents are compared with a slow model of each kind's rules.

Of 28 million random scribbles, two got a wrong arm, and one a false near miss under a Markdown table. Of 12 million that were made from scraps of trees, three got a wrong arm. They're of three kinds, each among stray marks:

    a          a                   │          │           a          a
    +-+-\      └───┐           --├+       ┌─┬+            +--a       ┌──a
        \- a       └─ a        | |- a     │ └─ a          ^          ▲
                                                          |          │

- A branch keeps its arm up, although a later pass draws its name as a corner.
- A junction keeps its arm to a plus sign that's a missed corner in one pass, and a name in the next.
- A plus sign doesn't reach up to its name if an arrow points at it from below.

Of 1.5 million that were made from scraps of tables with double rules, none got a wrong arm. Of 900,000 that were dense with equals signs, two did. In each, a double junction with no `═` beside it didn't gain an arm to a line that a later pass drew.

How long one tracing takes isn't proved. Ten megabytes of solid boxes, single or double, took about 2 seconds and 340 MB, and of the shortest branches about 3 seconds and 660 MB. One megabyte of a pattern that never settles took about 2 seconds, or 8 in comments. Ten megabytes of source code with an arrow or a banner every few rows took about 4 seconds and 500 MB, and of the shortest Markdown blocks about 3 seconds and 780 MB. Ten megabytes of source code with a double box and a banner every five rows took about 6 seconds and 590 MB.
