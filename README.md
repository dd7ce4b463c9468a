# redraw

Comments and plain documents are full of boxes, trees and arrows that were typed with hyphens, bars and plus signs. This Stet package redraws them with box-drawing characters, and can type them back. It leaves the punctuation in their labels alone, and points out each line that misses its corner by one column, which it calls a near miss.

    +-----------+     +-------+        ┌───────────┐     ┌───────┐
    | front-end |---->| a + b |        │ front-end ├────►│ a + b │
    +-----+-----+     +-------+        └─────┬─────┘     └───────┘
          |                                  │
          v                                  ▼
          vendor                             vendor
          |-- c++                            ├── c++
          `-- read-me                        └── read-me

## Using it

To try it, build the demo in this folder. It's a filter that redraws its standard input, or types it back.

    stet build demo/main.stet -o tmp/demo
    echo 'a --> b' | tmp/demo
    echo 'a ──► b' | tmp/demo --typed
    echo 'while (x --> 0)  // x --> 0' | tmp/demo --kind slashes

The last three commands print these rows:

    a ──► b
    a --> b
    while (x --> 0)  // x ──► 0

To use the package in your own program, run `stet add DIR local/redraw` there, where DIR is this folder. It uses no ports.

```stet
import local/redraw

fn main() {
  redrawn = redraw.to_drawn("+-----+\n| a-b |\n+------+")
  Console.print(redrawn.text)
  for miss in redrawn.near_misses { Console.print("{miss}") }
  Console.print(redraw.to_typed("a ──► b"))
}
```

That program prints the redrawn box, its near miss, and an arrow that has been typed back:

    ┌─────┐
    │ a-b │
    └──────+
    2:7: this line misses the corner at 3:8 by one column
    a --> b

| Call | What it returns |
|-|-|
| `to_drawn(text, tab_width = 8, kind = :plain)` | The redrawn `text`, and `near_misses`. Each of those has a `line_end` and a `corner`, with a `row` and a display `column` that count from 1. |
| `to_typed(text, tab_width = 8, kind = :plain)` | The text, with its horizontal and vertical lines and their arrowheads typed again. |

Neither call can fail. Columns are counted as a terminal shows them, with tabs, wide characters and accents. You can type changes onto a diagram that's been drawn, and redraw it.

The `kind` says which parts of the text may change, so give a source file or a document its own.

| `kind` | The demo's `--kind` | What may change |
|-|-|-|
| `:plain` | `plain` | Everything |
| `:source(syntax)` | `slashes`, `hashes` or `dashes` | The inside of comments, apart from banners such as `# ---- Parsing ----` |
| `:markdown` | `markdown` | The inside of diagram blocks, which are indented, or fenced with no label or one such as `text` |

The package judges marks by their shapes, and it sometimes judges wrongly, so look at the diff before you keep it. [Limits](#limits) lists the known mistakes, and the sections after it give the rules.

## What's proved, and what's tested

These are proved, for every text, kind and syntax:
- Both calls return, and never panic, unless memory runs out. `to_drawn` traces plain text at most 67 times, Markdown 69 and source code 137.
- Neither changes anything outside the comments or diagram blocks that it finds. Finding them is only tested.
- Both only swap marks, one for one. Nothing is added, dropped or put in another order.
- `to_drawn` makes only these swaps. A hyphen or a bar may become a light line or a double line's junction, but never `═`. A corner's mark or a light line may become a light or a double line. An `=` or a double line may become a double line. `<`, `>`, `^`, `v` and `V` may become their arrowheads.
- `to_typed` swaps only drawn lines and arrowheads, and never changes ASCII. `═` can only become `=`, another horizontal line `-`, a vertical one `|`, and any other `+`, except that `├` may become `|`, and `└` a backtick.
- The only letter that `to_drawn` changes is a `v` or `V`, which becomes `▼`. It had a blank or a line's mark on each side, and in the result a drawn line comes down to it.
- A hyphen or a plus sign between two ASCII letters or digits is never drawn.
- Equals signs are drawn only as a whole run, with a line's mark touching each end. So those in `a == b`, `x += 1` and `==>` never are.
- Each near miss has a hyphen, a bar or a drawn line at one position, and a corner's mark or a drawn junction at the other, one column from where that line is heading. Near misses are in reading order.
- Once it's been decided which arms a corner, a tee or a cross has, the character that's picked for it has exactly those arms.
- When `to_typed` picks the character for a place, it never picks a drawn horizontal or vertical line.

Here a corner's mark is a plus sign, a dot, a comma, an apostrophe, a backtick or either slash. A line's mark is one of those, a hyphen, a bar or a box-drawing character, even if it's really part of a label. The double lines are `═` and its junctions with single walls. In source code and Markdown, everything outside the comments or diagram blocks counts as blank.

These are checked on every call of `to_drawn`:
- Every character that may change is in the row and column where it was, and every row is as wide. The claims above about a letter's line, a word's hyphen, a run of equals signs and the near misses rest on this check too.
- Redrawing the result gives the same text, and the same near misses unless it's source code. There, a banner among stray marks may have other near misses the second time.
- A near miss in a banner still has its line. If not, the near misses would be found again in the result.

It's proved that no other result is returned. If either of the first two checks failed, the text would come back as it was typed. No text is known to fail any of them.

The rest is only tested:
- The proofs don't show that anything is drawn at all, or which marks count as lines. So it's only tested that other labels and names are left alone, that a label's bars are told from a wall, and that its `V` is told from an arrowhead.
- It's only tested that a tree's branches are drawn and hang from their parents, that no name hangs from two, and that a box is drawn whole where an arrow meets its wall.
- The tests alone check which arms a junction gets, which junctions are double, and that equals signs are drawn just in boxes and bordered tables.
- They check that the line at a near miss really ends there, that the mark is really a corner, and that no near miss is left out.
- They check that Markdown tables and underlined headings are left alone, and so is a finished diagram that didn't come from `to_drawn`.
- They check where comments, strings and blocks start and end, and that neither call opens or closes one.
- They check that the inside of a comment or a block gets plain text's answer, that banners stay typed, and that the code beside a comment keeps its columns.
- They check that columns are counted as a terminal shows them, and that each drawing character has the arms that Unicode gives it. The claims and the checks above use the package's own count and its own table.
- They check that `to_typed` keeps every column, and puts each character that it chose into the text. Each mark that it swaps is one column wide, and is tried beside every character of Unicode's first two planes.

The tests compare answers with pictures that were written by hand, and with generated boxes, tables, mazes, flowcharts, trees and documents whose answers are known. Random scribbles, and every grid of 2 by 3 or 3 by 2 of the commonest marks, are judged by rules that use none of the package's code. Those rules accept either answer where a shape could be read both ways. Generated source files and documents are compared with a slow model of each kind's rules.

## Limits

Nothing tells the caller when one of these applies, unless its line mentions a near miss.

### Code or prose can change

The rules for comments and blocks are simpler than any real language's. Where they misread a file, its code or prose is redrawn.
- In plain text, `-->` in code or in a string is redrawn too, so give a source file its kind.
- A pattern between slashes isn't a string. So in `/[/*]/` a comment opens, which takes in the code after it, and in `/"/` a string does.
- Raw strings, here-documents and code inside a string's `${…}` aren't known. So a here-document's row that starts with `#` is redrawn, and a backslash at the end of Go's raw string protects its backtick, which lets a later string be redrawn.
- A mark opens a comment wherever it's outside a string, as the `#` in a shell's `$#` does, or the `//` of a URL with no quotes.
- Comments don't nest. The first `*/` ends one, and what's left of the outer one is read as code.
- Code that's commented out is a comment, so it's redrawn, and so is a directive such as `//go:generate x --a-->b`.
- If a file's rows end in a carriage return alone, its first row comment runs to the end of the file, and the code in it is redrawn.
- A block doesn't end with its list item. If its fence is never closed and has no label, the prose after it is redrawn to the end of the text.
- A list's indented paragraphs are taken for diagram blocks, and so are indented rows of HTML or front matter that follow a blank row.
- A code sample that's indented, or fenced with no label, is redrawn. Give it a label.
- In Markdown, an HTML comment loses its closing `-->` if that's on an indented row that's taken for a diagram block. The comment then hides the rest of the document.
- A fence after a quotation's `>` isn't seen.
- A row of backticks or tildes is a fence even in an indented block, or under a heading.
- A Markdown table is redrawn, and stops being a table, after R's `#'` or Doxygen's `///<`.
- A Markdown table is also redrawn directly under a rule of four or more hyphens, unless that rule underlines a heading.
- Two rows of a change summary, such as `a.c | 2 +-`, are drawn as corners.
- A cell that holds just `|` is split, and `// |` in a list of tokens can be drawn.
- An escaped option that starts a row under other text, such as Markdown's `\--all`, is taken for an only child.

### Labels and names can change

- A label's bars are taken for a wall if they line up and reach a floor, and one of them has a space beside it, as in `a | b`. So are those that end at a corner, or one column from a plus sign that has no wall there, which is pointed out as a near miss.
- A bar that a line or an arrow comes to from the side is a wall, even if it's half of a `||`. So `|---||---|` makes two walls of an `a || b` above it.
- A box needs both sides, a top and a bottom. Outside one, bars that line up and reach a floor are a wall, whatever touches them.
- Hyphens in a cell can be drawn as a line, as in the placeholder `| ---- |`, or where they touch a wall, as in `|--    |` and `|->|`.
- A cell that's full of equals signs can become a rule, as in a table's full progress bar `|======|`, or the operator in `|==|equal|`.
- A full progress bar such as `|=====|` is taken for part of a box if it's directly above `|-----|`, and so are two that have an empty one between them.
- A name is taken for something that you've typed onto a drawn tree if it starts with a `>` that touches its branch, as in `├─>out`. So is one that starts with an arrow or a branch, as in `├── +- a`, or with a bar or a plus sign that a line meets.
- A name's first hyphens join its branch if a tree is typed back and redrawn, as in `├──-1`.
- A line in a root's name, or after a bracket or a bar in another name, is drawn, as in `b (c----d)`. So is `+- b` in a name, if it lines up with another.
- If a trunk that's left running stops just above a name, a bar, a lone `v` or a corner's mark there may carry it on.

### Diagrams can stay typed

- Diagonals aren't converted in either direction. Nor are arrows such as `==>`, or lines of `_` or `~`.
- Color codes count as text, so strip them first, or the wall after a colored label will be out of line and stay typed.
- A docstring is a string, so its diagrams stay typed.
- A lone apostrophe, as in Rust's `&'a str`, opens a string, which hides a comment later in its row. With `dashes()` it runs on to the next apostrophe.
- A backslash doesn't carry a row comment on to the next row, as it does in C.
- A line that has a comment's row to itself, with no corner or arrowhead, is a banner even in a diagram. Even in plain text, a rule that's alone in a comment's row stays typed, whether or not it's under a heading.
- A `<!--` that isn't directly after a backtick, an apostrophe or a double quote opens an HTML comment, so the next `-->` stays typed, even paragraphs later. A quoted one has that effect only in its own paragraph.
- A paragraph that's still changing after 32 passes is left as it was typed, even if there's a tree in it. The only ones known are long, repeated patterns of stray marks.

### Boxes and arrows can be drawn wrongly

- Two plus signs side by side break a box's floor, as in `+-++---+`. If one is a corner, as in `++-----+`, it stays typed and gets a false near miss.
- A line that crosses a box's side from inside can break that side, as `| a -----> b` does in a box of one row.
- A line that leaves the middle of a box three columns wide isn't joined to it, and gets two false near misses.
- A plus sign in a wall may break its box if it's next to a floor that has no marks for its corners, or that stays typed.
- A real wall stays typed if text touches it on both sides in every row, and neither end has a plus sign. Give it one. So does the inner half of a `||` that's meant as a double wall.
- A wall between two rows of tight `|-a` cells can stay typed.
- An empty box that lines leave as a tree's branches would may be drawn as a tree.
- An arrowhead that comes straight after a plus sign, as in `+>`, stays typed, and the line or the box is broken there. The same goes for a `v` or a `^` between two plus signs.
- Of arrows that are two columns apart, as in `v v v`, only the outer ones get their heads.
- A line with a label in it may be drawn on one side of the label only, as in `|---uses---|` and `|--GET /a---->|`.
- In a sequence chart, a lifeline that only receives arrows stays typed.

### Double rules can be drawn wrongly

- Two of a rule's walls have to lead to another floor, though they may be a column off. So a table with no top or no bottom is bordered only if it has another floor, and a rule stays typed above rows that nothing closes.
- A box's double rules stay typed if one row of a wall has something other than a bar, such as an arrowhead, a port's `o`, a `:` or a gap.
- Equals signs stay typed, and leave their box half drawn, if a title, an arrowhead, a colon, a hyphen or a space breaks their run, or if it ends at a rounded corner's dot or quote.
- A link of equals signs between two boxes is meant to stay typed. It can be drawn if they're inside a third box, if it joins their tops, or if there's another link below it.
- An `=` in a tight cell, as in `|a|=|b|`, is a label, unless its line has another `=` or it's between two corners.

### Trees can be drawn wrongly

- A branch of one hyphen with no space looks like an option, so it counts only where its trunk ends in a backtick branch. A backtick that opens a quotation, closed on that row by a backtick or an apostrophe, isn't such a branch. So a trunk whose last branch is `` `-bob's `` is left unfinished.
- Clang's syntax trees are left half drawn, since a last branch whose row has a quoted type, as in `` `-FunctionDecl main 'int ()' ``, is taken for a quotation.
- A tree in lsblk's style, with branches such as `├─sda1`, is only half drawn again once it's been typed back, since its trunk then ends in a plus sign.
- A first branch that's typed with a plus sign doesn't reach up to a name if its trunk ends in a bar or an arrowhead, unless that trunk is left running beside its last branch's children. One that's typed with a bar does. Neither does if it's a box's corner, or if a line or an arrow enters its trunk from the left. That includes a trunk that ends in the middle of a floor, or at a corner that turns left.
- `|-- Title` on a box with no right side is taken for a first branch, so it reaches up to a caption.
- A tree is taken for a box if it starts with a plus sign and its last row turns down to no child, as in `+-+ c`, directly under another's last child. A fork that's typed with a bar, as in `|--|-- c`, is joined to the line above it.
- A child that's indented past the end of its parent's name doesn't hang from it, so an only child that's typed with a backtick stays typed there.
- The three hyphens in a process tree's `sshd---bash` stay typed, as they would in a name.
- `|- a` isn't a branch right after a word, such as `REM`, unless its trunk ends in another mark.

### Near misses can be left out, or be false

- A wall that's one column off in the middle of a box isn't a near miss, since it misses a wall and not a corner. Nor is a lone `v` beside a corner, since it has no line.
- A floor that stops one space short of its corner isn't pointed out if its title cuts that part off, and the part has under four hyphens or touches the title, as in `+-- app --- +`. Those hyphens stay typed, like a label's.
- A double rule that stops one space short of its corner stays typed and isn't pointed out, though a wall that misses a double rule's corner is.
- A wall that misses a plus sign isn't pointed out there if text touches that plus sign, as in `+-------+note`.
- A label's bar is pointed out as a near miss if a line joins the floor one column beside it.
- Stray marks under a Markdown table can get a false near miss.

### A junction among stray marks can get a wrong arm

Random scribbles have found four kinds of wrong arm. The pictures show the first three.

    a          a                   │          │           a          a
    +-+-\      └───┐           --├+       ┌─┬+            +--a       ┌──a
        \- a       └─ a        | |- a     │ └─ a          ^          ▲
                                                          |          │

- A branch keeps its arm up, although a later pass draws its name as a corner.
- A junction keeps its arm to a plus sign that's a missed corner in one pass, and a name in the next.
- A plus sign doesn't reach up to its name if an arrow points at it from below.
- A double junction with no `═` beside it doesn't gain an arm to a line that a later pass draws.

### Large texts take time and memory

How long one tracing takes isn't proved. These were measured with the demo, on one core.

| Text | Time | Memory |
|-|-|-|
| 10 MB of solid boxes, single or double | 2 s | 420 MB |
| 10 MB of the shortest branches | 3 s | 660 MB |
| 10 MB of source code, with an arrow and a banner every four rows | 4 s | 490 MB |
| 10 MB of the shortest Markdown blocks | 3 s | 800 MB |

One megabyte of a pattern that never settles took about 2 seconds, or 5 in comments.

One very wide pattern takes time that grows with the square of its size. Its three rows are `+-`, nothing and `|-`, followed by copies of `+--`, `| '` and `---`, and then by `a '`, nothing and `a`. It took about 2 seconds with 16,000 copies, and 25 with 64,000, which is 580 KB.

## What counts as a line

Tracing starts from marks that plainly belong to a diagram, and takes in whatever connects to them.

| Redrawn | Left alone |
|-|-|
| Boxes, bordered tables and trees | Markdown tables, underlined headings and rules, even in a comment |
| `a --> b`, `a --yes--> b` | `a -> b`, `p->next`, `<!-- note -->` |
| `a ---- b`, `[a]--[b]` | `well-known`, `--flag`, `a --- b`, `"-----"` |
| `\|-sda1` on a trunk that ends in `` `-sda2 `` | `\|-v` on any other trunk, `` `-v` ``, `` `-q' `` |
| `+=====+` and `\|=====\|` in a box | `a == b`, `==>`, a heading's `=====` |
| A plus sign where lines meet | `1 + 2`, `C++`, `+-5` |
| Bars that reach a corner, or stand clear of text | `cat \| grep`, `a \|\| b` |
| A `v` alone under a line | `very`, `-v`, `let v = 1` |

A line that's been drawn can settle a mark beside it, so tracing is repeated until nothing changes, which nearly always takes two passes. A junction that one pass drew is put right if a later one draws the marks around it. NOTES.md has the finer rules.

## Bars in labels

A column of bars inside a box is text if, in every row, its bar touches text on both sides or is half of a `||`. It's still a wall if a plus sign or a drawn junction marks either end.

    +--------+-----+      ┌────────┬─────┐
    | a || b | R|W |      │ a || b │ R|W │
    | c || d | R|X |      │ c || d │ R|X │
    +--------+-----+      └────────┴─────┘

## Double rules

In a box or a bordered table, a run of equals signs from one plus sign or wall to the next is drawn as a double line. Walls and rules of hyphens stay single. Where a line ends against the rule with no plus sign, that `=` becomes `╤`, `╧` or `╪`. `to_typed` turns every `═` back into `=`.

    +------+-------+      ┌──────┬───────┐
    | Name | Value |      │ Name │ Value │
    +======+=======+      ╞══════╪═══════╡
    | a    | 1     |      │ a    │ 1     │
    +------+-------+      └──────┴───────┘

## Trees

A tree's first branch reaches up to the name directly above it, and a child under the last hyphen of its parent's branch is joined to that hyphen. A last child's line ends at that child, whatever branch is on the row below. A tree may be indented or in a comment.

    app              app              sda           sda
    +-- left-pad     ├─┐ left-pad     |-sda1        ├─sda1
    | `-- core       │ └── core       `-sda2        └─sda2
    `-- c++          └── c++            `-vg-root     └─vg-root

Hyphens between a drawn branch and a name that touches them are part of the name, as in `├─-.mount`. Those that end at a space, an arrowhead or a real corner are drawn, so you can lengthen a branch.

## Source code and Markdown

The inside of a comment or a diagram block gets the answer that plain text would, if everything outside were blanks of the same width. The marks that open and close a comment or a block are outside. So code never joins a line or causes a near miss, and a near miss has its row and column in the whole file.

```stet
import local/redraw { Pair, Quote, Syntax, slashes, to_drawn, to_typed }

fn main() {
  Console.print(to_drawn("while (x --> 0) \{  // x --> 0", kind: :source(slashes())).text)
  Console.print(to_drawn("Use `a --> b`:\n~~~\na --> b\n~~~", kind: :markdown).text)

  lua = Syntax {
    row_comments: ["--"],
    enclosed_comments: [Pair { open: "--[[", close: "]]" }],
    quotes: ["'", "\""].map(mark => Quote { mark, spans_rows: false, has_escapes: true }),
  }
  Console.print(to_typed("s = '└─►'  -- └─►", kind: :source(lua)))
}
```

    while (x --> 0) {  // x ──► 0
    Use `a --> b`:
    ~~~
    a ──► b
    ~~~
    s = '└─►'  -- +->

If typing a comment or a block back would open or close a comment, a string or a block, all of it stays drawn. So `<!-- a ──► b -->` stays as it is, in a syntax that has those marks.

### Source code

| Ready-made syntax | Comments | Quotes within a row | Quotes that span rows | Escapes |
|-|-|-|-|-|
| `slashes()` | `//`, `/*` to `*/` | `"`, `'` | a backtick | yes |
| `hashes()` | `#` | `"`, `'` | `"""`, `'''` | yes |
| `dashes()` | `--`, `/*` to `*/` | none | `"`, `'` | no |

The file is read from its start, and the longest mark at a place wins. Nothing opens inside a comment or a string. One that's never closed runs to the end of the text, or of its row if it can't span rows. With escapes, a backslash protects the next character, even a row's end. A row comment's mark takes in any repeats of its last character, as in `///`. An empty mark is ignored. So is the whole of a pair that has one, since a comment that could never close would let all the code after it be redrawn.

Banners such as `# ---- Parsing ----` stay typed: a row is left as it was if its redrawn comments would have no drawing character but `─`, and no drawn arrowhead. `▲`, `▼`, `◄` and `►` always count as arrowheads. An arrow such as `→` counts only at the end of a line, so `# ---- in → out ----` stays typed.

### Markdown

A diagram block is one of these:
- A fenced block with no label, or one whose label's first word is `text`, `txt`, `plain` or `ascii`, in any case. A fence is a row of three or more backticks or tildes, at any indentation. After backticks, its label has no backtick. The fence that opens a block may follow list markers, each of which is `-`, `*`, `+`, or digits and then `.` or `)`, with blanks after it. The block ends at a row with only as many or more of the same mark, or else with the text.
- Outside fences, a run of rows that are each indented by four spaces or a tab, if it follows a blank row or starts the text.
