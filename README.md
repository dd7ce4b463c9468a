# redraw

A Stet package that converts diagrams typed with hyphens, bars and plus signs into box-drawing characters, and back. It leaves the punctuation in labels alone, and points out lines that miss their corner by one column.

    +-----------+     +-------+        ┌───────────┐     ┌───────┐
    | front-end |---->| a + b |        │ front-end ├────►│ a + b │
    +-----+-----+     +-------+        └─────┬─────┘     └───────┘
          |                                  │
          v                                  ▼
          vendor                             vendor
          |-- c++                            ├── c++
          `-- read-me                        └── read-me

## Using it

Add it with `stet add DIR local/redraw`, where DIR is this folder. It uses no ports.

```stet
import local/redraw

fn main() {
  redrawn = redraw.to_drawn("+-----+\n| a-b |\n+------+")
  Console.print(redrawn.text)
  for miss in redrawn.near_misses { Console.print("{miss}") }
  Console.print(redraw.to_typed("a ──► b"))
}
```

    ┌─────┐
    │ a-b │
    └──────+
    2:7: this line misses the corner at 3:8 by one column
    a --> b

| Call | What it returns |
|-|-|
| `to_drawn(text, tab_width = 8)` | The redrawn `text`, and `near_misses`. Each of those has a `line_end` and a `corner`, with a `row` and a display `column` that count from 1. |
| `to_typed(text, tab_width = 8)` | The text, with its horizontal and vertical lines and their arrowheads typed again. |

Neither call can fail. Columns are counted as a terminal shows them, with tabs, wide characters and accents. Color codes count as text, so strip them first, or the wall after a colored label will be out of line and stay typed. You can type changes onto a diagram that's been drawn, and redraw it.

demo/main.stet is a filter that uses the package:

    stet build demo/main.stet -o tmp/demo
    echo 'a --> b' | tmp/demo
    echo 'a ──► b' | tmp/demo --typed

## What counts as a line

Tracing starts from marks that plainly belong to a diagram, and takes in whatever connects to them.

| Redrawn | Left alone |
|-|-|
| Boxes, bordered tables and trees | Markdown tables, underlined headings and rules, even in a comment |
| `a --> b`, `a --yes--> b` | `a -> b`, `p->next`, `<!-- note -->` |
| `a ---- b`, `[a]--[b]` | `well-known`, `--flag`, `a --- b`, `"-----"` |
| `\|-sda1` on a trunk that ends in `` `-sda2 `` | `\|-v` on any other trunk, `` `-v` ``, `` `-q' `` |
| A plus sign where lines meet | `1 + 2`, `C++`, `+-5` |
| Bars that reach a corner, or stand clear of text | `cat \| grep`, `a \|\| b` |
| A `v` alone under a line | `very`, `-v`, `let v = 1` |

These are judgments about shapes, and the package knows no programming language. So `-->` in a string is redrawn too, and in source code it's best to pass just the comments. NOTES.md has the finer rules.

A line that's been drawn can settle a mark beside it, so tracing is repeated until nothing changes, which nearly always takes two passes. A junction that one pass drew is put right if a later one draws the marks around it. A paragraph that's still changing after 32 is left as it was typed, even if there's a tree in it, and nothing tells the caller. The only ones known are long, repeated patterns of stray marks.

There are some other limits:
- A rule that's alone in a comment's row stays typed, even if it's under no heading.
- A wall that's one column off in the middle of a box isn't a near miss, since it misses a wall and not a corner. Nor is a lone `v` beside a corner, since it has no line.
- A floor that stops one space short of its corner isn't pointed out if its title cuts that part off, and the part has under four hyphens or touches the title, as in `+-- app --- +`. Those hyphens stay typed, like a label's.
- A wall that misses a plus sign isn't pointed out there if text touches that plus sign, as in `+-------+note`.
- A `<!--` that isn't directly after a backtick, an apostrophe or a double quote opens an HTML comment, so the next `-->` stays typed, even paragraphs later. A quoted one has that effect only in its own paragraph.

## Trees

A tree's first branch reaches up to the name directly above it, and a child under the last hyphen of its parent's branch is joined to that hyphen. A tree may be indented or in a comment.

    app              app              sda           sda
    +-- left-pad     ├─┐ left-pad     |-sda1        ├─sda1
    | `-- core       │ └── core       `-sda2        └─sda2
    `-- c++          └── c++            `-vg-root     └─vg-root

There are some limits:
- A branch of one hyphen with no space looks like an option, so it counts only where its trunk ends in a backtick branch. A backtick that opens a quotation, closed on that row by a backtick or an apostrophe, isn't such a branch. So a trunk whose last branch is `` `-bob's `` is left unfinished.
- A first branch that's typed with a plus sign doesn't reach up to a name if its trunk ends in a bar or an arrowhead, unless that trunk is left running beside its last branch's children. One that's typed with a bar does. Neither does if it's a box's corner, or if a line enters its trunk from the left. That includes a trunk that ends in the middle of a floor, or at a corner that turns left.
- `|-- Title` on a box with no right side is taken for a first branch, so it reaches up to a caption.
- If a trunk that's left running stops just above a name, a bar, a lone `v` or a corner's mark there may carry it on.
- A child that's indented past the end of its parent's name doesn't hang from it, so an only child that's typed with a backtick stays typed there.
- The three hyphens in a process tree's `sshd---bash` stay typed, as they would in a name.
- A line in a root's name, or after a bracket or a bar in another name, is drawn, as in `b (c----d)`. So is `+- b` in a name, if it lines up with another.
- `|- a` isn't a branch right after a word, such as `REM`, unless its trunk ends in another mark.
- An escaped option that starts a row under other text, such as Markdown's `\--all`, is taken for an only child.

## What's proved, and what's tested

Proved, for every text:
- Both calls return, and never panic, unless memory runs out. `to_drawn` traces a text at most 67 times.
- Both only swap marks, one for one, so the result has every other character just where it was. `to_drawn` swaps `-`, `|`, `+`, a corner mark or a light line for a light line, and `<`, `>`, `^`, `v` or `V` for its arrowhead. `to_typed` swaps only drawn lines and arrowheads, so it never changes ASCII. A horizontal line can only become `-`, a vertical one `|`, and any other `+`, except that `├` may become `|`, and `└` a backtick.
- In what `to_drawn` returns, the only letter that has changed is a `v` or `V` that's now a `▼`. A drawn line comes down to it, and it had only a blank or one of a line's marks on each side. A hyphen or a plus sign between two ASCII letters or digits is unchanged.
- Each near miss has a line at one of its positions and a corner's mark at the other, one column from where that line is heading. That mark is a plus sign, a drawn junction, a dot, a comma, a quote or a slash. They're in reading order.
- The character that's chosen for a set of arms has exactly those arms, going by a second table of the drawing characters.
- The character that `to_typed` chooses for a place is never a drawn horizontal or vertical line.

Checked on every call of `to_drawn`:
- Every character is in the row and column where it was. The claims above about a letter's line, a word's hyphen and the near misses rest on this check too.
- Redrawing the result gives the same text and the same near misses.

It's proved that no other result is returned. If the check failed, the text would come back as it was typed. No text is known to fail it.

Only tested:
- That anything is drawn at all, and which marks count as lines. So the proofs don't show that other labels and names are left alone, or that a tree's branches are drawn and hang from their parents.
- Which arms a junction gets. The wrong ones that are known are listed below.
- That the line at a near miss really ends there, that the mark is really a corner, and that no near miss is left out.
- That Markdown tables and underlined headings are left alone, and so is a finished diagram that didn't come from `to_drawn`.
- That columns are counted as a terminal shows them. The claims and the check use the package's own count.
- That `to_typed` keeps every column, and puts each character that it chose into the text. Each mark that it swaps is one column wide, and is tried beside every character of Unicode's first two planes.

The tests have pictures, generated mazes, boxes, boxes with misplaced walls, trees and Markdown tables with known answers, every grid of 2 by 3 or 3 by 2 of the commonest marks, and random scribbles. The grids and scribbles are judged by rules that use none of the package's code, and that accept either answer where a shape could be read both ways.

Of 28 million random scribbles, two got a wrong arm, and one a false near miss under a Markdown table. Of 12 million that were made from scraps of trees, three got a wrong arm. They're of three kinds, each among stray marks:

    a          a                   │          │           a          a
    +-+-\      └───┐           --├+       ┌─┬+            +--a       ┌──a
        \- a       └─ a        | |- a     │ └─ a          ^          ▲
                                                          |          │

- A branch keeps its arm up, although a later pass draws its name as a corner.
- A junction keeps its arm to a plus sign that's a missed corner in one pass, and a name in the next.
- A plus sign doesn't reach up to its name if an arrow points at it from below.

How long one tracing takes isn't proved. Ten megabytes of solid boxes took about 2 seconds and 340 MB, and of the shortest branches about 3 seconds and 660 MB. One megabyte of a pattern that never settles took about 2 seconds.
