# Notes

## Open questions
- Should a tree's first branch reach up to the name above it? SPEC.md gives a junction exactly the arms that connect to lines, and a name isn't a line. So `+-- a` right under a name becomes `┌── a`, or `╶── a` if it's the only branch. But `|--`, `` `-- `` and `\--` were typed with an upward stroke, and they keep it.
- Are Markdown tables and underlined headings diagrams? They're taken not to be, since redrawing them would break the document.

## Rules that always hold
1. Nothing moves: every character keeps its row and its display column.
2. My labels, and the names in my trees, are left alone, with their hyphens, bars and plus signs.
3. A junction has exactly the arms that connect to neighboring lines, apart from the top of a tree (see above).
4. A letter changes only when it's the arrowhead at the end of a line.
5. Redrawing a finished diagram changes nothing.
6. A line that misses its corner by one column is pointed out, and never joined by a guess.

## Other rules
- A line that ends against the side of another is joined to it, even with no plus sign. An arrow's tip joins only a corner mark.
- Boxes whose corners touch stay separate boxes.
- A bar that a line runs into stays a plain `│` if it has no arm up or down.
- A plus sign with one horizontal line becomes half a line, such as `╴`, and one on a straight line becomes part of it. One that only ends a vertical line stays a plus sign.
- `.` `,` `'` `` ` `` `/` and `\` are square corners where a vertical line and a clear horizontal one meet at them. Diagonals and lines of `=`, `_` or `~` aren't converted.
- A single bar amid a box's text is a label's, unless a plus sign marks it as a wall.
- Four or more hyphens are a line even with no corner, so `// ------` is redrawn. They aren't if they're alone on their row, touch a quote, or touch a word on one side only.
- A branch is a line from a trunk to a name, with or without an arrowhead. A line that resumes after its label and ends at a corner is a box's side instead.
- A mark that starts a branch's name, as in `.git`, `+page` or `v`, is text, unless a plain vertical line makes it a corner or an arrowhead.
- A drawn character changes only when a typed line joins it, and only if it's light and square.
- A near miss is a vertical line that ends one column to the side of a plus sign or a drawn junction that lacks it, or a horizontal one that stops one space short. Each end is reported, so a misplaced wall gives two.
- A line that leaves a box beside a complete corner isn't a near miss.
- A plus sign that was missed stays typed, so that it can be mended, unless it's a corner even without that line.
- `to_typed` loses a line's style, and writes each junction as `+`, apart from a tree's first branch. It types an arrowhead only if a drawn line is behind it.
- Rows end at a line feed. A character of ambiguous width takes one column, and a terminal's color codes count as text.
