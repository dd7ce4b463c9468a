# Notes

## Rules that always hold
README.md's limits list the shapes on which the program is known to fall short of these.

1. Nothing moves: every character keeps its row and its display column, in every kind of text.
2. My labels, and the names in my trees, are left alone, with their hyphens, bars and plus signs.
3. A junction has exactly the arms that connect to neighboring lines, apart from a tree's first branch, which also reaches up to the name directly above it, whichever mark it was typed with. A box's corner doesn't. Nor does a plus sign whose trunk ends in a bar or an arrowhead, unless that trunk is left running beside its last branch's children.
4. A letter changes only when it's the arrowhead at the end of a line.
5. Redrawing a finished diagram changes nothing, and nor does redrawing a result as the same kind of text. A tree that's already drawn stays as it is, whatever its names start with, unless that's a `>` that touches its branch, an arrow, a typed branch, or a bar or a plus sign that a line meets. Those count as typed onto the tree, and are drawn.
6. A line that misses its corner by one column is pointed out, and never joined by a guess.
7. In a tree, at any depth, indented or in a comment, every branch is drawn and hangs from its parent, no name hangs from two, and there's no near miss.
8. Markdown tables and underlined headings aren't diagrams, and stay as they are.
9. Nothing outside my comments or diagram blocks ever changes, in either direction. Their own opening and closing marks are outside. My prose and my labeled samples never change because of a fence that follows a bullet, so long as I close it. If I don't, its block takes in the rest of the text, like any other.

## Other rules

### Lines and junctions
- Four or more hyphens are a line even with no corner. They aren't if they're alone on their row or in their row's comment, touch a quote, touch a word on one side only, or are inside a branch's name.
- One hyphen before a digit is a minus sign, unless it's between a corner and a title whose line resumes up to the next corner, as in `+-1-+`.
- A line that ends against the side of another is joined to it, even with no plus sign. A bar with no arm up or down stays a plain `│`, and a hyphen or a drawn character with nothing to make a junction with doesn't change, but the line still reaches it.
- A plus sign with one horizontal line becomes half a line, such as `╴`, and one on a straight line becomes part of it. One that only ends a vertical line stays a plus sign.
- `.` `,` `'` `` ` `` `/` and `\` are square corners where a vertical line and a clear horizontal one meet at them.
- Boxes whose corners touch stay separate boxes.
- A drawn character changes only when a typed line joins it, and only if it's light and square, or part of a double rule with single walls. It never loses an arm that leads down to a `▼`.

### Arrows
- A typed arrowhead is drawn only if the line behind it is, and a drawn one is typed back only if a drawn line is behind it. A short arrow that starts at a word, as in `a->+`, is drawn if it leads into a diagram.
- An arrow's tip joins only a corner's mark. A plus sign that an arrow points at or starts from is a junction if it's in a wall, with bars or corners above and below it, even if a label touches it.

### Bars
- A single bar amid a box's text is a label's, unless a plus sign marks it as a wall.
- In a column of a label's bars, a hyphen or a plus sign that's no line counts as text, as in `-a|-l`, and the other half of a `||` may be drawn. A drawn junction marks the column's end, or is missed by it, only if it has an arm that way.
- A bar with text on both sides, as in `x|y`, `a || b` or `-a|-l`, belongs to a name if it ends at a tree's branch or just beside one, and leads to no other line. It's a misplaced line instead if it misses a box's corner. So is one that misses another corner, unless it follows a branch's name, or has no line leading up to it and could be in a root's name or one that has wrapped.

### Double rules
- A junction beside a double line is double from side to side, and single up and down, whether it was a plus sign or a light junction at the end of a rule of equals signs. That holds where hyphens carry the line on, though they stay single themselves. A plus sign that would be half a double line stays typed.
- If part of an unbroken line is a box's floor, all its runs of equals signs from one plus sign or wall to the next are drawn. None is if the line has loose equals signs at both ends, as in a table with no sides.
- Rows such as `|====|` with nothing between them are progress bars, unless the stack starts or ends at a box's floor.

### Trees
- A branch is a line from a trunk to a name, with or without an arrowhead. A line that resumes after its label and ends at a corner is a box's side instead. So is one that carries on from a corner, if two walls lead from it to another floor, even one column off, and no branch hangs from that corner.
- A line with branches on it is a box's wall, and runs on to the row below, if it has text on its left or ends at a floor that closes the box. It also runs on in a tree that's entered partway down its trunk, where a child may be above its parent.
- A mark that starts a branch's name, as in `.git`, `+page` or `v`, is text, unless a plain vertical line makes it a corner or an arrowhead, or it's a backtick or a backslash that starts another branch with a space before its name.
- A drawn branch may be just its junction, as in `├-1`, or a process tree's link, as in `sshd───-bash`. The hyphens that start its name are kept after a space too. They're drawn if they start a labeled arrow, as in `├──--yes-->`, or lead to a box's title.
- A child is joined to the last hyphen of its parent's branch only if that branch has two or more. If both are drawn already, they stay apart.
- An only child has to follow indentation, a trunk or a comment's marks. `+-` before a number, as in `+- 5`, isn't one. With no space before its name, that name needs a letter, a digit or a character outside ASCII, and a backtick mustn't open a quotation.

### Near misses
- A near miss is a vertical line that ends one column to the side of a plus sign or a drawn junction that lacks it, or a horizontal one that stops one space short. Each end is reported, so a misplaced wall gives two. A line that leaves a box beside a complete corner isn't one.
- A dot, a quote or a slash can be missed too, if it has a space on its far side. A wall just outside one counts only if the floor's other corner is square, since a rounded box has its walls there on purpose.
- A plus sign that was missed stays typed, so that it can be mended, unless it's a corner even without that line.

### Markdown tables and headings
- A Markdown table may be in a comment or a quotation. It's a box instead if a line comes down to one of its header's bars, though a heading's underline counts only if another rule closes the box. A header with no words needs two columns, and text in the first row below.
- A rule that's alone on its row is drawn if a line meets it, unless it ends in the same column as a heading above it. That makes it an underline, provided that the heading and the row above have no bars, and the row below has at most one.

### Rows and paragraphs
- Rows end at a line feed, and a character of ambiguous width takes one column.
- Paragraphs, which are separated by blank rows, don't affect each other, unless an HTML comment spans them. A `<!--` that isn't quoted spans them even if a quoted one comes before it.

### Source code and Markdown
- If two of a syntax's opening marks are the same, a row comment wins, then a pair, then a quote. A row comment's repeats don't count toward the longest mark. An accent on a comment's opening mark is outside, with that mark.
- In Markdown, a blank is a space, a tab or a carriage return, and a byte order mark at the start doesn't count. A row is indented only if its first four characters are spaces, or its first is a tab.
- A paragraph stays typed if drawing it would open or close a comment, a string or a block, or lengthen a comment's mark. That takes an indented row that would become a fence, or a syntax with drawing characters in its marks.
- A near miss in a banner is still pointed out. A banner is drawn after all if a second redrawing would otherwise change its paragraph, which is only known to happen among stray marks.

### Typing back
- `to_typed` writes each junction and half line as `+`, apart from a tree's first branch. It types a drawn banner too.
- Comments and blocks are typed back in order. If two together would make a mark, the later one stays drawn. A comment is typed back even if its own mark then takes in more repeats, as when `--──►` becomes `---->`, since it's still the same comment.
