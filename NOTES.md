# Notes

## Open questions
- Should the first `+--` of a tree reach up to the name above it? SPEC.md gives a junction exactly the arms that connect to lines, and a name isn't a line, so it doesn't.

## Rules that always hold
1. Nothing moves: every character keeps its row and its display column.
2. My labels are left alone, with their hyphens, bars and plus signs.
3. A junction has exactly the arms that connect to neighboring lines.
4. A letter changes only when it's the arrowhead at the end of a line.
5. Redrawing a finished diagram changes nothing.
6. A line that misses its corner by one column is pointed out, and never joined by a guess.
