// The proofs show that marks are swapped one for one. That a swap never changes how its row is
// measured is a fact about Unicode, which these tests check.

import redraw { to_drawn, to_typed }
import unicode

// Returns the width of each grapheme.
fn widths(text: Str) -> List<Int> {
  unicode.graphemes(text).map(grapheme => unicode.display_width(grapheme))
}

fn chars_in(first: Int, count: Int) -> List<Char> {
  List.filled_by(count, offset => first + offset).filter_map(code => Char.of(u32(code)))
}

test "every mark that's swapped is one column wide" {
  marks = "-=|+.,'`/\\^vV<>▲▼◄►◀▶↑↓←→".char_list() + chars_in(0x2500, 128)
  expect marks.filter(mark => unicode.char_width(mark) != 1) == []
}

test "no character beside a mark is moved by swapping it" {
  set_time_limit(120s)

  // The other planes have only ideographs, and code points that are private or unassigned.
  block = each(List.filled_by(0x20, index => index) + [0xe0])
  neighbors = chars_in(block * 0x1000, 0x1000)
  typed = "a --> b\n\n" + neighbors.map(char => "{char}<-->{char}\n").join("")
  drawn = to_drawn(typed).text

  // If its own check had failed, `to_drawn` would have drawn nothing.
  expect drawn.starts_with("a ──► b") and widths(drawn) == widths(typed)

  // An emoji and a joiner take in a ◀ that follows them, but not a <.
  styled = neighbors.map(char => "{char}\u{200d}◀─▶{char}─{char}\n").join("")
  expect widths(to_typed(styled)) == widths(styled)
}
