// Converts diagrams that are typed with hyphens, bars and plus signs into box-drawing characters,
// and back. Labels and prose are left alone, and every character keeps its row and display column.

pub module

import ./src/banners { draw_except_banners }
import ./src/changes { differs_only_by, is_drawn_from, may_draw, may_type }
import ./src/diagram { Diagram }
import ./src/kinds { accept_changes, keeps_outside, lay_out_inside }
import ./src/layout { rewrite }
import ./src/misses { Miss, are_near_misses, is_near_miss }
import ./src/passes { Drawing, draw, keep_settled }
import ./src/plane { Page, Spot }
import ./src/syntax
import ./src/typing { typed_char }

// The distance between tab stops, from 1 to 255 columns.
pub type TabWidth = layout.TabWidth

// What may change: all of `:plain` text, the inside of the comments in `:source(syntax)`, or the
// inside of `:markdown`'s diagram blocks.
pub type Kind = kinds.Kind

// How a language writes its comments and strings.
pub type Syntax = syntax.Syntax
pub type Pair = syntax.Pair
pub type Quote = syntax.Quote

// For languages such as C, Go and JavaScript.
export fn slashes() -> Syntax {
  Syntax {
    row_comments: ["//"],
    enclosed_comments: [Pair { open: "/*", close: "*/" }],
    quotes: [
      Quote { mark: "\"", spans_rows: false, has_escapes: true },
      Quote { mark: "'", spans_rows: false, has_escapes: true },
      Quote { mark: "`", spans_rows: true, has_escapes: true },
    ],
  }
}

// For languages such as Python.
export fn hashes() -> Syntax {
  Syntax {
    row_comments: ["#"],
    quotes: [
      Quote { mark: "\"", spans_rows: false, has_escapes: true },
      Quote { mark: "'", spans_rows: false, has_escapes: true },
      Quote { mark: "\"\"\"", spans_rows: true, has_escapes: true },
      Quote { mark: "'''", spans_rows: true, has_escapes: true },
    ],
  }
}

// For languages such as SQL.
export fn dashes() -> Syntax {
  Syntax {
    row_comments: ["--"],
    enclosed_comments: [Pair { open: "/*", close: "*/" }],
    quotes: [
      Quote { mark: "\"", spans_rows: true, has_escapes: false },
      Quote { mark: "'", spans_rows: true, has_escapes: false },
    ],
  }
}

// A place in the text. Both numbers count from 1, and the column is a display column.
pub data Position { row: Int, column: Int }

// A line that ends one column away from a corner that it was probably meant to meet.
pub data NearMiss { line_end: Position, corner: Position }

// `near_misses` are in the reading order of their lines' ends.
pub data Redrawn { text: Text, near_misses: List<NearMiss> }

pub Position is Shown {
  fn text(self) -> Text { "{@row}:{@column}" }
}

pub NearMiss is Shown {
  fn text(self) -> Text {
    "{@line_end}: this line misses the corner at {@corner} by one column"
  }
}

// Replaces typed lines, corners and arrowheads with drawing characters, and finds the lines that
// miss their corner by one column. The text may also hold prose, code and finished diagrams.
export fn to_drawn(text: Str, tab_width: TabWidth = 8, kind: Kind = :plain) -> Redrawn {
  claim never panics
  claim terminates

  // However its marks are arranged, a text is traced only so often: at most 33 times to draw it,
  // as many again to check that, and once more if the check fails. Banners can double that.
  claim Diagram.trace.calls.size <= match kind {
    :plain => 67
    :markdown => 69
    :source(_) => 137
  }

  // Marks are swapped one for one. Every other character, such as a tab or a line feed, is kept.
  claim differs_only_by(text.char_list(), result.text.char_list(), (was, now) => may_draw(was, now))
  claim keeps_outside(text, kind, result.text)

  // Each stays in its row and column. A hyphen or a plus sign inside a word doesn't change, and a
  // letter does only if it's a v that stands apart from text, under a drawn line. Equals signs
  // change only as a whole run, with a line's mark at each end.
  claim is_drawn_from(
    lay_out_inside(text, tab_width, kind),
    lay_out_inside(result.text, tab_width, kind),
  )

  // A line and a corner stand at each near miss in the returned text, and they're in reading order.
  spec page = lay_out_inside(result.text, tab_width, kind)
  claim every miss in result.near_misses {
    is_near_miss(
      page,
      miss.line_end.row - 1,
      miss.line_end.column - 1,
      miss.corner.row - 1,
      miss.corner.column - 1,
    )
  }

  claim every at in 1..result.near_misses.size {
    (earlier, later) = (result.near_misses[at - 1].line_end, result.near_misses[at].line_end)
    earlier.row < later.row or (earlier.row == later.row and earlier.column <= later.column)
  }

  typed = lay_out_inside(text, tab_width, kind)
  drawing = draw_as(text, tab_width, kind, typed)
  if drawing.chars == typed { return Redrawn.of(text, drawing) }

  // No text is known to fail this check. It stands in for proofs that Unicode's rules measure a
  // drawn mark as they do a typed one, and that paragraphs don't affect each other.
  drawn = with_page(text, tab_width, kind, typed, drawing.chars)
  is_sound = lay_out_inside(drawn, tab_width, kind) == drawing.chars
    and (drawing.is_finished
      or draw_as(drawn, tab_width, kind, drawing.chars).chars == drawing.chars)
  if is_sound { Redrawn.of(drawn, drawing) } else { Redrawn.of(text, Drawing.of(typed)) }
}

// Draws `typed`, which is the text's layout, as far as that kind of text allows.
fn draw_as(text: Str, tab_width: TabWidth, kind: Kind, typed: Page) -> Drawing {
  drawing = if kind is :source(_) { draw_except_banners(typed) } else { draw(typed) }
  if kind is :plain or drawing.chars == typed { return drawing }

  // A paragraph stays typed if the text can't take all of it, as when that would make a fence.
  taken = lay_out_inside(with_page(text, tab_width, kind, typed, drawing.chars), tab_width, kind)
  if taken == drawing.chars or taken.rows.size != typed.rows.size { return drawing }
  Drawing.of(keep_settled(typed, drawing.chars, taken))
}

fn with_page(text: Str, tab_width: TabWidth, kind: Kind, typed: Page, drawn: Page) -> Text {
  accept_changes(text, kind, rewrite(text, tab_width, typed, spot => drawn.at(spot)))
}

fn Redrawn.of(take text: Text, drawing: Drawing) -> Redrawn {
  proved require are_near_misses(drawing.chars, drawing.misses)
  claim never panics

  Redrawn { text, near_misses: drawing.misses.map(near_miss_of) }
}

fn near_miss_of(miss: Miss) -> NearMiss {
  NearMiss { line_end: position_of(miss.line_end), corner: position_of(miss.corner) }
}

fn position_of(spot: Spot) -> Position { Position { row: spot.row + 1, column: spot.column + 1 } }

// Replaces drawn lines with `-`, `=`, `|` and `+`, and the arrowheads on them with `<`, `>`, `^`
// and `v`.
export fn to_typed(text: Str, tab_width: TabWidth = 8, kind: Kind = :plain) -> Text {
  claim never panics
  claim terminates
  claim differs_only_by(text.char_list(), result.char_list(), (was, now) => may_type(was, now))
  claim keeps_outside(text, kind, result)

  chars = lay_out_inside(text, tab_width, kind)
  accept_changes(text, kind, rewrite(text, tab_width, chars, spot => typed_char(chars, spot)))
}
