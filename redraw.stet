// Converts diagrams that are typed with hyphens, bars and plus signs into box-drawing characters,
// and back. Labels and prose are left alone, and every character keeps its row and display column.

pub module

import ./src/layout { lay_out, rewrite }
import ./src/diagram { Diagram }
import ./src/drawing { drawn_char }
import ./src/typing { typed_char }

// The distance between tab stops, from 1 to 255 columns.
pub type TabWidth = layout.TabWidth

// Replaces typed lines and corners with drawing characters.
export fn to_drawn(text: Str, tab_width: TabWidth = 8) -> Text {
  diagram = Diagram.trace(lay_out(text, tab_width))
  rewrite(text, tab_width, spot => drawn_char(diagram, spot))
}

// Replaces drawn lines with `-`, `|` and `+`, and the arrowheads on them with `<`, `>`, `^` and
// `v`.
export fn to_typed(text: Str, tab_width: TabWidth = 8) -> Text {
  chars = lay_out(text, tab_width)
  rewrite(text, tab_width, spot => typed_char(chars, spot))
}
