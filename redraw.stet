// Converts diagrams that are typed with hyphens, bars and plus signs into box-drawing characters,
// and back. Labels and prose are left alone, and every character keeps its row and display column.

pub module

import ./src/layout { lay_out, rewrite }
import ./src/diagram { Diagram }
import ./src/drawing { drawn_char }
import ./src/misses { find_misses }
import ./src/plane { Spot }
import ./src/typing { typed_char }

// The distance between tab stops, from 1 to 255 columns.
pub type TabWidth = layout.TabWidth

// A place in the text. Both numbers count from 1, and the column is a display column.
pub data Position { row: Int, column: Int }

// A line that ends one column away from a corner that it was probably meant to meet.
pub data NearMiss { line_end: Position, corner: Position }

// `near_misses` are in the reading order of their lines' ends.
pub data Redrawn { text: Text, near_misses: List<NearMiss> }

pub Position is Shown {
  fn text(self) -> Text { "{@row}:{@column}" }
}

pub NearMiss is Shown {
  fn text(self) -> Text {
    "{@line_end}: this line misses the corner at {@corner} by one column"
  }
}

// Replaces typed lines, corners and arrowheads with drawing characters, and finds the lines that
// miss their corner by one column. The text may also hold prose, code and finished diagrams.
export fn to_drawn(text: Str, tab_width: TabWidth = 8) -> Redrawn {
  claim redraw_once(result.text, tab_width) == result
  claim if redraw_once(text, tab_width).text == text { result == redraw_once(text, tab_width) }

  // A line that has been drawn can settle the doubt about a mark beside it, so the text isn't
  // finished until a pass changes nothing. That's nearly always the second one.
  var current: Text = text
  loop {
    redrawn = redraw_once(current, tab_width)
    if redrawn.text == current { return redrawn }
    current = redrawn.text
  }
}

fn redraw_once(text: Str, tab_width: TabWidth) -> Redrawn {
  diagram = Diagram.trace(lay_out(text, tab_width))
  misses = find_misses(diagram)
  missed_corners = Set.of(misses.map(miss => miss.corner))
  Redrawn {
    text: rewrite(text, tab_width, spot => drawn_char(diagram, missed_corners, spot)),
    near_misses: misses.map(miss => NearMiss {
      line_end: position_of(miss.line_end),
      corner: position_of(miss.corner),
    }),
  }
}

fn position_of(spot: Spot) -> Position { Position { row: spot.row + 1, column: spot.column + 1 } }

// Replaces drawn lines with `-`, `|` and `+`, and the arrowheads on them with `<`, `>`, `^` and
// `v`.
export fn to_typed(text: Str, tab_width: TabWidth = 8) -> Text {
  chars = lay_out(text, tab_width)
  rewrite(text, tab_width, spot => typed_char(chars, spot))
}
