// Chooses the drawing character for each piece of a traced diagram.

import ./diagram { Diagram }
import ./glyphs { drawn_head }
import ./plane { Spot }

pub fn drawn_char(diagram: Diagram, spot: Spot) -> Char {
  char = diagram.chars.at(spot)
  match diagram.piece(spot) {
    :text | :drawn(_) => char
    :head(direction) => if char <= '~' { drawn_head(direction) } else { char }
    :stroke(stroke) => if stroke.axis == :horizontal { '─' } else { '│' }
    :joint => diagram.connections(spot).glyph()
  }
}
