// Chooses the drawing character for each piece of a traced diagram.

import ./diagram { Diagram }
import ./plane { Spot }

pub fn drawn_char(diagram: Diagram, spot: Spot) -> Char {
  match diagram.piece(spot) {
    :text | :drawn(_) => diagram.chars.at(spot)
    :stroke(stroke) => if stroke.axis == :horizontal { '─' } else { '│' }
    :joint => diagram.connections(spot).glyph()
  }
}
