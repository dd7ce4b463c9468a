// Chooses the drawing character for each piece of a traced diagram.

import ./diagram { Diagram }
import ./glyphs { Arms, drawn_head }
import ./plane { Spot }

pub fn drawn_char(diagram: Diagram, missed_corners: Set<Spot>, spot: Spot) -> Char {
  char = diagram.chars.at(spot)
  match diagram.piece(spot) {
    :text => char
    :head(direction) => if char <= '~' { drawn_head(direction) } else { char }
    :joint => {
      // A corner that was missed would turn into a straight line, so it waits to be mended.
      arms = diagram.connections(spot)
      if not arms.turns() and missed_corners.has(spot) { char } else { arms.glyph() }
    }
    :stroke(stroke) => {
      arms = diagram.connections(spot)
      if arms.turns() { arms.glyph() } else if stroke.axis == :horizontal { '─' } else { '│' }
    }
    :drawn(arms) => {
      // Only the light style has a character for every set of arms.
      if char != arms.glyph() { return char }
      Arms.toward(direction => arms.has(direction) or diagram.connects(spot, direction)).glyph()
    }
  }
}
