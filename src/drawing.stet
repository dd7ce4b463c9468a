// Chooses the drawing character for each piece of a traced diagram.

import ./diagram { Diagram }
import ./glyphs { Arms, arms_of, drawn_head }
import ./plane { Direction, Spot }

pub fn drawn_char(diagram: Diagram, missed_corners: Set<Spot>, spot: Spot) -> Char {
  :head(direction) = diagram.piece(spot) else return drawn_line(diagram, missed_corners, spot)

  // If its shaft is a corner that stays typed, it waits for that to be mended.
  char = diagram.chars.at(spot)
  shaft = drawn_line(diagram, missed_corners, spot.step(direction.opposite()))
  if char <= '~' and arms_of(shaft).has(direction) { drawn_head(direction) } else { char }
}

fn drawn_line(diagram: Diagram, missed_corners: Set<Spot>, spot: Spot) -> Char {
  char = diagram.chars.at(spot)
  match diagram.piece(spot) {
    :text | :name | :parent | :head(_) => char
    :joint | :tree_joint(_) => {
      // A corner that was missed would turn into a straight line, so it waits to be mended.
      arms = diagram.connections(spot)
      if not arms.turns() and missed_corners.has(spot) { char } else { arms.glyph() }
    }
    :stroke(stroke) => {
      arms = diagram.connections(spot)
      if arms.turns() { arms.glyph() } else if stroke.axis == :horizontal { '─' } else { '│' }
    }
    :drawn(arms) => {
      // It changes only if a typed line joins it, and only the light style has every junction.
      joined = diagram.connections(spot)
      has_new_arm =
        Direction.all.any(direction => joined.has(direction) and not arms.has(direction))
      if has_new_arm and joined.turns() and char == arms.glyph() { joined.glyph() } else { char }
    }
  }
}
