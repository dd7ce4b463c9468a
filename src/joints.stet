// Tells the marks at which lines meet from the same marks in labels.

import ./glyphs { pointing }
import ./marks { has_stroke, has_stroke_or_plus, has_text_near, is_word }
import ./plane { Direction, Plane, Spot, sideways, upright }

pub fn is_joint(chars: Plane<Char>, spot: Spot) -> Bool {
  chars.at(spot) == '+' and is_plus_a_joint(chars, spot)
}

fn is_plus_a_joint(chars: Plane<Char>, spot: Spot) -> Bool {
  if not sideways.any(side => has_stroke(chars, spot, side) or has_arrow_tip(chars, spot, side)) {
    // It's a sum or a bullet, unless it stands alone in the middle of a vertical line.
    return upright.all(direction => has_stroke(chars, spot, direction))
      and not sideways.any(
        side => has_text_near(chars, spot, side) or chars.at(spot.step(side)) != ' '
      )
  }

  neighbors = [chars.at(spot.step(:left)), chars.at(spot.step(:right))]
  if not neighbors.any(char => char == '+' or is_word(char)) { return true }

  // It's something like "C++-style" or "x+-y", unless it's plainly a corner.
  upright.any(direction => has_stroke(chars, spot, direction))
    and sideways.any(
      side => has_stroke(chars, spot, side) and has_stroke_or_plus(chars, spot.step(side), side)
    )
}

fn has_arrow_tip(chars: Plane<Char>, spot: Spot, side: Direction) -> Bool {
  next = spot.step(side)
  pointing(chars.at(next)) == side.opposite() and has_stroke(chars, next, side)
}
