// Tells arrowheads from letters and signs.

import ./glyphs { arms_of, pointing }
import ./joints { is_joint }
import ./marks { has_stroke, is_amid_text, is_text }
import ./plane { Direction, Plane, Spot, sideways }

// Returns where the character points, if it's placed as an arrowhead would be.
pub fn head_at(chars: Plane<Char>, spot: Spot) -> Direction? {
  direction = try pointing(chars.at(spot))
  behind = direction.opposite()
  has_shaft = has_stroke(chars, spot, behind)
  if direction.axis == :horizontal {
    return if has_shaft { direction } else { none }
  }

  // Between two joints it's a label, like the "| V |" of a packet's header.
  ahead = chars.at(spot.step(direction))
  leaves_joint = is_joint(chars, spot.step(behind)) and ahead != '+' and arms_of(ahead).is_empty()
  if (has_shaft or leaves_joint) and stands_alone(chars, spot) { direction } else { none }
}

// Rules out "very", "x^2", "-v" and "let v = 1", but not the v in a border such as "+--v--+".
fn stands_alone(chars: Plane<Char>, spot: Spot) -> Bool {
  not sideways.any(side => is_text(chars.at(spot.step(side))) or chars.at(spot.step(side)) == '+')
    and has_stroke(chars, spot, :left) == has_stroke(chars, spot, :right)
    and not is_amid_text(chars, spot)
}
