// Finds the corners at a floor's ends, although it may have a title and its walls may be a column
// off.

import ./glyphs { arms_of, is_typed }
import ./joints { is_bend_without_wall, is_joint }
import ./marks {
  has_stroke, has_wall_near, is_corner_mark, is_horizontal, is_operator, is_text, is_wall,
}
import ./plane { Direction, Page, Spot, sideways, upright }

// Whether lines meet at the spot, or would if a wall came to it.
pub fn could_be_corner(chars: Page, spot: Spot) -> Bool {
  claim never panics
  claim if result { chars.contains(spot) }

  char = chars.at(spot)
  if not is_corner_mark(char) { return arms_of(char).turns() }

  // The dot in "|---.git" may have its children's trunk below it.
  if char != '+' and is_text(chars.at(spot.step(:right))) { return false }
  is_joint(chars, spot)
    or upright.any(
      vertical => sideways.any(side => is_bend_without_wall(chars, spot, vertical, side))
    )
}

// Returns the corner at the other end of the floor that leaves this one on that side.
pub fn far_corner(chars: Page, corner: Spot, side: Direction) -> Spot? {
  claim never panics
  claim if result is some(other) { chars.contains(corner) and chars.contains(other) }
  claim if result is some(other) and side.axis == :horizontal { other.row == corner.row }

  if not could_end_floor(chars, corner) or not is_horizontal(chars.at(corner.step(side))) {
    return none
  }

  var spot = corner.step(side)
  while chars.contains(spot) and not could_end_floor(chars, spot) {
    decreases spot.room(side)

    spot = spot.step(side)
  }

  if chars.contains(spot) and is_horizontal(chars.at(spot.step(side.opposite()))) {
    spot
  } else {
    none
  }
}

fn could_end_floor(chars: Page, spot: Spot) -> Bool {
  claim never panics
  claim if result { chars.contains(spot) }

  if is_wall(chars.at(spot)) { not is_operator(chars, spot) } else { could_be_corner(chars, spot) }
}

// Whether it's the corner of the floor on that side, and a wall ends one column beside it.
pub fn is_missed_corner(chars: Page, corner: Spot, side: Direction) -> Bool {
  claim never panics

  if not is_typed(chars.at(corner)) or not could_be_corner(chars, corner) { return false }
  upright.any(vertical => {
    if has_stroke(chars, corner, vertical) or not has_wall_near(chars, corner.step(vertical)) {
      return false
    }

    // In "+-+", one wall may be beside both corners.
    other = far_corner(chars, corner, side) else return false
    other_wall = if other == corner.step(side, 2) { other.step(side) } else { other }

    // A rounded box has both its walls outside its corners on purpose.
    has_wall_near(chars, other_wall.step(vertical))
      and (is_joint(chars, corner) or is_joint(chars, other) or is_wall(chars.at(other)))
  })
}
