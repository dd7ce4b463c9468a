// Recognizes a box by its floors, although they may have titles and its walls may be a column off.

import ./glyphs { arms_of }
import ./joints { is_bend_without_wall, is_joint }
import ./marks { has_stroke, is_flat, is_operator, is_text, is_wall }
import ./plane { Direction, Page, Spot, sideways, upright }

// Whether a floor leaves the spot on that side, and both of its walls go that way to another floor.
pub fn is_box_corner(chars: Page, corner: Spot, vertical: Direction, side: Direction) -> Bool {
  claim never panics

  other = far_corner(chars, corner, side) else return false
  var walls = [corner.step(vertical), other.step(vertical)], has_plain_row = false

  // A line may leave a wall by a plus sign, but a column of nothing else is a tree's trunk.
  while walls.all(wall => has_wall_near(chars, wall) or chars.at(wall) == '+') {
    decreases walls[0].room(vertical)

    if walls.all(wall => has_wall_near(chars, wall)) { has_plain_row = true }
    walls = [walls[0].step(vertical), walls[1].step(vertical)]
    for end in around(walls[0]) {
      if far_corner(chars, end, side) is some(far) and around(walls[1]).has(far) {
        return has_plain_row
      }
    }
  }

  false
}

// Whether it's the corner of the floor on that side, and a wall ends one column beside it.
pub fn is_missed_corner(chars: Page, corner: Spot, side: Direction) -> Bool {
  claim never panics

  if chars.at(corner) is not '+' | '.' | ',' | '\'' | '`' | '/' | '\\' { return false }
  upright.any(vertical => {
    if has_stroke(chars, corner, vertical) or not has_wall_near(chars, corner.step(vertical)) {
      return false
    }

    // A rounded box has both its walls outside its corners on purpose.
    other = far_corner(chars, corner, side) else return false
    has_wall_near(chars, other.step(vertical))
      and (is_joint(chars, corner) or is_joint(chars, other) or is_wall(chars.at(other)))
  })
}

// Returns the corner at the other end of the floor that leaves this one on that side.
pub fn far_corner(chars: Page, corner: Spot, side: Direction) -> Spot? {
  claim never panics

  if not could_end_floor(chars, corner) or not is_flat(chars.at(corner.step(side))) { return none }
  var spot = corner.step(side)
  while chars.contains(spot) and not could_end_floor(chars, spot) {
    decreases spot.room(side)

    spot = spot.step(side)
  }

  if chars.contains(spot) and is_flat(chars.at(spot.step(side.opposite()))) { spot } else { none }
}

// Whether a vertical line passes through the spot or just beside it.
pub fn has_wall_near(chars: Page, spot: Spot) -> Bool {
  around(spot).any(near => {
    arms = arms_of(chars.at(near))
    chars.at(near) == '|' or (arms.up and arms.down)
  })
}

// Whether it's a dot, a quote or a slash that would be a corner if it had a wall.
pub fn is_bare_bend(chars: Page, spot: Spot) -> Bool {
  upright.any(vertical => sideways.any(side => is_bend_without_wall(chars, spot, vertical, side)))
}

fn could_end_floor(chars: Page, spot: Spot) -> Bool {
  if is_wall(chars.at(spot)) { return not is_operator(chars, spot) }

  // The dot in "|---.git" may have its children's trunk below it.
  could_start_name = chars.at(spot) != '+' and is_text(chars.at(spot.step(:right)))
  not could_start_name and (is_joint(chars, spot) or is_bare_bend(chars, spot))
}

fn around(spot: Spot) -> [Spot; 3] { [spot.step(:left), spot, spot.step(:right)] }
