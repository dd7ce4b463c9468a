// Recognizes a box by its floors, although they may have titles and its walls may be a column off.

import ./glyphs { arms_of }
import ./joints { is_bend_without_wall, is_joint }
import ./marks {
  has_stroke, is_corner_mark, is_horizontal, is_operator, is_text, is_wall, is_wall_or_plus,
  looks_horizontal,
}
import ./plane { Direction, Page, Spot, sideways, upright }

// Whether a floor leaves the spot on that side, and both of its walls go that way to another floor.
pub fn is_box_corner(chars: Page, corner: Spot, vertical: Direction, side: Direction) -> Bool {
  proved require vertical.axis == :vertical and side.axis == :horizontal
  claim never panics

  other = far_corner(chars, corner, side) else return false
  var walls = [corner.step(vertical), other.step(vertical)], has_plain_row = false

  // A line may leave a wall by a plus sign, but a column of nothing else is a tree's trunk.
  while walls.all(wall => has_wall_near(chars, wall) or chars.at(wall) == '+') {
    decreases walls[0].room(vertical)
    invariant walls[0].is_within(1 << 50) and walls[1].is_within(1 << 50)
    invariant walls[0].row == walls[1].row

    if walls.all(wall => has_wall_near(chars, wall)) { has_plain_row = true }
    walls = [walls[0].step(vertical), walls[1].step(vertical)]

    // The floor may have no marks for its corners.
    length = chars.count_while(walls[0].step(side), side, is_horizontal)
    if length >= (other.column - corner.column).abs() { return has_plain_row }

    for end in around(walls[0]) {
      if far_corner(chars, end, side) is some(far) and around(walls[1]).has(far) {
        return has_plain_row
      }
    }
  }

  false
}

// Whether it's the corner of the floor on that side, and a wall ends one column beside it.
pub fn is_missed_corner(chars: Page, corner: Spot, side: Direction) -> Bool {
  claim never panics

  if chars.at(corner) > '~' or not could_be_corner(chars, corner) { return false }
  upright.any(vertical => {
    if has_stroke(chars, corner, vertical) or not has_wall_near(chars, corner.step(vertical)) {
      return false
    }

    // In "+-+", one wall may be beside both corners.
    other = far_corner(chars, corner, side) else return false
    other_wall = if other == corner.step(side, 2) { other.step(side) } else { other }

    // A rounded box has both its walls outside its corners on purpose.
    has_wall_near(chars, other_wall.step(vertical))
      and (is_joint(chars, corner) or is_joint(chars, other) or is_wall(chars.at(other)))
  })
}

// Returns the corner at the other end of the floor that leaves this one on that side.
pub fn far_corner(chars: Page, corner: Spot, side: Direction) -> Spot? {
  claim never panics
  claim if result is some(other) { chars.contains(corner) and chars.contains(other) }
  claim if result is some(other) and side.axis == :horizontal { other.row == corner.row }

  if not could_end_floor(chars, corner) or not is_horizontal(chars.at(corner.step(side))) {
    return none
  }

  var spot = corner.step(side)
  while chars.contains(spot) and not could_end_floor(chars, spot) {
    decreases spot.room(side)

    spot = spot.step(side)
  }

  if chars.contains(spot) and is_horizontal(chars.at(spot.step(side.opposite()))) {
    spot
  } else {
    none
  }
}

// Whether a vertical line passes through the spot or just beside it.
pub fn has_wall_near(chars: Page, spot: Spot) -> Bool {
  proved require spot.is_within(1 << 51)
  claim never panics
  claim if result { spot.is_within(1 << 49) and 0 <= spot.row < chars.rows.size }

  around(spot).any(near => {
    arms = arms_of(chars.at(near))
    chars.at(near) == '|' or (arms.up and arms.down)
  })
}

// Whether lines meet at the spot, or would if a wall came to it.
pub fn could_be_corner(chars: Page, spot: Spot) -> Bool {
  claim never panics
  claim if result { chars.contains(spot) }

  char = chars.at(spot)
  if char is not '+' | '.' | ',' | '\'' | '`' | '/' | '\\' { return arms_of(char).turns() }

  // The dot in "|---.git" may have its children's trunk below it.
  if char != '+' and is_text(chars.at(spot.step(:right))) { return false }
  is_joint(chars, spot)
    or upright.any(
      vertical => sideways.any(side => is_bend_without_wall(chars, spot, vertical, side))
    )
}

fn could_end_floor(chars: Page, spot: Spot) -> Bool {
  claim never panics
  claim if result { chars.contains(spot) }

  if is_wall(chars.at(spot)) { not is_operator(chars, spot) } else { could_be_corner(chars, spot) }
}

fn around(spot: Spot) -> [Spot; 3] { [spot.step(:left), spot, spot.step(:right)] }

pub fn wall_or_plus_near(chars: Page, spot: Spot) -> Spot? {
  claim if result is some(near) { chars.contains(near) and near.row == spot.row }

  for near in [spot, spot.step(:left), spot.step(:right)] {
    if is_wall_or_plus(chars.at(near)) { return near }
  }

  none
}

// From a corner, a floor may have a title. From a bar it has to reach a mark, unlike an arrow.
pub fn starts_floor(chars: Page, wall: Spot, inward: Direction) -> Bool {
  if is_corner_mark(chars.at(wall)) { return has_floor_near(chars, wall, inward) }
  length = chars.count_while(wall.step(inward), inward, looks_horizontal)
  length > 0 and is_wall_or_plus(chars.at(wall.step(inward, length + 1)))
}

// It may stop one space short.
pub fn has_floor_near(chars: Page, spot: Spot, inward: Direction) -> Bool {
  [1, 2].any(distance => looks_horizontal(chars.at(spot.step(inward, distance))))
}
