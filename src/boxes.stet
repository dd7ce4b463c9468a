// Recognizes a box by its floors, although they may have titles and its walls may be a column off.

import ./corners { far_corner }
import ./marks {
  around, end_of_run, has_wall_near, is_corner_mark, is_horizontal, is_wall_or_plus,
  looks_horizontal,
}
import ./plane { Direction, Page, Spot }

// Whether a floor leaves the spot on that side, and both of its walls go that way to another floor.
pub fn is_box_corner(chars: Page, corner: Spot, vertical: Direction, side: Direction) -> Bool {
  proved require vertical.axis == :vertical and side.axis == :horizontal
  claim never panics

  other = far_corner(chars, corner, side) else return false
  var walls = [corner.step(vertical), other.step(vertical)], has_plain_row = false

  // A line may leave a wall by a plus sign, but a column of nothing else is a tree's trunk.
  while walls.all(wall => has_wall_near(chars, wall) or chars.at(wall) == '+') {
    decreases walls[0].room(vertical)
    invariant walls[0].is_within(1 << 50) and walls[1].is_within(1 << 50)
    invariant walls[0].row == walls[1].row

    if walls.all(wall => has_wall_near(chars, wall)) { has_plain_row = true }
    walls = [walls[0].step(vertical), walls[1].step(vertical)]

    // The floor may have no marks for its corners.
    length = chars.count_while(walls[0].step(side), side, is_horizontal)
    if length >= (other.column - corner.column).abs() { return has_plain_row }

    for end in around(walls[0]) {
      if far_corner(chars, end, side) is some(far) and around(walls[1]).has(far) {
        return has_plain_row
      }
    }
  }

  false
}

// From a corner, a floor may have a title. From a bar it has to reach a mark, unlike an arrow.
pub fn starts_floor(chars: Page, wall: Spot, inward: Direction) -> Bool {
  if is_corner_mark(chars.at(wall)) { return has_floor_near(chars, wall, inward) }
  end_of_run(chars, wall, inward, looks_horizontal) is some(end) and is_wall_or_plus(end)
}

// It may stop one space short.
pub fn has_floor_near(chars: Page, spot: Spot, inward: Direction) -> Bool {
  [1, 2].any(distance => looks_horizontal(chars.at(spot.step(inward, distance))))
}
