// Says whether marks are part of a box. A floor is its top, its bottom or a rule across it.
//
// Four steps ask that, and each looks for walls that lead to floors. They differ because a box is
// mistaken for something else in each, and because they run at different times:
//
//   Function        Tells a box from       Follows
//   closes_box      a tree's trunk         no wall, and one unbroken floor
//   is_box_corner   a tree's first branch  two walls in step, to one floor
//   leads_to_floor  stray equals signs     one wall, to any floor
//   floors_ahead    a table with no sides  every wall at once, to any floor
//
// The three that follow walls let them be one column off, so that a box with a near miss is still
// a box. The last two share `wall_or_plus_near` to follow a wall, and `starts_floor` to end it.

import ./corners { far_corner }
import ./glyphs { Arms, arms_of }
import ./marks {
  around, end_of_run, has_stroke, has_wall_near, is_horizontal, is_plus_or_junction,
  is_wall_or_plus, is_word, looks_horizontal, wall_or_plus_near,
}
import ./pieces { Piece }
import ./plane { Direction, Page, Plane, Spot, filled_like, one_scan_off, sideways }

// Whether the joint has a wall in that direction, and a floor that leads to another corner.
//
// This is asked of two joints that touch, which are stacked boxes or a trunk's branches. A branch
// leads to a name and not to a corner, so there's no need to see the rest of the box.
pub fn closes_box(chars: Page, joint: Spot, toward_wall: Direction) -> Bool {
  has_stroke(chars, joint, toward_wall)
    and sideways.any(
      side => end_of_run(chars, joint, side, is_horizontal) is some(end)
        and is_plus_or_junction(end)
    )
}

// Whether a floor leaves the spot on that side, and both of its walls go that way to another floor.
//
// This is the strictest, since a tree also has a wall with lines leaving it, and loses its parent
// if it's taken for a box. Double rules have been drawn by now, so a typed `=` is no floor.
pub fn is_box_corner(chars: Page, corner: Spot, vertical: Direction, side: Direction) -> Bool {
  proved require vertical.axis == :vertical and side.axis == :horizontal
  claim never panics

  other = far_corner(chars, corner, side) else return false
  var walls = [corner.step(vertical), other.step(vertical)], has_plain_row = false

  // A line may leave a wall by a plus sign, but a column of nothing else is a tree's trunk.
  while walls.all(wall => has_wall_near(chars, wall) or chars.at(wall) == '+') {
    decreases walls[0].room(vertical)
    invariant walls[0].is_within(one_scan_off) and walls[1].is_within(one_scan_off)
    invariant walls[0].row == walls[1].row

    if walls.all(wall => has_wall_near(chars, wall)) { has_plain_row = true }
    walls = [walls[0].step(vertical), walls[1].step(vertical)]

    // The floor may have no marks for its corners.
    length = chars.count_while(walls[0].step(side), side, is_horizontal)
    if length >= (other.column - corner.column).abs() { return has_plain_row }

    for end in around(walls[0]) {
      if far_corner(chars, end, side) is some(far) and around(walls[1]).has(far) {
        return has_plain_row
      }
    }
  }

  false
}

// Whether a wall goes that way from the corner to a floor on that side.
//
// A table's cells may span columns, so any two of a rule's walls will do, and each is followed by
// itself. No pieces are known yet, so this has to rule out progress bars and Markdown tables too.
pub fn leads_to_floor(
  chars: Page,
  corner: Spot,
  vertical: Direction,
  inward: Direction,
  table_rows: Set<Int>,
) -> Bool {
  proved require vertical.axis == :vertical and chars.contains(corner)
  claim never panics

  var spot = corner.step(vertical), has_room = false
  while not table_rows.has(spot.row) {
    decreases spot.room(vertical)
    invariant spot.is_within(one_scan_off)

    // The floor may be rounded, or have no marks for its corners.
    wall =
      wall_or_plus_near(chars, spot) else return has_room and has_floor_near(chars, spot, inward)
    (mark, inside) = (chars.at(wall), chars.at(wall.step(inward)))
    if starts_floor(chars, wall, inward) {
      // With no room between them, two rows of "|====|" are likelier to be progress bars.
      is_plain_floor = inside != '=' or mark == '+' or chars.at(corner) == '+'
      is_in_word = is_word(chars.at(corner.step(inward.opposite())))
      return has_room or (wall == spot and is_plain_floor and not is_in_word)
    }

    if mark is not '+' | '|' and not arms_of(mark).has(vertical) { return false }
    if inside != '=' { has_room = true }
    spot = spot.step(vertical)
  }

  false
}

// Returns for each part of a wall the sides on which floors leave it, further on in that direction.
//
// A label's bar may be far from any corner, and following the walls from each bar would take time
// that grows with the square of the box's height. So this sweeps the whole page once.
pub fn floors_ahead(chars: Page, pieces: Plane<Piece>, vertical: Direction) -> Plane<Arms> {
  proved require vertical.axis == :vertical
  claim never panics

  var floors = filled_like(chars, Arms {})
  for index in 0..chars.rows.size {
    row = if vertical == :up { index } else { chars.rows.size - 1 - index }
    for column, char in chars.rows[row] {
      if not is_wall_or_plus(char) { continue }
      spot = Spot { row, column }
      next = wall_or_plus_near(chars, spot.step(vertical)) else spot.step(vertical)
      left = floors.at(next).left or has_floor(chars, pieces, next, :left)
      right = floors.at(next).right or has_floor(chars, pieces, next, :right)
      floors.set(spot, Arms { left, right })
    }
  }

  floors
}

// Unlike `leads_to_floor`, this knows which marks are in labels, and they start no floor.
fn has_floor(chars: Page, pieces: Plane<Piece>, spot: Spot, side: Direction) -> Bool {
  // The corners of "+== Title ==+" stay typed.
  is_in_label = pieces.at(spot).is_label() and chars.at(spot.step(side)) != '='
  if is_wall_or_plus(chars.at(spot)) and not is_in_label { return starts_floor(chars, spot, side) }

  // It may be rounded, or have no marks for its corners. This is asked at any bar's end, and not
  // just along a rule's wall, so it takes more than the one mark that `has_floor_near` does.
  [1, 2].any(
    gap => [0, 1, 2].all(distance => looks_horizontal(chars.at(spot.step(side, gap + distance))))
  )
}

// From a corner, a floor may have a title. From a bar it has to reach a mark, unlike an arrow.
fn starts_floor(chars: Page, wall: Spot, inward: Direction) -> Bool {
  proved require chars.contains(wall)

  if is_plus_or_junction(chars.at(wall)) { return has_floor_near(chars, wall, inward) }
  end_of_run(chars, wall, inward, looks_horizontal) is some(end) and is_wall_or_plus(end)
}

// It may stop one space short.
fn has_floor_near(chars: Page, spot: Spot, inward: Direction) -> Bool {
  [1, 2].any(distance => looks_horizontal(chars.at(spot.step(inward, distance))))
}
