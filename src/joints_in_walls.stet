// Finds the plus signs at which arrows meet a box's wall.
//
// On its own row, one may pass for part of a label, or for the start of a branch's name.

import ./corners { far_corner }
import ./draft { Draft }
import ./joints { is_bend_without_wall }
import ./marks { has_arrow_tip, has_stroke, is_horizontal }
import ./pieces { fits }
import ./plane { Direction, Page, Spot, one_scan_off, sideways, two_scans_off }

pub fn place_joints_in_walls(edit draft: Draft) {
  claim never panics

  chars = draft.chars

  // Each plus sign is judged with those above and below it, which may have arrows too.
  chars.each((top, char) => {
    if char != '+' or chars.at(top.step(:up)) == '+' { return }
    length = chars.count_while(top, :down, below => below == '+')
    if not has_any_arrow(chars, top, length) { return }
    first = wall_end(chars, top, length, :up) else return
    last = wall_end(chars, top.step(:down, length - 1), length, :down) else return

    for row in first.row..=last.row {
      spot = Spot { row, column: top.column }
      is_joint = if spot == first {
        is_rounded_corner(chars, spot, :down)
      } else if spot == last {
        is_rounded_corner(chars, spot, :up)
      } else {
        has_arrow(chars, spot)
      }

      if is_joint and draft.pieces.at(spot).is_label() { draft.place(spot, :joint) }
    }
  })
}

fn has_any_arrow(chars: Page, top: Spot, length: Int) -> Bool {
  proved require chars.contains(top) and length <= Size.max_items()
  claim never panics

  for distance in 0..length {
    if has_arrow(chars, top.step(:down, distance)) { return true }
  }

  false
}

// Whether an arrow points at the plus sign from the side, or goes from it to another.
fn has_arrow(chars: Page, spot: Spot) -> Bool {
  claim never panics
  claim if result { fits(chars, spot, :joint) }

  chars.at(spot) == '+' and sideways.any(side => {
    length = chars.count_while(spot.step(side), side, is_horizontal)
    target = spot.step(side, length + 2)
    has_arrow_tip(chars, spot, side)
      or (length > 0 and chars.at(target) == '+' and has_arrow_tip(chars, target, side.opposite()))
  })
}

// Returns the wall or the corner just past that end of a column of plus signs, or else the first of
// them from there that's a corner.
fn wall_end(chars: Page, end: Spot, length: Int, outward: Direction) -> Spot? {
  proved require end.is_within(one_scan_off) and length <= Size.max_items()
  claim never panics
  claim if result is some(found) { found.is_within(two_scans_off) }

  beyond = end.step(outward)
  if has_stroke(chars, end, outward) or is_rounded_corner(chars, beyond, outward.opposite()) {
    return beyond
  }

  for distance in 0..length {
    spot = end.step(outward.opposite(), distance)
    if sideways.any(side => far_corner(chars, spot, side) is not none) { return spot }
  }

  none
}

// Such a mark isn't known for a corner yet if its wall starts with a plus sign.
fn is_rounded_corner(chars: Page, spot: Spot, toward_wall: Direction) -> Bool {
  claim if result { fits(chars, spot, :joint) }

  sideways.any(side => is_bend_without_wall(chars, spot, toward_wall, side))
}
