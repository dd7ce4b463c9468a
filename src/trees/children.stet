// Finds where a branch's children end, above the next sibling whose line they would run into.
//
// A box with lines leaving it has much the same shape, so this looks at both ends of their trunk.

import ../draft { Draft }
import ../glyphs { arms_of }
import ../marks { is_horizontal, is_text, is_wall }
import ../plane { Direction, Page, Spot, beside_page }
import ./branches { is_fork }
import ./names { is_name }
import ./trunks { Trunk, goes_down, is_entered }

// The marks of a branch and of the next line that leaves its trunk, with rows for children between.
pub data Gap { branch: Spot, sibling: Spot }

pub spec fn Gap.is_on(self, chars: Page, trunk: Trunk) -> Bool {
  chars.contains(@sibling) and trunk.top.row <= @branch.row < @sibling.row <= trunk.bottom.row
}

pub fn lowest_gap(draft: Draft, trunk: Trunk) -> Gap? {
  proved require trunk.is_on(draft.chars)
  claim never panics
  claim if result is some(gap) { gap.is_on(draft.chars, trunk) }

  // A trunk that's entered partway down is in a tree whose children are above their parents too.
  gap = try gap_above(draft, trunk, trunk.bottom.row)
  if trunk.is_entered_from(draft.chars, trunk.top.row + 1) { none } else { gap }
}

// Returns the lowest one whose sibling is on that row or above it.
pub fn gap_above(draft: Draft, trunk: Trunk, last_row: Int) -> Gap? {
  proved require trunk.is_on(draft.chars) and last_row <= trunk.bottom.row
  claim never panics
  claim if result is some(gap) {
    gap.is_on(draft.chars, trunk) and gap.sibling.row <= last_row
  }

  var next: Spot? = none
  for row in reverse trunk.top.row..last_row + 1 {
    invariant if next is some(sibling) { draft.chars.contains(sibling) and sibling.row <= last_row }

    mark = Spot { row, column: trunk.top.column }
    if not is_horizontal(draft.chars.at(mark.step(:right))) { continue }
    if next is some(sibling) and sibling.row > row + 1 and draft.branches.has(mark) {
      return Gap { branch: mark, sibling }
    }

    next = mark
  }

  none
}

// Returns the bottom of each trunk of children that comes down to the sibling's row.
pub fn find_child_ends(draft: Draft, trunk: Trunk, sibling: Spot) -> List<Spot> {
  proved require trunk.is_on(draft.chars) and draft.chars.contains(sibling) and sibling.row > 0
  claim never panics
  claim every end in result { can_end_children(draft.chars, end) }

  chars = draft.chars

  // Before the last child's own mark, there may be trunks that were left running beside it.
  var ends = List<Spot>()
  for column in sibling.column + 1..chars.rows[sibling.row - 1].size {
    end = Spot { row: sibling.row - 1, column }
    below = end.step(:down)
    if chars.at(end) == ' ' { continue }
    is_alongside = goes_down(draft, end) and not is_fork(chars, below)
    if is_alongside or not (draft.branches.has(end) or chars.at(end) is '|' | '│') { break }

    is_clear = chars.at(below) == ' ' and draft.branches.has(sibling)
    if (is_clear or is_sibling_line(draft, trunk, sibling, below)) and ends_children(draft, end) {
      ends.push(end)
    }

    if draft.branches.has(end) { break }
  }

  ends
}

// Whether it's on the page, and any plus sign below it is on a line, and so in no word.
pub spec fn can_end_children(chars: Page, end: Spot) -> Bool {
  chars.contains(end) and (chars.at(end.step(:down)) != '+' or is_fork(chars, end.step(:down)))
}

// Whether the spot is on the branch that starts at the mark, and not on a box's floor.
fn is_sibling_line(draft: Draft, trunk: Trunk, mark: Spot, spot: Spot) -> Bool {
  proved require draft.chars.contains(mark)
    and trunk.is_on(draft.chars)
    and spot.is_within(beside_page)
  claim never panics

  chars = draft.chars
  if draft.pieces.at(spot).is_label() or not draft.pieces.at(spot.step(:up)).reaches(:down) {
    return false
  }

  if chars.at(spot) != '+' {
    arms = arms_of(chars.at(spot))
    return draft.branches.has(mark) and (chars.at(spot) == '-' or (arms.left and not arms.up))
  }

  if not is_fork(chars, spot) { return false }
  if goes_down(draft, spot) {
    last = follow(draft, spot.step(:down), :down) else return false

    // A line that enters from further in is a later child's, and hasn't been judged yet.
    is_closed = goes_down(draft, last)
      and is_horizontal(chars.at(Spot { row: last.row + 1, column: mark.column + 1 }))
    return draft.branches.has(mark) and not is_closed
  }

  // With no children it's like a box's corner, so the outer trunk has to be unlike a wall.
  has_name = draft.branches.has(spot)
    or (chars.at(spot.step(:right)) == ' ' and is_text(chars.at(spot.step(:right, 2))))
  has_root = draft.branches.has(trunk.bottom) and is_name(draft, trunk.top.step(:up))
  has_name and (has_root or chars.at(trunk.top) == '|')
}

// Whether the spot is at the bottom of a trunk that hangs from something, and is no table's wall.
fn ends_children(draft: Draft, end: Spot) -> Bool {
  proved require end.is_within(beside_page)
  claim never panics

  top = follow(draft, end, :up) else return false
  (parent, above) = (top.step(:up), top.step(:up, 2))

  // Only an earlier branch's children may come down to the parent.
  is_under_wall = goes_down(draft, above) and follow(draft, above, :up) is none
  draft.chars.at(parent) != ' ' and not is_under_wall
}

// Follows a trunk until it ends or a line enters it, and returns its last spot before that. Returns
// none if that part has no branch, or has text on its left, as a box's wall may.
fn follow(draft: Draft, start: Spot, way: Direction) -> Spot? {
  claim if result is some(last) { draft.chars.contains(last) }
  claim never panics

  chars = draft.chars
  var spot = start, has_branch = false
  while chars.contains(spot) and not is_entered(chars, spot) {
    decreases spot.room(way)

    blanks = chars.count_while(spot.step(:left), :left, char => char == ' ')
    if way == :up and not is_wall(chars.at(spot.step(:left, blanks + 1))) { return none }
    if draft.branches.has(spot) { has_branch = true }
    next = spot.step(way)
    if is_entered(chars, next) or not goes_down(draft, if way == :up { next } else { spot }) {
      return if has_branch { spot } else { none }
    }

    spot = next
  }

  none
}
