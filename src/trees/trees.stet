// Finds the trunks of trees, and settles the marks that are doubtful on their own.

import ../draft { Draft }
import ../glyphs { Arms, arms_of }
import ../marks { is_flat }
import ../pieces { Stroke }
import ../plane { Spot }
import ./branches { Branch, is_elbow_mark }
import ./children { end_children }
import ./names { is_name }
import ./trunks { Trunk, find_overhangs, is_doubtful }

pub fn place_trees(edit draft: Draft) {
  claim never panics

  // In reading order, a parent is settled before its children.
  overhangs = find_overhangs(draft)
  for mark in reverse draft.branches.keys() {
    var trunk = Trunk.starting_at(draft, mark) else continue
    if end_children(edit draft, trunk) { trunk.could_be_wall = false }
    is_overhanging = draft.chars.at(trunk.top) is '|' | '+' and overhangs.has(trunk.bottom)
    if trunk.ends_in_branch(draft) or is_overhanging {
      place_trunk(edit draft, trunk)
    } else if trunk.starts_with_bar(draft) {
      _ = join_name(edit draft, trunk)
    }
  }
}

fn place_trunk(edit draft: Draft, trunk: Trunk) {
  proved require trunk.is_on(draft.chars)
  claim never panics

  chars = draft.chars
  has_parent = join_parent(edit draft, trunk)
  is_plainly_tree = match chars.at(trunk.bottom) {
    // Bars also frame text, so their hyphens are judged one by one, unless a plus sign's trunk
    // overhangs.
    '|' => has_parent and chars.at(trunk.top) == '+' and not draft.branches.has(trunk.bottom)
    '`' => has_parent or trunk.top != trunk.bottom
    else => has_parent
  }

  if not is_plainly_tree { return }
  for branch in trunk.branches {
    place_hyphens(edit draft, branch)
    if is_doubtful(chars.at(branch.mark)) and draft.pieces.at(branch.mark) is not :tree_joint(_) {
      draft.place(branch.mark, :joint)
    }
  }

  // What's below the last branch belongs to the next one up the tree.
  if is_elbow_mark(chars.at(trunk.bottom)) {
    draft.place(trunk.bottom, :tree_joint(Arms { up: true, right: true }))
  }
}

fn place_hyphens(edit draft: Draft, branch: Branch) {
  proved require branch.is_on(draft.chars)

  for distance in 1..=branch.length {
    spot = branch.mark.step(:right, distance)
    if draft.chars.at(spot) == '-' {
      draft.place(spot, :stroke(Stroke { axis: :horizontal, is_certain: true }))
    }
  }
}

// Hangs the trunk from the name above its first branch. Returns false if there's none.
fn join_name(edit draft: Draft, trunk: Trunk) -> Bool {
  proved require trunk.is_on(draft.chars)
  claim never panics

  above = trunk.top.step(:up)
  if not trunk.starts_with_branch() or not is_name(draft, above) { return false }
  if not trunk.could_hang(draft.chars) { return false }
  draft.place(above, :parent)
  true
}

// Hangs the trunk from the name or the last hyphen above it. Returns false if there's neither.
fn join_parent(edit draft: Draft, trunk: Trunk) -> Bool {
  proved require trunk.is_on(draft.chars)
  claim never panics

  chars = draft.chars
  (top, above) = (chars.at(trunk.top), trunk.top.step(:up))
  is_typed = top == '|' or is_doubtful(top)
  if not is_typed and not arms_of(top).up { return false }
  if join_name(edit draft, trunk) { return true }

  if not trunk.starts_with_branch() and top is not '|' | '│' { return false }
  parent = branch_ending_at(draft, above) else return false
  can_change = chars.at(above) == '-' or (chars.at(above) == '─' and is_typed)
  if not can_change or draft.pieces.at(parent.mark) is :text | :name { return false }
  if not trunk.could_hang(chars) { return false }
  place_hyphens(edit draft, parent)
  draft.place(above, :tree_joint(Arms { left: true, right: true, down: true }))
  true
}

// Returns the branch of two or more hyphens whose last one is at the spot.
fn branch_ending_at(draft: Draft, spot: Spot) -> Branch? {
  if is_flat(draft.chars.at(spot.step(:right))) { return none }
  length = draft.chars.count_while(spot, :left, is_flat)
  if length < 2 { none } else { draft.branches.get(spot.step(:left, length)) }
}
