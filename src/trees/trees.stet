// Places the pieces of each tree. It makes every edit, and what it calls only looks at the draft.

import ../draft { Draft }
import ../glyphs { Arms }
import ../pieces { Stroke }
import ../plane { Spot }
import ./branches { Branch, is_elbow_mark }
import ./children { can_end_children, find_child_ends, gap_above, lowest_gap }
import ./parents { Parent, find_parent }
import ./trunks { Trunk, find_overhangs, is_doubtful }

pub fn place_trees(edit draft: Draft) {
  claim never panics

  // In reading order, a parent is settled before its children.
  overhangs = find_overhangs(draft)
  for mark in reverse draft.branches.keys() {
    if Trunk.starting_at(draft, mark) is some(trunk) { place_trunk(edit draft, trunk, overhangs) }
  }
}

// Ends its branches' children, hangs it from its parent, and then places the branches themselves.
fn place_trunk(edit draft: Draft, trunk: Trunk, overhangs: Set<Spot>) {
  proved require trunk.is_on(draft.chars)
  claim never panics

  // From the bottom up, since whether a corner has children depends on where their trunk ends.
  var next = lowest_gap(draft, trunk), top_has_children = false
  while next is some(gap) {
    decreases next?.sibling.row else 0
    invariant if next is some(later) { later.is_on(draft.chars, trunk) }

    ends = find_child_ends(draft, trunk, gap.sibling)
    if gap.branch == trunk.top { top_has_children = not ends.is_empty() }
    for end in ends { end_children(edit draft, end) }
    next = gap_above(draft, trunk, gap.branch.row)
  }

  is_overhanging = draft.chars.at(trunk.top) is '|' | '+' and overhangs.has(trunk.bottom)
  is_complete = trunk.ends_in_branch(draft) or is_overhanging
  parent = find_parent(draft, trunk, is_complete, top_has_children)
  if parent is some(found) { join_parent(edit draft, found, trunk.top.step(:up)) }

  if is_complete and is_plainly_tree(draft, trunk, has_parent: parent is not none) {
    place_branches(edit draft, trunk)
  }
}

// Parts the bottom of a trunk of children from the line below it, if there is one.
fn end_children(edit draft: Draft, end: Spot) {
  proved require can_end_children(draft.chars, end)

  below = end.step(:down)
  if draft.chars.at(below) == '+' {
    draft.place(below, :tree_joint(Arms { down: true, left: true, right: true }))
  } else if draft.chars.at(end) == '|' and draft.chars.at(below) != ' ' {
    draft.place(end, :tree_joint(Arms { up: true, right: true }))
  }
}

fn join_parent(edit draft: Draft, parent: Parent, spot: Spot) {
  proved require parent.is_at(draft.chars, spot)
  claim never panics

  match parent {
    :name => draft.place(spot, :parent)
    :last_hyphen(branch) => {
      place_hyphens(edit draft, branch)
      draft.place(spot, :tree_joint(Arms { left: true, right: true, down: true }))
    }
  }
}

fn is_plainly_tree(draft: Draft, trunk: Trunk, has_parent: Bool) -> Bool {
  match draft.chars.at(trunk.bottom) {
    // Bars also frame text, so their hyphens are judged one by one, unless a plus sign's trunk
    // overhangs.
    '|' => has_parent and draft.chars.at(trunk.top) == '+' and not draft.branches.has(trunk.bottom)
    '`' => has_parent or trunk.top != trunk.bottom
    else => has_parent
  }
}

fn place_branches(edit draft: Draft, trunk: Trunk) {
  proved require trunk.is_on(draft.chars)
  claim never panics

  chars = draft.chars
  for branch in trunk.branches {
    place_hyphens(edit draft, branch)
    if is_doubtful(chars.at(branch.mark)) and draft.pieces.at(branch.mark) is not :tree_joint(_) {
      draft.place(branch.mark, :joint)
    }
  }

  // What's below the last branch belongs to the next one up the tree.
  if is_elbow_mark(chars.at(trunk.bottom)) {
    draft.place(trunk.bottom, :tree_joint(Arms { up: true, right: true }))
  }
}

fn place_hyphens(edit draft: Draft, branch: Branch) {
  proved require branch.is_on(draft.chars)

  for distance in 1..=branch.length {
    spot = branch.mark.step(:right, distance)
    if draft.chars.at(spot) == '-' {
      draft.place(spot, :stroke(Stroke { axis: :horizontal, is_certain: true }))
    }
  }
}
