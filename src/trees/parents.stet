// Finds what a trunk hangs from.

import ../boxes { is_box_corner }
import ../draft { Draft }
import ../glyphs { arms_of }
import ../marks { is_horizontal }
import ../plane { Page, Spot }
import ./branches { Branch, is_fork }
import ./names { is_name }
import ./trunks { Trunk, is_doubtful }

// It's directly above the trunk's top.
pub type Parent = name | last_hyphen(Branch)

pub spec fn Parent.is_at(self, chars: Page, spot: Spot) -> Bool {
  match self {
    :name => chars.contains(spot)
    :last_hyphen(branch) =>
      branch.is_on(chars) and chars.at(spot) is '-' | '─' and is_fork(chars, spot)
  }
}

// A trunk is complete if it ends as a tree's does, in a branch or beside one.
pub fn find_parent(
  draft: Draft,
  trunk: Trunk,
  is_complete: Bool,
  top_has_children: Bool,
) -> Parent? {
  proved require trunk.is_on(draft.chars)
  claim never panics
  claim if result is some(parent) { parent.is_at(draft.chars, trunk.top.step(:up)) }

  // If it isn't complete, only a bar at its top shows that it reaches up, and only to a name.
  parent = if is_complete {
    try parent_above(draft, trunk)
  } else if trunk.starts_with_bar(draft) and is_under_name(draft, trunk) {
    Parent.name
  } else {
    return none
  }

  // If a line comes into the trunk from the left, that's where its parent is.
  if trunk.is_entered_from(draft.chars, trunk.top.row) { return none }

  // A box's top has the shape of a branch if a line carries on from it, but it has no children.
  is_box = not top_has_children and is_box_corner(draft.chars, trunk.top, :down, :right)
  if is_box { none } else { parent }
}

fn parent_above(draft: Draft, trunk: Trunk) -> Parent? {
  proved require trunk.is_on(draft.chars)
  claim never panics
  claim if result is some(parent) { parent.is_at(draft.chars, trunk.top.step(:up)) }

  chars = draft.chars
  (top, above) = (chars.at(trunk.top), trunk.top.step(:up))
  is_typed_top = top == '|' or is_doubtful(top)
  if not is_typed_top and not arms_of(top).up { return none }
  if is_under_name(draft, trunk) { return :name }

  if not trunk.starts_with_branch() and top is not '|' | '│' { return none }
  branch = try branch_ending_at(draft, above)
  can_change = chars.at(above) == '-' or (chars.at(above) == '─' and is_typed_top)
  if not can_change or draft.pieces.at(branch.mark) is :text | :name { return none }
  :last_hyphen(branch)
}

fn is_under_name(draft: Draft, trunk: Trunk) -> Bool {
  proved require trunk.is_on(draft.chars)

  trunk.starts_with_branch() and is_name(draft, trunk.top.step(:up))
}

// Returns the branch of two or more hyphens whose last one is at the spot.
fn branch_ending_at(draft: Draft, spot: Spot) -> Branch? {
  if is_horizontal(draft.chars.at(spot.step(:right))) { return none }
  length = draft.chars.count_while(spot, :left, is_horizontal)
  if length < 2 { none } else { draft.branches.get(spot.step(:left, length)) }
}
