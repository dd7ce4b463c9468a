// Keeps the marks in a tree's names from being taken for lines.

import ../draft { Draft }
import ../plane { Spot }
import ./branches { Branch, is_elbow_mark }

pub fn place_names(edit draft: Draft) {
  claim never panics

  for _, branch in draft.branches {
    if not starts_elbow(draft, branch.name) { place_name(edit draft, branch) }
  }
}

// True of both backticks in "`-- `-- a", where the second is a branch and not the first one's name.
fn starts_elbow(draft: Draft, spot: Spot) -> Bool {
  claim never panics

  is_elbow_mark(draft.chars.at(spot))
    and draft.branches.get(spot) is some(branch)
    and not branch.is_tight()
}

// A name is text, even where the branches above and below make it look like part of a line.
fn place_name(edit draft: Draft, branch: Branch) {
  proved require branch.is_on(draft.chars)
  claim never panics

  // Many branches may lead on to one name.
  if draft.pieces.at(branch.name) is :name { return }
  for distance in 0..max(branch.name_length(draft.chars), branch.first_hyphens(draft.chars)) {
    draft.place(branch.name.step(:right, distance), :name)
  }
}
