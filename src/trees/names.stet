// Keeps the marks in a tree's names from being taken for lines.

import ../pieces { Piece, all_fit }
import ../plane { Page, Plane, Spot }
import ./branches { Branch, Branches, are_on, is_elbow_mark }

pub fn place_names(chars: Page, edit pieces: Plane<Piece>, branches: Branches) {
  proved require all_fit(chars, pieces) and are_on(chars, branches)
  claim never panics
  claim all_fit(chars, pieces)

  for _, branch in branches {
    if not starts_elbow(chars, branches, branch.name) { place_name(chars, edit pieces, branch) }
  }
}

// True of both backticks in "`-- `-- a", where the second is a branch and not the first one's name.
fn starts_elbow(chars: Page, branches: Branches, spot: Spot) -> Bool {
  proved require are_on(chars, branches)
  claim never panics

  is_elbow_mark(chars.at(spot)) and branches.get(spot) is some(branch) and not branch.is_tight()
}

// A name is text, even where the branches above and below make it look like part of a line.
fn place_name(chars: Page, edit pieces: Plane<Piece>, branch: Branch) {
  proved require all_fit(chars, pieces) and branch.is_on(chars)
  claim never panics
  claim all_fit(chars, pieces)

  if pieces.at(branch.name) is :name { return }  // Many branches may lead on to one name.
  for distance in 0..max(branch.name_length(chars), branch.first_hyphens(chars)) {
    pieces.set(branch.name.step(:right, distance), :name)
  }
}
