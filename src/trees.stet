// Settles the marks in a tree that are doubtful on their own.

import ./branches { Branch, find_branches }
import ./pieces { Piece }
import ./plane { Plane }

pub fn place_trees(chars: Plane<Char>, edit pieces: Plane<Piece>) {
  branches = find_branches(chars)
  for _, branch in branches { place_name(chars, edit pieces, branch) }
}

// A name is text, even where the branches above and below make it look like part of a line.
fn place_name(chars: Plane<Char>, edit pieces: Plane<Piece>, branch: Branch) {
  if pieces.at(branch.name) is :name { return }  // Many branches may lead on to one name.
  for distance in 0..branch.name_length(chars) {
    pieces.set(branch.name.step(:right, distance), :name)
  }
}
