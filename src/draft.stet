// A page's pieces while they're being sorted. Each step of sorting.stet corrects the same draft.

import ./pieces { Piece, all_fit, fits }
import ./plane { Page, Plane, Spot }
import ./trees/branches { Branches, are_on }

// `branches` are all the lines that have the shape of one, even those that turn out to be in no
// tree.
pub type Draft {
  pub readonly chars: read Page,
  pub readonly branches: read Branches,
  pub readonly pieces: Plane<Piece>,
}
  claim all_fit(@chars, @pieces) and are_on(@chars, @branches)

pub fn Draft.new(chars: Page, branches: Branches, take pieces: Plane<Piece>) -> Draft {
  proved require all_fit(chars, pieces) and are_on(chars, branches)

  Draft { chars, branches, pieces }
}

pub fn Draft.place(edit self, spot: Spot, piece: Piece) {
  proved require @chars.contains(spot) and fits(@chars, spot, piece)
  claim never panics

  @pieces.set(spot, piece)
}

pub fn Draft.into_pieces(take self) -> Plane<Piece> { take @pieces }
