// Finds a tree's names, and keeps the marks in them from being taken for lines.

import ../draft { Draft }
import ../marks { has_stroke, is_in_long_horizontal, is_past_floor, is_text }
import ../plane { Spot, beside_page, sideways }
import ./branches { Branch, find_process_links, is_elbow_mark }

pub fn place_names(edit draft: Draft) {
  claim never panics

  // With no trunk to show that it's in a tree, only the hyphens are kept from being a line.
  for link in find_process_links(draft.chars) {
    for distance in 0..link.first_hyphens(draft.chars) {
      draft.place(link.name.step(:right, distance), :text)
    }
  }

  for _, branch in draft.branches {
    if not starts_elbow(draft, branch.name) { place_name(edit draft, branch) }
  }
}

// True of both backticks in "`-- `-- a", where the second is a branch and not the first one's name.
fn starts_elbow(draft: Draft, spot: Spot) -> Bool {
  claim never panics

  is_elbow_mark(draft.chars.at(spot))
    and draft.branches.get(spot) is some(branch)
    and not branch.is_tight()
}

// A name is text, even where the branches above and below make it look like part of a line.
fn place_name(edit draft: Draft, branch: Branch) {
  proved require branch.is_on(draft.chars)
  claim never panics

  // Many branches may lead on to one name.
  if draft.pieces.at(branch.name) is :name { return }
  for distance in 0..max(branch.name_length(draft.chars), branch.first_hyphens(draft.chars)) {
    draft.place(branch.name.step(:right, distance), :name)
  }
}

// Whether a trunk could hang from the spot.
pub fn is_name(draft: Draft, spot: Spot) -> Bool {
  proved require spot.is_within(beside_page)
  claim never panics

  chars = draft.chars
  match draft.pieces.at(spot) {
    :name => chars.at(spot) != ' '
    // With an arm below them, these two would turn into a joint and an arrowhead.
    :text => match chars.at(spot) {
      '+' => not has_stroke(chars, spot, :up) and not is_past_floor(chars, spot)
      '^' => sideways.any(side => is_text(chars.at(spot.step(side))))
      else => chars.at(spot) != ' '
    }
    :stroke(stroke) => chars.at(spot) == '-' and not stroke.is_certain and is_in_word(draft, spot)
    else => false
  }
}

// True of the hyphens in "my--app" and "--flag".
fn is_in_word(draft: Draft, hyphen: Spot) -> Bool {
  chars = draft.chars
  if is_in_long_horizontal(chars, hyphen) { return false }
  ends =
    sideways.map(side => hyphen.step(side, chars.count_while(hyphen, side, char => char == '-')))
  ends.any(end => is_text(chars.at(end))) and ends.all(end => draft.pieces.at(end).is_label())
}
