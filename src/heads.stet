// Tells arrowheads from letters and signs.

import ./changes { is_alphanumeric, stands_apart }
import ./glyphs { arms_of, is_typed, pointing }
import ./joints { is_joint }
import ./marks { has_stroke, is_amid_text, is_in_border }
import ./plane { Direction, Page, Spot, sideways }

// Returns where the character points, if it's placed as an arrowhead would be.
pub fn head_at(chars: Page, spot: Spot) -> Direction? {
  claim never panics

  // The only letter that's ever an arrowhead is a v that stands apart from text, under something.
  claim if result is some(heading) {
    char = chars.at(spot)
    is_lone_v = char is 'v' | 'V'
      and heading == :down
      and stands_apart(chars, spot.row, spot.column)
      and chars.at(spot.step(:up)) != ' '
    pointing(char) == heading and (is_lone_v or not is_alphanumeric(char))
  }

  direction = try pointing(chars.at(spot))
  behind = direction.opposite()
  has_shaft = has_stroke(chars, spot, behind)
  if direction.axis == :horizontal {
    return if has_shaft { direction } else { none }
  }

  // One that's drawn already can't be a letter or a sign.
  follows_joint = is_joint(chars, spot.step(behind))
  if not is_typed(chars.at(spot)) {
    return if has_shaft or follows_joint { direction } else { none }
  }

  // Between two joints it's a label, like the "| V |" of a packet's header.
  ahead = chars.at(spot.step(direction))
  leaves_joint = follows_joint and ahead != '+' and arms_of(ahead).is_empty()
  if (has_shaft or leaves_joint) and stands_alone(chars, spot) { direction } else { none }
}

// Rules out "very", "x^2", "-v" and "let v = 1", but not the v in a border such as "+--v--+".
fn stands_alone(chars: Page, spot: Spot) -> Bool {
  if is_in_border(chars, spot) { return true }
  sideways.all(side => chars.at(spot.step(side)) is ' ' | '|' | '│')
    and not is_amid_text(chars, spot)
}
