// Turns drawing characters back into ones on the keyboard.

import ./changes { is_ascii, may_type }
import ./glyphs { arms_of, is_typed, pointing, typed_head }
import ./heads { head_at }
import ./marks { is_text }
import ./plane { Page, Spot }

// Returns none if the character stays as it is.
pub fn typed_char(chars: Page, spot: Spot) -> Char? {
  claim never panics

  // No line is left drawn, and whatever could be typed already stays as it is.
  spec now = result else chars.at(spot)
  claim arms_of(now).is_empty() and may_type(chars.at(spot), now)
  claim if is_ascii(chars.at(spot)) { now == chars.at(spot) }

  char = chars.at(spot)
  if is_typed(char) { return none }

  if pointing(char) is some(direction) {
    // With no line behind it, it belongs to a label, as in "▲ 5%".
    behind = chars.at(spot.step(direction.opposite()))
    return if arms_of(behind).has(direction) { typed_head(direction) } else { none }
  }

  // A plus sign would lose the arm by which a tree hangs from its parent's name.
  above = chars.at(spot.step(:up))
  if char is '├' | '└' and is_text(above) and head_at(chars, spot.step(:up)) is none {
    return if char == '├' { '|' } else { '`' }
  }

  if char == '═' { return '=' }
  arms = arms_of(char)
  if arms.is_empty() { return none }
  if arms.turns() { return '+' }
  if arms.left and arms.right { '-' } else if arms.up and arms.down { '|' } else { '+' }
}
