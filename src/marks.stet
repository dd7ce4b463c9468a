// Simple questions about a character and the ones around it.

import unicode
import ./glyphs { arms_of }
import ./plane { Direction, Plane, Spot }

pub fn is_word(char: Char) -> Bool {
  char == '_' or unicode.is_letter(char) or unicode.is_digit(char)
}

// True of anything visible that lines aren't made of.
pub fn is_text(char: Char) -> Bool {
  char is not ' ' | '-' | '|' | '+' and arms_of(char).is_empty()
}

// Whether the next character that way is a hyphen, a bar or a drawn line that comes toward the
// spot.
pub fn has_stroke(chars: Plane<Char>, spot: Spot, direction: Direction) -> Bool {
  next = chars.at(spot.step(direction))
  match next {
    '-' => direction.axis == :horizontal and not is_minus_sign(chars, spot.step(direction))
    '|' => direction.axis == :vertical
    else => arms_of(next).has(direction.opposite())
  }
}

// Whether the hyphen at the spot is a single one that comes before a number.
pub fn is_minus_sign(chars: Plane<Char>, spot: Spot) -> Bool {
  chars.at(spot.step(:right)).is_digit() and chars.at(spot.step(:left)) != '-'
}

pub fn has_stroke_or_plus(chars: Plane<Char>, spot: Spot, direction: Direction) -> Bool {
  has_stroke(chars, spot, direction) or chars.at(spot.step(direction)) == '+'
}

// Whether there's text on that side with at most one space before it, as there is within a label.
pub fn has_text_near(chars: Plane<Char>, spot: Spot, side: Direction) -> Bool {
  next = chars.at(spot.step(side))
  is_text(if next == ' ' { chars.at(spot.step(side, 2)) } else { next })
}
