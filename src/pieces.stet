// The pieces that a diagram could be made of.

import ./changes { char_at, could_be_line, is_ascii, is_inside_word, stands_apart }
import ./glyphs { Arms, arms_of, pointing }
import ./plane { Axis, Direction, Page, Plane, Spot, has_same_shape }

// A hyphen, a bar or an equals sign that has just become ═. One that's certain is drawn even if it
// connects to nothing.
pub data Stroke { axis: Axis, is_certain: Bool }

// `text` is a blank, or part of a label. So are `name`, which follows a branch, and `parent`, which
// a tree's first branch reaches up to. A `tree_joint` can have no arms but the given ones.
pub type Piece =
  | text
  | name
  | parent
  | stroke(Stroke)
  | joint
  | tree_joint(Arms)
  | head(Direction)
  | drawn(Arms)

pub fn Piece.is_label(self) -> Bool { self is :text | :name | :parent }

// Whether a line could leave the piece on that side.
pub fn Piece.reaches(self, direction: Direction) -> Bool {
  match self {
    :text | :name | :parent => false
    :stroke(stroke) => stroke.axis == direction.axis
    :joint => true
    :head(heading) => heading.axis == direction.axis
    :tree_joint(arms) | :drawn(arms) => arms.has(direction)
  }
}

// Whether the character at the spot could be that piece.
pub spec fn fits(chars: Page, spot: Spot, piece: Piece) -> Bool {
  char = char_at(chars, spot.row, spot.column)
  is_in_word = char is '-' | '+' and is_inside_word(chars, spot.row, spot.column)
  match piece {
    :text | :name | :parent => true
    :stroke(stroke) => if stroke.axis == :vertical {
      char == '|'
    } else {
      char is '-' | '═' and not is_in_word
    }
    :joint | :tree_joint(_) =>
      could_be_line(char) and (is_ascii(char) or char == '─') and not is_in_word
    :head(heading) => pointing(char) == heading
      and (char is not 'v' | 'V' or stands_apart(chars, spot.row, spot.column))
    :drawn(arms) => arms == arms_of(char) and not arms.is_empty()
  }
}

pub spec fn all_fit(chars: Page, pieces: Plane<Piece>) -> Bool {
  has_same_shape(chars, pieces)
    and pieces.margin == :text
    and every spot: Spot { fits(chars, spot, pieces.at(spot)) }
}
