// Sorts a page's characters into the pieces that a diagram could be made of.

import ./bars_in_labels { place_bars_in_labels }
import ./changes { char_at, could_be_line, is_inside_word, stands_apart }
import ./glyphs { Arms, arms_of, pointing }
import ./heads { head_at }
import ./joints { is_joint }
import ./markup { find_markup }
import ./plane { Axis, Direction, Page, Plane, Spot, filled_like, has_same_shape }
import ./runs { Run, Verdict, judge_bars, judge_hyphens }
import ./trees/trees { place_trees }

// A hyphen, a bar or an equals sign that has just become ═. One that's certain is drawn even if it
// connects to nothing.
pub data Stroke { axis: Axis, is_certain: Bool }

// `text` is a blank, or part of a label. So are `name`, which follows a branch, and `parent`, which
// a tree's first branch reaches up to. A `tree_joint` can have no arms but the given ones.
pub type Piece =
  | text
  | name
  | parent
  | stroke(Stroke)
  | joint
  | tree_joint(Arms)
  | head(Direction)
  | drawn(Arms)

pub fn Piece.is_label(self) -> Bool { self is :text | :name | :parent }

// Whether a line could leave the piece on that side.
pub fn Piece.reaches(self, direction: Direction) -> Bool {
  match self {
    :text | :name | :parent => false
    :stroke(stroke) => stroke.axis == direction.axis
    :joint => true
    :head(heading) => heading.axis == direction.axis
    :tree_joint(arms) | :drawn(arms) => arms.has(direction)
  }
}

// Whether the character at the spot could be that piece.
pub spec fn fits(chars: Page, spot: Spot, piece: Piece) -> Bool {
  char = char_at(chars, spot.row, spot.column)
  is_in_word = char is '-' | '+' and is_inside_word(chars, spot.row, spot.column)
  match piece {
    :text | :name | :parent => true
    :stroke(stroke) => if stroke.axis == :vertical {
      char == '|'
    } else {
      char is '-' | '═' and not is_in_word
    }
    :joint | :tree_joint(_) =>
      could_be_line(char) and (char <= '~' or char == '─') and not is_in_word
    :head(heading) => pointing(char) == heading
      and (char is not 'v' | 'V' or stands_apart(chars, spot.row, spot.column))
    :drawn(arms) => arms == arms_of(char) and not arms.is_empty()
  }
}

pub spec fn all_fit(chars: Page, pieces: Plane<Piece>) -> Bool {
  has_same_shape(chars, pieces)
    and pieces.margin == :text
    and every spot: Spot { fits(chars, spot, pieces.at(spot)) }
}

// `chars` is `typed` with its rules of equals signs drawn.
pub fn find_pieces(chars: Page, typed: Page) -> Plane<Piece> {
  claim never panics
  claim all_fit(chars, result)

  var pieces = filled_like(chars, Piece.text)
  chars.each((spot, char) => {
    invariant all_fit(chars, pieces)

    prove pieces.contains(spot)
    if char == '-' and Run.starting_at(chars, spot, :right) is some(run) {
      place_run(edit pieces, run, judge_hyphens(chars, run))
    } else if char == '|' and Run.starting_at(chars, spot, :down) is some(run) {
      place_run(edit pieces, run, judge_bars(chars, run))
    } else if char == '═' and typed.at(spot) == '=' {
      pieces.set(spot, :stroke(Stroke { axis: :horizontal, is_certain: true }))
    } else if is_joint(chars, spot) {
      pieces.set(spot, :joint)
    } else if head_at(chars, spot) is some(direction) {
      pieces.set(spot, :head(direction))
    } else if not arms_of(char).is_empty() {
      pieces.set(spot, :drawn(arms_of(char)))
    }
  })

  place_trees(chars, edit pieces)
  for spot in find_markup(chars) {
    if pieces.at(spot) is not :parent { pieces.set(spot, :text) }
  }

  place_bars_in_labels(chars, edit pieces)

  // The line behind an arrowhead may have turned out to be in a label or a table, or to turn away.
  chars.each((spot, _) => {
    invariant all_fit(chars, pieces)

    if pieces.at(spot) is :head(heading)
        and not pieces.at(spot.step(heading.opposite())).reaches(heading) {
      pieces.set(spot, :text)
    }
  })

  pieces
}

fn place_run(edit pieces: Plane<Piece>, run: Run, verdict: Verdict) {
  proved require run.heading is :right | :down and pieces.contains(run.first)
  proved require every spot: Spot {
    if run.covers(spot) { pieces.contains(spot) }
  }

  spec stroke_piece =
    Piece.stroke(Stroke { axis: run.heading.axis, is_certain: verdict == :certain })
  claim never panics
  claim has_same_shape(old pieces, pieces) and pieces.margin == old pieces.margin
  claim every spot: Spot {
    pieces.at(spot) == (old pieces).at(spot)
      or (verdict != :punctuation and pieces.at(spot) == stroke_piece and run.covers(spot))
  }

  if verdict == :punctuation { return }
  stroke = Stroke { axis: run.heading.axis, is_certain: verdict == :certain }
  for distance in 0..run.length {
    pieces.set(run.first.step(run.heading, distance), :stroke(stroke))
  }
}
