// Sorts a page's characters into the pieces that a diagram could be made of.

import ./glyphs { Arms, arms_of }
import ./heads { head_at }
import ./joints { is_joint }
import ./markup { find_markup }
import ./plane { Axis, Direction, Page, Plane, Spot, filled_like }
import ./runs { Run, Verdict, judge_bars, judge_hyphens }
import ./trees { place_trees }

// A hyphen or a bar. One that's certain is drawn even if it connects to nothing.
pub data Stroke { axis: Axis, is_certain: Bool }

// `text` is a blank, or part of a label. So are `name`, which follows a branch, and `parent`, which
// a tree's first branch reaches up to. A `tree_joint` can have no arms but the given ones.
pub type Piece =
  | text
  | name
  | parent
  | stroke(Stroke)
  | joint
  | tree_joint(Arms)
  | head(Direction)
  | drawn(Arms)

pub fn Piece.is_label(self) -> Bool { self is :text | :name | :parent }

// Whether a line could leave the piece on that side.
pub fn Piece.reaches(self, direction: Direction) -> Bool {
  match self {
    :text | :name | :parent => false
    :stroke(stroke) => stroke.axis == direction.axis
    :joint => true
    :head(heading) => heading.axis == direction.axis
    :tree_joint(arms) | :drawn(arms) => arms.has(direction)
  }
}

pub fn find_pieces(chars: Page) -> Plane<Piece> {
  var pieces = filled_like(chars, Piece.text)
  chars.each((spot, char) => {
    if char == '-' and Run.starting_at(chars, spot, :right) is some(run) {
      place_run(edit pieces, run, judge_hyphens(chars, run))
    } else if char == '|' and Run.starting_at(chars, spot, :down) is some(run) {
      place_run(edit pieces, run, judge_bars(chars, run))
    } else if is_joint(chars, spot) {
      pieces.set(spot, :joint)
    } else if head_at(chars, spot) is some(direction) {
      pieces.set(spot, :head(direction))
    } else if not arms_of(char).is_empty() {
      pieces.set(spot, :drawn(arms_of(char)))
    }
  })

  place_trees(chars, edit pieces)
  for spot in find_markup(chars) {
    if pieces.at(spot) is not :parent { pieces.set(spot, :text) }
  }

  // The line behind an arrowhead may have turned out to be part of a name or of a table.
  chars.each((spot, _) => {
    if pieces.at(spot) is :head(heading) and pieces.at(spot.step(heading.opposite())).is_label() {
      pieces.set(spot, :text)
    }
  })

  pieces
}

fn place_run(edit pieces: Plane<Piece>, run: Run, verdict: Verdict) {
  if verdict == :punctuation { return }
  stroke = Stroke { axis: run.heading.axis, is_certain: verdict == :certain }
  for distance in 0..run.length {
    pieces.set(run.first.step(run.heading, distance), :stroke(stroke))
  }
}
