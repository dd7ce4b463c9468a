// Follows the vertical lines that branches are on, and says how each starts and ends.

import ../draft { Draft }
import ../glyphs { arms_of, is_typed }
import ../joints { opens_quotation }
import ../marks { has_arrow_tip, has_stroke, is_horizontal, is_word }
import ../pieces { Piece }
import ../plane { Direction, Page, Plane, Spot }
import ./branches { Branch, is_after_margin, is_elbow_mark, is_fork }

// A vertical line, and the branches on it from the top down.
pub data Trunk { top: Spot, bottom: Spot, branches: List<Branch> }

pub spec fn Trunk.is_on(self, chars: Page) -> Bool {
  is_upright = @top.column == @bottom.column and @top.row <= @bottom.row
  is_upright
    and chars.contains(@top)
    and chars.contains(@bottom)
    and every branch in @branches { branch.is_on(chars) }
}

// Returns the trunk whose first branch is at the mark, or none if that has an earlier one.
pub fn Trunk.starting_at(draft: Draft, mark: Spot) -> Trunk? {
  proved require draft.branches.has(mark)
  claim never panics
  claim if result is some(found) { found.is_on(draft.chars) }

  chars = draft.chars
  if draft.pieces.at(mark) is :name | :parent { return none }
  var top = mark, bottom = mark
  while goes_down(draft, top.step(:up)) {
    decreases top.room(:up)
    invariant chars.contains(top) and top.column == mark.column and top.row <= mark.row

    top = top.step(:up)
    if draft.branches.has(top) { return none }
  }

  while goes_down(draft, bottom) {
    decreases bottom.room(:down)
    invariant chars.contains(bottom) and bottom.column == mark.column and bottom.row >= mark.row
    invariant every row in mark.row..=bottom.row {
      chars.contains(Spot { row, column: mark.column })
    }

    bottom = bottom.step(:down)
  }

  // "|-v" is an option, unless its trunk ends in a backtick branch.
  ends_in_backtick =
    chars.at(bottom) == '`' and draft.branches.has(bottom) and not opens_quotation(chars, bottom)
  var trunk = Trunk { top, bottom, branches: [] }
  for row in mark.row..=bottom.row {
    invariant trunk.is_on(chars)

    branch = draft.branches.get(Spot { row, column: mark.column }) else continue
    if ends_in_backtick or not branch.looks_like_option(chars) {
      trunk.branches.push(branch)
      continue
    }

    // An option isn't made a branch, so no line is drawn through the text at it or below it.
    if row > mark.row and draft.pieces.at(branch.mark) is :text {
      return Trunk { ..trunk, bottom: branch.mark.step(:up) }
    }

    if is_elbow_mark(chars.at(branch.mark)) and draft.pieces.at(branch.mark.step(:down)) is :text {
      return Trunk { ..trunk, bottom: branch.mark }
    }
  }

  trunk
}

// Whether a trunk passes from the spot to the one below it. An arrowhead ends it.
pub fn goes_down(draft: Draft, spot: Spot) -> Bool {
  chars = draft.chars
  if draft.pieces.at(spot) is :head(_) { return false }

  below = spot.step(:down)
  if is_elbow_mark(chars.at(spot)) and is_horizontal(chars.at(spot.step(:right))) {
    is_sibling =
      draft.branches.has(spot) and draft.branches.has(below) and not is_fork(chars, below)
    if not is_sibling and chars.at(below) is not '|' | '│' { return false }
  }

  could_reach(draft, spot, :down) and could_reach(draft, below, :up)
}

// Unlike `Piece.reaches`, this counts the mark of a branch that was taken for text.
fn could_reach(draft: Draft, spot: Spot, direction: Direction) -> Bool {
  piece = draft.pieces.at(spot)
  piece.reaches(direction)
    or (piece is :text and is_doubtful(draft.chars.at(spot)) and draft.branches.has(spot))
}

// These marks are taken for text unless something shows that they're in a diagram.
pub fn is_doubtful(char: Char) -> Bool { char == '+' or is_elbow_mark(char) }

// Whether a line comes into the trunk from the left, on that row or below it.
pub fn Trunk.is_entered_from(self, chars: Page, first_row: Int) -> Bool {
  proved require @is_on(chars) and first_row >= @top.row
  claim never panics

  for row in first_row..=@bottom.row {
    if is_entered(chars, Spot { row, column: @top.column }) { return true }
  }

  false
}

pub fn is_entered(chars: Page, spot: Spot) -> Bool {
  has_stroke(chars, spot, :left)
    or arms_of(chars.at(spot)).left
    or (chars.at(spot) is not '|' | '│' and has_arrow_tip(chars, spot, :left))
}

pub fn Trunk.starts_with_branch(self) -> Bool { @branches.first()?.mark == @top }

pub fn Trunk.starts_with_bar(self, draft: Draft) -> Bool {
  proved require @is_on(draft.chars)
  claim never panics

  // A backtick or a backslash that starts no branch is drawn on down, where a line may enter it.
  below = @bottom.step(:down)
  carries_on = draft.pieces.at(@bottom) is :joint and draft.pieces.at(below).reaches(:up)
  draft.chars.at(@top) == '|'
    and has_certain_line(draft.pieces, @top)
    and not (carries_on and is_entered(draft.chars, below))
}

pub fn Trunk.ends_in_branch(self, draft: Draft) -> Bool {
  last = @branches.last() else return false
  if last.mark != @bottom { return false }

  // Bars also frame text, as in "|- item |", so their hyphens have to be a line on their own.
  if draft.chars.at(@bottom) is '|' | '│' { return has_certain_line(draft.pieces, @bottom) }

  @top != @bottom or can_stand_alone(draft.chars, last)
}

fn has_certain_line(pieces: Plane<Piece>, mark: Spot) -> Bool {
  pieces.at(mark.step(:right)) is :stroke(stroke) and stroke.is_certain
}

// With no trunk to vouch for it, a branch mustn't be a sum, a quotation or part of a picture.
fn can_stand_alone(chars: Page, branch: Branch) -> Bool {
  if not is_doubtful(chars.at(branch.mark)) { return true }
  if not is_after_margin(chars, branch.mark) { return false }
  if branch.is_tight() {
    return not opens_quotation(chars, branch.mark)
      and has_in_word(
        chars,
        branch.name,
        char => char != '_' and (is_word(char) or not is_typed(char)),
      )
  }

  // One hyphen could also be a tolerance such as "+- 5", or an entry in a table of escapes.
  if branch.length > 1 { return true }
  is_tolerance = chars.at(branch.mark) == '+'
    and chars.at(branch.name).is_digit()
    and not has_in_word(chars, branch.name, char => is_word(char) and not char.is_digit())
  not is_tolerance and chars.at(branch.name.step(:left, 2)) != ' '
}

fn has_in_word(chars: Page, start: Spot, matches: fn(Char) -> Bool) -> Bool {
  skipped = chars.count_while(start, :right, char => char != ' ' and not matches(char))
  matches(chars.at(start.step(:right, skipped)))
}

// Returns the bars at which a trunk stops beside a deeper branch, like the first in "|   `-- name".
// People who type every branch alike often run the trunk on beside the last one's children.
pub fn find_overhangs(draft: Draft) -> Set<Spot> {
  chars = draft.chars
  var bars = Set<Spot>()
  for mark, _ in draft.branches {
    for distance in 1..=chars.count_while(mark.step(:left), :left, char => char is ' ' | '|') {
      spot = mark.step(:left, distance)
      if chars.at(spot) == '|' and chars.at(spot.step(:down)) != '|' { bars.add(spot) }
    }
  }

  bars
}
