// Finds the trunks of trees, and settles the marks that are doubtful on their own.

import ../boxes { is_box_corner }
import ../draft { Draft }
import ../glyphs { Arms, arms_of }
import ../joints { opens_quotation }
import ../marks { has_arrow_tip, has_stroke, is_flat, is_floor, is_past_floor, is_text, is_word }
import ../pieces { Piece, Stroke }
import ../plane { Direction, Page, Plane, Spot, sideways }
import ./branches { Branch, is_after_margin, is_elbow_mark, is_fork }
import ./children { end_children }

// A vertical line, and the branches on it from the top down.
pub data Trunk { top: Spot, bottom: Spot, branches: List<Branch>, could_be_wall: Bool = true }

pub spec fn Trunk.is_on(self, chars: Page) -> Bool {
  is_upright = @top.column == @bottom.column and @top.row <= @bottom.row
  is_upright
    and chars.contains(@top)
    and chars.contains(@bottom)
    and every branch in @branches { branch.is_on(chars) }
}

pub fn place_trees(edit draft: Draft) {
  claim never panics

  // In reading order, a parent is settled before its children.
  overhangs = find_overhangs(draft)
  for mark in reverse draft.branches.keys() {
    var trunk = Trunk.starting_at(draft, mark) else continue
    if end_children(edit draft, trunk) { trunk.could_be_wall = false }
    is_overhanging = draft.chars.at(trunk.top) is '|' | '+' and overhangs.has(trunk.bottom)
    if trunk.ends_in_branch(draft) or is_overhanging {
      place_trunk(edit draft, trunk)
    } else if trunk.starts_with_bar(draft) {
      _ = join_name(edit draft, trunk)
    }
  }
}

// Returns the bars at which a trunk stops beside a deeper branch, like the first in "|   `-- name".
// People who type every branch alike often run the trunk on beside the last one's children.
fn find_overhangs(draft: Draft) -> Set<Spot> {
  chars = draft.chars
  var bars = Set<Spot>()
  for mark, _ in draft.branches {
    for distance in 1..=chars.count_while(mark.step(:left), :left, char => char is ' ' | '|') {
      spot = mark.step(:left, distance)
      if chars.at(spot) == '|' and chars.at(spot.step(:down)) != '|' { bars.add(spot) }
    }
  }

  bars
}

// Returns the trunk whose first branch is at the mark, or none if that has an earlier one.
fn Trunk.starting_at(draft: Draft, mark: Spot) -> Trunk? {
  proved require draft.branches.has(mark)
  claim never panics
  claim if result is some(found) { found.is_on(draft.chars) }

  chars = draft.chars
  if draft.pieces.at(mark) is :name | :parent { return none }
  var top = mark, bottom = mark
  while goes_down(draft, top.step(:up)) {
    decreases top.room(:up)
    invariant chars.contains(top) and top.column == mark.column and top.row <= mark.row

    top = top.step(:up)
    if draft.branches.has(top) { return none }
  }

  while goes_down(draft, bottom) {
    decreases bottom.room(:down)
    invariant chars.contains(bottom) and bottom.column == mark.column and bottom.row >= mark.row
    invariant every row in mark.row..=bottom.row {
      chars.contains(Spot { row, column: mark.column })
    }

    bottom = bottom.step(:down)
  }

  // "|-v" is an option, unless its trunk ends in a backtick branch.
  ends_in_backtick =
    chars.at(bottom) == '`' and draft.branches.has(bottom) and not opens_quotation(chars, bottom)
  var trunk = Trunk { top, bottom, branches: [] }
  for row in mark.row..=bottom.row {
    invariant trunk.is_on(chars)

    branch = draft.branches.get(Spot { row, column: mark.column }) else continue
    if ends_in_backtick or not branch.looks_like_option(chars) {
      trunk.branches.push(branch)
      continue
    }

    // An option isn't made a branch, so no line is drawn through the text at it or below it.
    if row > mark.row and draft.pieces.at(branch.mark) is :text {
      return Trunk { ..trunk, bottom: branch.mark.step(:up) }
    }

    if is_elbow_mark(chars.at(branch.mark)) and draft.pieces.at(branch.mark.step(:down)) is :text {
      return Trunk { ..trunk, bottom: branch.mark }
    }
  }

  trunk
}

// Whether a trunk passes from the spot to the one below it. An arrowhead ends it.
pub fn goes_down(draft: Draft, spot: Spot) -> Bool {
  chars = draft.chars
  if draft.pieces.at(spot) is :head(_) { return false }

  below = spot.step(:down)
  if is_elbow_mark(chars.at(spot)) and is_flat(chars.at(spot.step(:right))) {
    is_sibling =
      draft.branches.has(spot) and draft.branches.has(below) and not is_fork(chars, below)
    if not is_sibling and chars.at(below) is not '|' | '│' { return false }
  }

  could_reach(draft, spot, :down) and could_reach(draft, below, :up)
}

// Unlike `Piece.reaches`, this counts the mark of a branch that was taken for text.
fn could_reach(draft: Draft, spot: Spot, direction: Direction) -> Bool {
  piece = draft.pieces.at(spot)
  piece.reaches(direction)
    or (piece is :text and is_doubtful(draft.chars.at(spot)) and draft.branches.has(spot))
}

// These marks are taken for text unless something shows that they're in a diagram.
fn is_doubtful(char: Char) -> Bool { char == '+' or is_elbow_mark(char) }

fn Trunk.ends_in_branch(self, draft: Draft) -> Bool {
  last = @branches.last() else return false
  if last.mark != @bottom { return false }

  // Bars also frame text, as in "|- item |", so their hyphens have to be a line on their own.
  if draft.chars.at(@bottom) is '|' | '│' { return has_certain_line(draft.pieces, @bottom) }

  @top != @bottom or can_stand_alone(draft.chars, last)
}

fn Trunk.starts_with_bar(self, draft: Draft) -> Bool {
  proved require @is_on(draft.chars)
  claim never panics

  // A backtick or a backslash that starts no branch is drawn on down, where a line may enter it.
  below = @bottom.step(:down)
  carries_on = draft.pieces.at(@bottom) is :joint and draft.pieces.at(below).reaches(:up)
  draft.chars.at(@top) == '|'
    and has_certain_line(draft.pieces, @top)
    and not (carries_on and is_entered(draft.chars, below))
}

fn has_certain_line(pieces: Plane<Piece>, mark: Spot) -> Bool {
  pieces.at(mark.step(:right)) is :stroke(stroke) and stroke.is_certain
}

fn Trunk.starts_with_branch(self) -> Bool { @branches.first()?.mark == @top }

fn Trunk.could_hang(self, chars: Page) -> Bool {
  proved require @is_on(chars)
  claim never panics

  // If a line comes into the trunk from the left, that's where its parent is.
  for distance in 0..=@bottom.row - @top.row {
    if is_entered(chars, @top.step(:down, distance)) { return false }
  }

  // A box's top has the shape of a branch if a line carries on from it.
  not (@could_be_wall and is_box_corner(chars, @top, :down, :right))
}

pub fn is_entered(chars: Page, spot: Spot) -> Bool {
  has_stroke(chars, spot, :left)
    or arms_of(chars.at(spot)).left
    or (chars.at(spot) is not '|' | '│' and has_arrow_tip(chars, spot, :left))
}

// With no trunk to vouch for it, a branch mustn't be a sum, a quotation or part of a picture.
fn can_stand_alone(chars: Page, branch: Branch) -> Bool {
  if not is_doubtful(chars.at(branch.mark)) { return true }
  if not is_after_margin(chars, branch.mark) { return false }
  if branch.is_tight() {
    return not opens_quotation(chars, branch.mark)
      and has_in_word(chars, branch.name, char => char != '_' and (is_word(char) or char > '~'))
  }

  // One hyphen could also be a tolerance such as "+- 5", or an entry in a table of escapes.
  if branch.length > 1 { return true }
  is_tolerance = chars.at(branch.mark) == '+'
    and chars.at(branch.name).is_digit()
    and not has_in_word(chars, branch.name, char => is_word(char) and not char.is_digit())
  not is_tolerance and chars.at(branch.name.step(:left, 2)) != ' '
}

fn has_in_word(chars: Page, start: Spot, matches: fn(Char) -> Bool) -> Bool {
  skipped = chars.count_while(start, :right, char => char != ' ' and not matches(char))
  matches(chars.at(start.step(:right, skipped)))
}

fn place_trunk(edit draft: Draft, trunk: Trunk) {
  proved require trunk.is_on(draft.chars)
  claim never panics

  chars = draft.chars
  has_parent = join_parent(edit draft, trunk)
  is_plainly_tree = match chars.at(trunk.bottom) {
    // Bars also frame text, so their hyphens are judged one by one, unless a plus sign's trunk
    // overhangs.
    '|' => has_parent and chars.at(trunk.top) == '+' and not draft.branches.has(trunk.bottom)
    '`' => has_parent or trunk.top != trunk.bottom
    else => has_parent
  }

  if not is_plainly_tree { return }
  for branch in trunk.branches {
    place_hyphens(edit draft, branch)
    if is_doubtful(chars.at(branch.mark)) and draft.pieces.at(branch.mark) is not :tree_joint(_) {
      draft.place(branch.mark, :joint)
    }
  }

  // What's below the last branch belongs to the next one up the tree.
  if is_elbow_mark(chars.at(trunk.bottom)) {
    draft.place(trunk.bottom, :tree_joint(Arms { up: true, right: true }))
  }
}

fn place_hyphens(edit draft: Draft, branch: Branch) {
  proved require branch.is_on(draft.chars)

  for distance in 1..=branch.length {
    spot = branch.mark.step(:right, distance)
    if draft.chars.at(spot) == '-' {
      draft.place(spot, :stroke(Stroke { axis: :horizontal, is_certain: true }))
    }
  }
}

// Hangs the trunk from the name above its first branch. Returns false if there's none.
fn join_name(edit draft: Draft, trunk: Trunk) -> Bool {
  proved require trunk.is_on(draft.chars)
  claim never panics

  above = trunk.top.step(:up)
  if not trunk.starts_with_branch() or not is_name(draft, above) { return false }
  if not trunk.could_hang(draft.chars) { return false }
  draft.place(above, :parent)
  true
}

// Hangs the trunk from the name or the last hyphen above it. Returns false if there's neither.
fn join_parent(edit draft: Draft, trunk: Trunk) -> Bool {
  proved require trunk.is_on(draft.chars)
  claim never panics

  chars = draft.chars
  (top, above) = (chars.at(trunk.top), trunk.top.step(:up))
  is_typed = top == '|' or is_doubtful(top)
  if not is_typed and not arms_of(top).up { return false }
  if join_name(edit draft, trunk) { return true }

  if not trunk.starts_with_branch() and top is not '|' | '│' { return false }
  parent = branch_ending_at(draft, above) else return false
  can_change = chars.at(above) == '-' or (chars.at(above) == '─' and is_typed)
  if not can_change or draft.pieces.at(parent.mark) is :text | :name { return false }
  if not trunk.could_hang(chars) { return false }
  place_hyphens(edit draft, parent)
  draft.place(above, :tree_joint(Arms { left: true, right: true, down: true }))
  true
}

// Returns the branch of two or more hyphens whose last one is at the spot.
fn branch_ending_at(draft: Draft, spot: Spot) -> Branch? {
  if is_flat(draft.chars.at(spot.step(:right))) { return none }
  length = draft.chars.count_while(spot, :left, is_flat)
  if length < 2 { none } else { draft.branches.get(spot.step(:left, length)) }
}

pub fn is_name(draft: Draft, spot: Spot) -> Bool {
  proved require spot.is_within(1 << 49)
  claim never panics

  chars = draft.chars
  match draft.pieces.at(spot) {
    :name => chars.at(spot) != ' '
    // With an arm below them, these two would turn into a joint and an arrowhead.
    :text => match chars.at(spot) {
      '+' => not has_stroke(chars, spot, :up) and not is_past_floor(chars, spot)
      '^' => sideways.any(side => is_text(chars.at(spot.step(side))))
      else => chars.at(spot) != ' '
    }
    :stroke(stroke) => chars.at(spot) == '-' and not stroke.is_certain and is_in_word(draft, spot)
    else => false
  }
}

// True of the hyphens in "my--app" and "--flag".
fn is_in_word(draft: Draft, hyphen: Spot) -> Bool {
  chars = draft.chars
  if is_floor(chars, hyphen) { return false }
  ends =
    sideways.map(side => hyphen.step(side, chars.count_while(hyphen, side, char => char == '-')))
  ends.any(end => is_text(chars.at(end))) and ends.all(end => draft.pieces.at(end).is_label())
}
