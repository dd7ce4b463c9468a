// Tells the bars in a box's labels from its walls, even where they line up.

import ./boxes { floors_ahead }
import ./corners { could_be_corner }
import ./draft { Draft }
import ./glyphs { arms_of, is_typed }
import ./marks { has_stroke }
import ./pieces { Piece }
import ./plane { Direction, Plane, Spot, filled_like, sideways }

// A column of bars in a box is text if each is written as in "R|W" or "a || b".
pub fn place_bars_in_labels(edit draft: Draft) {
  claim never panics

  columns = doubtful_columns(draft)
  if columns.is_empty() { return }

  // They don't make a box for each other, or a table with no sides would lose its middle walls.
  var others = copy draft
  for column in columns { place_text(edit others, column) }
  is_in_box = find_insides(others)
  for column in columns {
    if column.any(bar => is_in_box.at(bar)) { place_text(edit draft, column) }
  }
}

fn place_text(edit draft: Draft, bars: [Spot]) {
  claim never panics

  for bar in bars {
    if draft.pieces.at(bar) is :stroke(_) { draft.place(bar, :text) }
  }
}

// Returns those that could be drawn, although they look like labels and no corner is near.
fn doubtful_columns(draft: Draft) -> List<List<Spot>> {
  claim never panics

  chars = draft.chars
  var columns = List<List<Spot>>()
  chars.each((top, char) => {
    if char != '|' or chars.at(top.step(:up)) == '|' { return }
    length = chars.count_while(top, :down, below => below == '|')
    for distance in 0..length {
      if not looks_like_label(draft, top.step(:down, distance)) { return }
    }

    bottom = top.step(:down, length - 1)
    if (could_be_drawn(draft.pieces, top, :up) or could_be_drawn(draft.pieces, bottom, :down))
        and not has_corner(draft, top, :up)
        and not has_corner(draft, bottom, :down) {
      columns.push(List.filled_by(length, distance => top.step(:down, distance)))
    }
  })

  columns
}

// Most bars in labels stay typed anyway, and aren't worth a search for their box.
fn could_be_drawn(pieces: Plane<Piece>, end: Spot, outward: Direction) -> Bool {
  (pieces.at(end) is :stroke(stroke) and stroke.is_certain)
    or pieces.at(end.step(outward)) is :head(_)
}

// What touches a bar from one side.
type Neighbor = blank | text | bar | line

fn looks_like_label(draft: Draft, bar: Spot) -> Bool {
  match (neighbor(draft, bar, :left), neighbor(draft, bar, :right)) {
    (:line, _) | (_, :line) => false
    (:text, :text) | (:bar, _) | (_, :bar) => true
    else => false
  }
}

fn neighbor(draft: Draft, bar: Spot, side: Direction) -> Neighbor {
  next = bar.step(side)
  if draft.chars.at(next) == ' ' { return :blank }

  // An earlier pass may have drawn the other half of a "||".
  if draft.chars.at(next) is '|' | '│' { return :bar }
  match draft.pieces.at(next) {
    :text | :name | :parent => :text
    :stroke(stroke) => if stroke.is_certain { :line } else { :text }
    :head(heading) => if heading.axis == :horizontal { :line } else { :text }
    :joint | :tree_joint(_) | :drawn(_) => :line
  }
}

// Whether the column's end leads to a corner or a drawn line, or misses a corner by one column.
fn has_corner(draft: Draft, end: Spot, outward: Direction) -> Bool {
  chars = draft.chars
  (beyond, back) = (end.step(outward), outward.opposite())
  if draft.pieces.at(beyond) is not :head(_) and draft.pieces.at(beyond).reaches(back) {
    return true
  }

  // A drawn junction with no arm this way may be where an earlier pass joined a line from outside.
  sideways.any(side => {
    corner = beyond.step(side)
    could_be_corner(chars, corner)
      and not has_stroke(chars, corner, back)
      and (is_typed(chars.at(corner)) or arms_of(chars.at(corner)).has(back))
  })
}

// Marks the spots that are between two walls, each of which leads to a floor above and one below.
fn find_insides(draft: Draft) -> Plane<Bool> {
  claim never panics

  tops = floors_ahead(draft.chars, draft.pieces, :up)
  bottoms = floors_ahead(draft.chars, draft.pieces, :down)
  var is_inside = filled_like(draft.chars, false)
  for row, line in draft.chars.rows {
    var depth = 0, last_wall = 0
    for column in 0..line.size {
      spot = Spot { row, column }
      if draft.pieces.at(spot).is_label() { continue }
      (top, bottom) = (tops.at(spot), bottoms.at(spot))
      if top.left and bottom.left and depth > 0 {
        is_inside.rows[row][last_wall..column].fill(true)
        (depth, last_wall) = (depth - 1, column)
      }

      if top.right and bottom.right {
        if depth == 0 { last_wall = column }
        depth += 1
      }
    }
  }

  is_inside
}
