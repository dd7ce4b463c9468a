// Traces which pieces connect, starting from those that can only be part of a diagram.

import ./boxes { closes_box, is_box_corner }
import ./corners { far_corner }
import ./glyphs { Arms }
import ./joints { is_bend_without_wall }
import ./marks { is_horizontal, is_in_border, is_in_long_horizontal, is_plus_or_junction, is_text }
import ./pieces { Piece, all_fit, fits }
import ./plane { Direction, Page, Plane, Spot, filled_like, has_same_shape, on_page, sideways }
import ./sorting { find_pieces }

pub type Diagram { pub readonly chars: read Page, pieces: Plane<Piece>, is_traced: Plane<Bool> }
  claim all_fit(@chars, @pieces) and has_same_shape(@chars, @is_traced)

// `chars` is `typed` with its rules of equals signs drawn.
pub fn Diagram.trace(chars: Page, typed: Page) -> Diagram {
  claim never panics
  claim result.chars == chars

  pieces = find_pieces(chars, typed)
  is_traced = filled_like(chars, false)
  var diagram = Diagram { chars, pieces, is_traced }, pending = List<Spot>()
  diagram.chars.each((spot, _) => {
    invariant every waiting in pending { chars.contains(waiting) }

    if diagram.is_certain(spot) { pending.push(spot) }
  })

  while pending.pop() is some(spot) {
    decreases (diagram.untraced_count(), pending.size)
    invariant diagram.chars == chars and every waiting in pending { chars.contains(waiting) }

    prove chars.contains(spot)
    prove diagram.is_traced.contains(spot)
    if diagram.is_traced.at(spot) { continue }
    diagram.is_traced.set(spot, true)
    for direction in Direction.all {
      invariant every waiting in pending { chars.contains(waiting) }

      // Without this, it takes a long search to see that no step from here overflows.
      prove spot.is_within(on_page)
      if diagram.connects(spot, direction) { pending.push(spot.step(direction)) }
    }
  }

  diagram
}

spec fn Diagram.untraced_count(self) -> Int {
  @is_traced.rows.sum(row => row.count(is_traced => not is_traced))
}

// A piece that the tracing never reached is text after all.
pub fn Diagram.piece(self, spot: Spot) -> Piece {
  claim fits(@chars, spot, result)

  if @is_traced.at(spot) { @pieces.at(spot) } else { :text }
}

pub fn Diagram.is_name(self, spot: Spot) -> Bool { @pieces.at(spot) is :name | :parent }

pub fn Diagram.connections(self, spot: Spot) -> Arms {
  arms = Arms.toward(direction => @connects(spot, direction))
  Arms { ..arms, up: arms.up or (arms.right and not arms.left and @hangs_from_label(spot)) }
}

// A tree's trunk starts at its parent's name. Some marks show that by their shape alone.
fn Diagram.hangs_from_label(self, spot: Spot) -> Bool {
  above = spot.step(:up)
  if @pieces.at(above) is :parent { return true }
  @chars.at(spot) is '`' | '\\' | '├' | '└'
    and is_text(@chars.at(above))
    and @pieces.at(above).is_label()
}

pub fn Diagram.connects(self, spot: Spot, direction: Direction) -> Bool {
  claim if result { @chars.contains(spot.step(direction)) }

  (here, there) = (@pieces.at(spot), @pieces.at(spot.step(direction)))

  // Joints that touch are the corners of two boxes, except along a trunk or a flat box's side.
  if here is :joint and there is :joint {
    return direction.axis == :vertical
      and not (closes_box(@chars, spot, direction.opposite())
        and closes_box(@chars, spot.step(direction), direction))
  }

  // A border carries on through an arrowhead that sits in it.
  if direction.axis == :horizontal {
    if here is :head(_) and is_in_border(@chars, spot) { return not there.is_label() }
    if there is :head(_) and is_in_border(@chars, spot.step(direction)) {
      return not here.is_label()
    }
  }

  (here.reaches(direction) and there.reaches(direction.opposite()))
    or @ends_against_line(spot, direction)
    or @ends_against_line(spot.step(direction), direction.opposite())
}

// Whether a typed line runs into the side of another line, with no plus sign to mark the place.
fn Diagram.ends_against_line(self, spot: Spot, heading: Direction) -> Bool {
  :stroke(stroke) = @pieces.at(spot) else return false
  ahead = spot.step(heading)
  if stroke.axis != heading.axis or @pieces.at(ahead) is not :stroke(_) | :drawn(_) { return false }
  match stroke.axis {
    :horizontal => stroke.is_certain or @is_traced.at(spot)
    :vertical => {
      is_line = stroke.is_certain or @pieces.at(spot.step(heading.opposite())).reaches(heading)
      is_line
        and is_in_long_horizontal(@chars, ahead)
        and not @is_beside_free_corner(ahead, heading.opposite())
    }
  }
}

// A line that lands here was probably meant for that corner, and joining it would hide the slip.
fn Diagram.is_beside_free_corner(self, floor: Spot, toward_line: Direction) -> Bool {
  proved require toward_line.axis == :vertical

  sideways.any(side => {
    (corner, away) = (floor.step(side), side.opposite())
    if is_bend_without_wall(@chars, corner, toward_line, away) { return true }
    if not is_plus_or_junction(@chars.at(corner)) or @has_line(corner, toward_line) { return false }

    // A box's corner is complete, unless the wall at the floor's other end carries on.
    length = @chars.count_while(floor, away, is_horizontal)
    not @has_line(corner, toward_line.opposite())
      or @has_line(floor.step(away, length), toward_line)
      or @lacks_wall(corner, toward_line, away)
  })
}

// Whether it's the corner of a box whose other wall is in its place, or has slipped the same way.
fn Diagram.lacks_wall(self, corner: Spot, vertical: Direction, slip: Direction) -> Bool {
  proved require vertical.axis == :vertical
  claim never panics

  sideways.any(side => {
    other = far_corner(@chars, corner, side) else return false
    (@has_line(other, vertical) or @has_line(other.step(slip), vertical))
      and is_box_corner(@chars, corner, vertical, side)
  })
}

fn Diagram.has_line(self, spot: Spot, direction: Direction) -> Bool {
  @pieces.at(spot.step(direction)).reaches(direction.opposite())
}

fn Diagram.is_certain(self, spot: Spot) -> Bool {
  match @pieces.at(spot) {
    :text | :name | :parent | :head(_) => false
    :stroke(stroke) => stroke.is_certain
    :joint | :tree_joint(_) => @connections(spot).turns()
    :drawn(_) => true
  }
}
