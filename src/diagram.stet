// Traces which pieces connect, starting from those that can only be part of a diagram.

import ./glyphs { Arms }
import ./pieces { Piece, find_pieces }
import ./plane { Direction, Plane, Spot, filled_like }

pub type Diagram { pub readonly chars: Plane<Char>, pieces: Plane<Piece>, is_traced: Plane<Bool> }

pub fn Diagram.trace(take chars: Plane<Char>) -> Diagram {
  pieces = find_pieces(chars)
  is_traced = filled_like(chars, false)
  var diagram = Diagram { chars, pieces, is_traced }, pending = List<Spot>()
  diagram.chars.each((spot, _) => if diagram.is_certain(spot) { pending.push(spot) })
  while pending.pop() is some(spot) {
    if diagram.is_traced.at(spot) { continue }
    diagram.is_traced.set(spot, true)
    for direction in Direction.all {
      if diagram.connects(spot, direction) { pending.push(spot.step(direction)) }
    }
  }

  diagram
}

// A piece that the tracing never reached is text after all.
pub fn Diagram.piece(self, spot: Spot) -> Piece {
  if @is_traced.at(spot) { @pieces.at(spot) } else { :text }
}

pub fn Diagram.connections(self, spot: Spot) -> Arms {
  Arms.toward(direction => @connects(spot, direction))
}

pub fn Diagram.connects(self, spot: Spot, direction: Direction) -> Bool {
  (here, there) = (@pieces.at(spot), @pieces.at(spot.step(direction)))

  // Joints that are side by side are the corners of two boxes.
  if here is :joint and there is :joint { return direction.axis == :vertical }
  here.reaches(direction) and there.reaches(direction.opposite())
}

fn Diagram.is_certain(self, spot: Spot) -> Bool {
  match @pieces.at(spot) {
    :text | :head(_) => false
    :stroke(stroke) => stroke.is_certain
    :joint => @connections(spot).turns()
    :drawn(_) => true
  }
}
