// Finds the lines that miss their corner by one column.

import ./changes { char_at }
import ./corners { far_corner }
import ./diagram { Diagram }
import ./glyphs { arms_of }
import ./joints { could_bend, is_bend_without_wall }
import ./marks { has_stroke, is_horizontal, is_plus_or_junction }
import ./plane { Direction, Page, Spot, sideways, upright }

pub data Miss { line_end: Spot, corner: Spot }

// Whether a line ends at the one place, and a corner stands one column from where it's heading.
pub spec fn is_near_miss(
  page: Page,
  row: Int,
  column: Int,
  corner_row: Int,
  corner_column: Int,
) -> Bool {
  (end, corner) = (char_at(page, row, column), char_at(page, corner_row, corner_column))
  (down, right) = (corner_row - row, corner_column - column)
  arms = arms_of(end)
  heads_up_or_down =
    (down == -1 and (end == '|' or arms.up)) or (down == 1 and (end == '|' or arms.down))
  heads_sideways = down == 0
    and ((right == -2 and (end == '-' or arms.left)) or (right == 2 and (end == '-' or arms.right)))
  stops_short = heads_sideways and char_at(page, row, column + right / 2) == ' '
  (corner is '+' | '.' | ',' | '\'' | '`' | '/' | '\\' or arms_of(corner).turns())
    and not arms.turns()
    and (stops_short or (heads_up_or_down and right is -1 | 1))
}

pub spec fn are_near_misses(page: Page, misses: [Miss]) -> Bool {
  are_real = every miss in misses {
    is_near_miss(page, miss.line_end.row, miss.line_end.column, miss.corner.row, miss.corner.column)
  }

  are_real
    and every at in 1..misses.size { not is_before(misses[at].line_end, misses[at - 1].line_end) }
}

spec fn is_before(first: Spot, second: Spot) -> Bool {
  first.row < second.row or (first.row == second.row and first.column < second.column)
}

// Returns them in the reading order of their lines' ends.
pub fn find_misses(diagram: Diagram) -> List<Miss> {
  claim never panics
  claim are_near_misses(diagram.chars, result)

  var misses = List<Miss>()
  for row, line in diagram.chars.rows {
    invariant are_near_misses(diagram.chars, misses)
    invariant every miss in misses { miss.line_end.row < row }

    for column, char in line {
      invariant are_near_misses(diagram.chars, misses)
      invariant every miss in misses { is_before(miss.line_end, Spot { row, column }) }

      // A wall that misses both its corners connects to nothing, so the tracing never reached it.
      line_end = Spot { row, column }
      is_line = (char == '|' and not diagram.is_name(line_end))
        or diagram.piece(line_end) is :stroke(_) | :drawn(_)
      if is_line and not is_plus_or_junction(char) { misses.append(misses_at(diagram, line_end)) }
    }
  }

  misses
}

fn misses_at(diagram: Diagram, line_end: Spot) -> List<Miss> {
  proved require not is_plus_or_junction(diagram.chars.at(line_end))
  claim are_all_at(diagram.chars, line_end, result)

  var misses = List<Miss>()
  for heading in upright {
    invariant are_all_at(diagram.chars, line_end, misses)

    if not is_loose(diagram, line_end, heading) { continue }
    for side in sideways {
      invariant are_all_at(diagram.chars, line_end, misses)

      corner = line_end.step(heading).step(side)
      if lacks_vertical_line(diagram, corner, heading.opposite())
          or is_missed_bend(diagram, corner, heading.opposite(), side) {
        misses.push(Miss { line_end, corner })
      }
    }
  }

  for heading in sideways {
    invariant are_all_at(diagram.chars, line_end, misses)

    corner = line_end.step(heading, 2)
    stops_short =
      diagram.chars.at(line_end.step(heading)) == ' ' and is_loose(diagram, line_end, heading)
    if stops_short
        and (is_on_vertical_line(diagram, corner)
          or is_bend_without_floor(diagram.chars, line_end, heading)) {
      misses.push(Miss { line_end, corner })
    }
  }

  misses
}

spec fn are_all_at(page: Page, end: Spot, misses: [Miss]) -> Bool {
  every miss in misses {
    miss.line_end == end
      and is_near_miss(page, end.row, end.column, miss.corner.row, miss.corner.column)
  }
}

// Whether a line leaves the spot in that direction, and meets nothing.
fn is_loose(diagram: Diagram, spot: Spot, heading: Direction) -> Bool {
  has_stroke(diagram.chars, spot.step(heading), heading.opposite())
    and not diagram.connects(spot, heading)
}

fn lacks_vertical_line(diagram: Diagram, corner: Spot, direction: Direction) -> Bool {
  if not is_plus_or_junction(diagram.chars.at(corner)) or diagram.piece(corner) is :text {
    return false
  }

  arms = diagram.connections(corner)
  arms.has_horizontal() and not arms.has(direction)
}

fn is_on_vertical_line(diagram: Diagram, corner: Spot) -> Bool {
  is_plus_or_junction(diagram.chars.at(corner))
    and not diagram.is_name(corner)
    and upright.any(direction => has_stroke(diagram.chars, corner, direction))
}

// Whether a dot, a quote or a slash lacks the wall that ends one column before it, going `onward`.
fn is_missed_bend(
  diagram: Diagram,
  corner: Spot,
  toward_wall: Direction,
  onward: Direction,
) -> Bool {
  chars = diagram.chars
  if is_bend_without_wall(chars, corner, toward_wall, onward.opposite()) {
    return not diagram.piece(corner.step(onward.opposite())).is_label()
  }

  // A rounded box has its walls outside its corners on purpose, so the other corner has to be
  // square.
  is_bend_without_wall(chars, corner, toward_wall, onward)
    and far_corner(chars, corner, onward) is some(other)
    and is_plus_or_junction(chars.at(other))
}

// Whether a lone dot, quote or slash ends a wall, just past the space that the floor stops at.
fn is_bend_without_floor(chars: Page, line_end: Spot, heading: Direction) -> Bool {
  corner = line_end.step(heading, 2)
  chars.at(corner.step(heading)) == ' ' and upright.any(vertical => {
    if not could_bend(chars.at(corner), vertical, heading.opposite()) { return false }

    // It may be a branch's name, with its children's trunk below it.
    is_parent =
      heading == :right and vertical == :down and arms_of(past_floor(chars, line_end, :left)).up
    chars.at(corner.step(vertical)) is '|' | '│' and not is_parent
  })
}

// Returns the first character from the spot on that's no part of a horizontal line.
fn past_floor(chars: Page, spot: Spot, heading: Direction) -> Char {
  chars.at(spot.step(heading, chars.count_while(spot, heading, is_horizontal)))
}
