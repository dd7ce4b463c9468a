// Finds the lines that miss their corner by one column.

import ./diagram { Diagram }
import ./marks { has_stroke, is_corner_mark }
import ./plane { Direction, Spot, sideways, upright }

pub data Miss { line_end: Spot, corner: Spot }

// Returns them in the reading order of their lines' ends.
pub fn find_misses(diagram: Diagram) -> List<Miss> {
  var misses = List<Miss>()
  diagram.chars.each((line_end, char) => {
    // A wall that misses both its corners connects to nothing, so the tracing never reached it.
    if char != '|' and diagram.piece(line_end) is not :stroke(_) | :drawn(_) { return }
    if is_corner_mark(char) { return }

    for heading in upright {
      if not is_loose(diagram, line_end, heading) { continue }
      for side in sideways {
        corner = line_end.step(heading).step(side)
        if lacks_vertical_line(diagram, corner, heading.opposite()) {
          misses.push(Miss { line_end, corner })
        }
      }
    }

    for heading in sideways {
      corner = line_end.step(heading, 2)
      stops_short =
        diagram.chars.at(line_end.step(heading)) == ' ' and is_loose(diagram, line_end, heading)
      if stops_short and is_on_vertical_line(diagram, corner) {
        misses.push(Miss { line_end, corner })
      }
    }
  })

  misses
}

// Whether a line leaves the spot in that direction, and meets nothing.
fn is_loose(diagram: Diagram, spot: Spot, heading: Direction) -> Bool {
  has_stroke(diagram.chars, spot.step(heading), heading.opposite())
    and not diagram.connects(spot, heading)
}

fn lacks_vertical_line(diagram: Diagram, corner: Spot, direction: Direction) -> Bool {
  if not is_corner_mark(diagram.chars.at(corner)) or diagram.piece(corner) is :text { return false }
  arms = diagram.connections(corner)
  arms.has_horizontal() and not arms.has(direction)
}

fn is_on_vertical_line(diagram: Diagram, corner: Spot) -> Bool {
  is_corner_mark(diagram.chars.at(corner))
    and not diagram.is_name(corner)
    and upright.any(direction => has_stroke(diagram.chars, corner, direction))
}
