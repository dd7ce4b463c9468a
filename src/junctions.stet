// Chooses the character for a place, once it's known which lines leave it.

import ./glyphs { Arms, arms_of, is_double }
import ./plane { Plane, Spot, sideways }

// How the mark came to be in the diagram: as part of a run, as a place where lines were expected to
// meet, or as a line that's drawn already.
pub type Role = stroke | joint | drawn

// A straight line runs the way that its mark does, and keeps its length even where it meets
// nothing. The other two have exactly their arms, and a matching one is double if it's on a double
// line.
type Style = straight | light | matching

table style(mark: Char, role: Role, turns: Bool) -> Style {
  // A branch's last hyphen is a joint for its child. If that turns out to be text, the hyphen
  // mustn't become ═ to match one beside it, since it would be typed back as an equals sign.
  '-' or '─'               | :joint  | false => :light
  '-' or '=' or '═' or '|' | _       | false => :straight

  // A run of hyphens stays single where it carries a double line on, even if a wall ends at it.
  '-'                      | :stroke | true  => :light
  _                        | _       | _     => :matching
}

// `mark` is what the place had before it was given those arms. It's returned if they would make
// half a double line, which has no character.
pub fn junction_char(page: Plane<Char>, spot: Spot, mark: Char, role: Role, arms: Arms) -> Char {
  claim if arms.turns() { arms_of(result) == arms }

  match style(mark, role, arms.turns()) {
    :straight => if mark == '|' { '│' } else if mark == '-' { '─' } else { '═' }
    :light => arms.glyph()
    :matching => if is_double(page.at(spot)) or meets_double_line(page, spot, arms) {
      arms.double_glyph() else mark
    } else {
      arms.glyph()
    }
  }
}

// Whether one of those arms would lead from the spot to a ═.
pub fn meets_double_line(page: Plane<Char>, spot: Spot, arms: Arms) -> Bool {
  sideways.any(side => arms.has(side) and page.at(spot.step(side)) == '═')
}

// Whether those arms would leave a ▼ below the spot with no line. It may have been a letter, which
// changes only at the end of a line, so a drawn character keeps the arms that it has instead.
pub fn strands_arrowhead(page: Plane<Char>, spot: Spot, arms: Arms) -> Bool {
  page.at(spot.step(:down)) == '▼' and not arms.down
}
