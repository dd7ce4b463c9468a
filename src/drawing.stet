// Chooses the drawing character for each piece of a traced diagram.

import ./changes { is_fair_step, is_one_pass }
import ./diagram { Diagram }
import ./glyphs { Arms, arms_of, drawn_head, is_double, is_light }
import ./marks { is_wall, meets_double_line }
import ./plane { Direction, Page, Spot, has_same_shape, sideways }

pub fn drawn_page(diagram: Diagram, missed_corners: Set<Spot>) -> Page {
  claim never panics
  claim is_one_pass(diagram.chars, result)

  var page = copy diagram.chars, start = ' '
  diagram.chars.each((spot, char) => {
    invariant has_same_shape(diagram.chars, page) and page.margin == ' '
    invariant every other: Spot { is_fair_step(diagram.chars, other, page.at(other)) }
    invariant every other: Spot {
      diagram.chars.at(other) is not 'v' | 'V' or page.at(other) == diagram.chars.at(other)
    }

    if char != '═' or spot.column == 0 { start = char }
    page.set(spot, drawn_line(diagram, missed_corners, spot, start))
  })

  // If an arrowhead's shaft is a corner that stays typed, it waits for that to be mended.
  diagram.chars.each((spot, char) => {
    invariant is_one_pass(diagram.chars, page) and page.margin == ' '

    :head(heading) = diagram.piece(spot) else return
    has_shaft = arms_of(page.at(spot.step(heading.opposite()))).has(heading)
    if char <= '~' and has_shaft { page.set(spot, drawn_head(heading)) }
  })

  page
}

// If the spot has a ═, `start` is the character that its run starts from.
fn drawn_line(diagram: Diagram, missed_corners: Set<Spot>, spot: Spot, start: Char) -> Char {
  claim is_fair_step(diagram.chars, spot, result)
  claim if diagram.chars.at(spot) is 'v' | 'V' { result == diagram.chars.at(spot) }

  char = diagram.chars.at(spot)
  match diagram.piece(spot) {
    :text | :name | :parent | :head(_) => char
    :joint | :tree_joint(_) => {
      // A corner that was missed would turn into a straight line, so it waits to be mended.
      arms = diagram.connections(spot)
      waits = not arms.turns() and missed_corners.has(spot)
      if waits or arms.is_empty() { return char }
      if char == '|' and not arms.turns() { return '│' }
      could_be_double = arms.turns() or char is not '-' | '─'
      if could_be_double and meets_double_line(diagram.chars, spot, arms) {
        arms.double_glyph() else char
      } else {
        arms.glyph()
      }
    }
    :stroke(stroke) => {
      arms = diagram.connections(spot)
      if not arms.turns() {
        return if stroke.axis == :vertical { '│' } else if char == '-' { '─' } else { char }
      }

      is_on_rule = char == '═' or (char == '|' and meets_double_line(diagram.chars, spot, arms))
      if is_on_rule { arms.double_glyph() else char } else { arms.glyph() }
    }
    :drawn(arms) => rejoined(diagram, spot, arms, start)
  }
}

// A drawn character changes only if a typed line joins it. It has to be light, or on a double rule,
// since no other style has every junction.
fn rejoined(diagram: Diagram, spot: Spot, arms: Arms, start: Char) -> Char {
  (char, joined) = (diagram.chars.at(spot), diagram.connections(spot))
  has_new_arm = Direction.all.any(direction => joined.has(direction) and not arms.has(direction))

  // An arrowhead may have been a letter, so it never loses the line that it ends.
  drops_shaft = arms.down and not joined.down and diagram.chars.at(spot.step(:down)) == '▼'
  now = if has_new_arm and joined.turns() and not drops_shaft { joined } else { arms }
  if not now.turns() { return char }
  if now == arms and not sideways.any(side => is_new_rule(diagram, spot.step(side))) { return char }

  is_on_rule = if char == '═' {
    starts_double_rule(start)
  } else {
    meets_double_line(diagram.chars, spot, now)
  }

  if is_on_rule and (is_light(char) or is_double(char)) { return now.double_glyph() else char }
  if is_light(char) { now.glyph() } else { char }
}

fn is_new_rule(diagram: Diagram, spot: Spot) -> Bool {
  diagram.chars.at(spot) == '═' and diagram.piece(spot) is :stroke(_)
}

// A box that's double all round, as in ╔══╗, is in another style.
fn starts_double_rule(char: Char) -> Bool {
  char is '+' | '|' or (is_wall(char) and (is_light(char) or is_double(char)))
}
