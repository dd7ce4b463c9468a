// Chooses the drawing character for each piece of a traced diagram.

import ./changes { is_fair_step, is_one_pass }
import ./diagram { Diagram }
import ./glyphs { Arms, arms_of, drawn_head, is_double, is_light, is_typed }
import ./junctions { junction_char, meets_double_line, strands_arrowhead }
import ./marks { is_wall }
import ./plane { Direction, Page, Spot, has_same_shape, sideways }

pub fn drawn_page(diagram: Diagram, missed_corners: Set<Spot>) -> Page {
  claim never panics
  claim is_one_pass(diagram.chars, result)

  var page = copy diagram.chars, start = ' '
  diagram.chars.each((spot, char) => {
    invariant has_same_shape(diagram.chars, page) and page.margin == ' '
    invariant every other: Spot { is_fair_step(diagram.chars, other, page.at(other)) }
    invariant every other: Spot {
      diagram.chars.at(other) is not 'v' | 'V' or page.at(other) == diagram.chars.at(other)
    }

    if char != '═' or spot.column == 0 { start = char }
    page.set(spot, drawn_line(diagram, missed_corners, spot, start))
  })

  // If an arrowhead's shaft is a corner that stays typed, it waits for that to be mended.
  diagram.chars.each((spot, char) => {
    invariant is_one_pass(diagram.chars, page) and page.margin == ' '

    :head(heading) = diagram.piece(spot) else return
    has_shaft = arms_of(page.at(spot.step(heading.opposite()))).has(heading)
    if is_typed(char) and has_shaft { page.set(spot, drawn_head(heading)) }
  })

  page
}

// If the spot has a ═, `start` is the character that its run starts from.
fn drawn_line(diagram: Diagram, missed_corners: Set<Spot>, spot: Spot, start: Char) -> Char {
  claim is_fair_step(diagram.chars, spot, result)
  claim if diagram.chars.at(spot) is 'v' | 'V' { result == diagram.chars.at(spot) }

  char = diagram.chars.at(spot)
  match diagram.piece(spot) {
    :text | :name | :parent | :head(_) => char
    :joint | :tree_joint(_) => {
      // A corner that was missed would turn into a straight line, so it waits to be mended.
      arms = diagram.connections(spot)
      waits = not arms.turns() and missed_corners.has(spot)
      if waits or arms.is_empty() { return char }
      junction_char(diagram.chars, spot, char, :joint, arms)
    }
    :stroke(_) => junction_char(diagram.chars, spot, char, :stroke, diagram.connections(spot))
    :drawn(arms) => rejoined(diagram, spot, arms, start)
  }
}

// A drawn character changes only if a typed line joins it. It has to be light, or on a double rule,
// since no other style has every junction.
fn rejoined(diagram: Diagram, spot: Spot, arms: Arms, start: Char) -> Char {
  (char, joined) = (diagram.chars.at(spot), diagram.connections(spot))
  has_new_arm = Direction.all.any(direction => joined.has(direction) and not arms.has(direction))
  takes_arms = has_new_arm
    and joined.turns()
    and not (arms.down and strands_arrowhead(diagram.chars, spot, joined))
  now = if takes_arms { joined } else { arms }
  if not now.turns() { return char }
  if now == arms and not sideways.any(side => is_new_rule(diagram, spot.step(side))) { return char }

  can_change = is_light(char) or is_on_double_rule(diagram.chars, spot, now, start)
  if can_change { junction_char(diagram.chars, spot, char, :drawn, now) } else { char }
}

fn is_new_rule(diagram: Diagram, spot: Spot) -> Bool {
  diagram.chars.at(spot) == '═' and diagram.piece(spot) is :stroke(_)
}

// A box that's double all round, as in ╔══╗, is in another style. So is a junction that has no ═.
fn is_on_double_rule(chars: Page, spot: Spot, arms: Arms, start: Char) -> Bool {
  char = chars.at(spot)
  if char != '═' {
    return is_double(char) and meets_double_line(chars, spot, arms)
  }

  start is '+' | '|' or (is_wall(start) and (is_light(start) or is_double(start)))
}
