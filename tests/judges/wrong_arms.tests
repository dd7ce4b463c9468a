// Says which arms each new junction should have, by looking only at the pages before and after.

import ../helpers/pages { Page, Pages, Place, Side, Verdict, opposite, sideways, upright }

pub fn wrong_arms(pages: Pages) -> List<Text> {
  var faults = List<Text>()
  for place in pages.changes() {
    (was, now) = (pages.before.at(place), pages.after.at(place))

    // A straight line keeps its length, even where it meets nothing.
    if not pages.after.is_line(place) or (was, now) is ("-", "─") | ("|", "│") { continue }
    for side in Side.all {
      match (arm(pages, place, side), pages.after.has_arm(place, side)) {
        (:wrong, true) => faults.push("{was} has a spare arm {side}, at {place}")
        (:needed, false) => faults.push("{was} has no arm {side}, at {place}")
        else => {}
      }
    }
  }

  faults
}

fn arm(pages: Pages, place: Place, side: Side) -> Verdict {
  Pages { before, after, .. } = pages
  next = place.go(side)
  has_end = reaches(before, place, side)

  // What's below a tree's last branch belongs to the next one up the tree.
  may_be_last = side == :down and before.at(place) is "`" | "\\" and not after.has_arm(place, :left)
  if after.is_met(place, side) {
    is_needed = if has_end { not may_be_last } else { is_plainly_run_into(before, place, side) }
    return if is_needed { :needed } else { :allowed }
  }

  if after.pointing(next) is some(heading) {
    if sideways.has(side) and upright.has(heading) {
      is_in_border = has_end and after.is_met(next, side)
      return if is_in_border { :allowed } else { :wrong }
    }

    if heading == side or heading == opposite(side) {
      is_arrow = after.is_met(next, opposite(heading)) and not could_be_name(before, next)
      if has_end and is_arrow and not may_be_last { return :needed }
      if has_end and (heading == side or after.at(next.go(side)) != " ") { return :allowed }
    }
  }

  // A plus sign that stays typed doesn't show its arms.
  is_on_line = upright.has(side) and after.is_met(next, side)
  if after.at(next) == "+" and (pages.is_missed(next) or is_on_line) { return :allowed }

  if after.is_line(next) {
    runs_in = before.at(place) is "-" | "|" and has_end and not could_turn(before, next, side)
    return if runs_in { :allowed } else { :wrong }
  }

  if side == :up and after.at(next) != " " { arm_to_parent(pages, place) } else { :wrong }
}

// Whether the mark has an end on that side. Otherwise a line could only run into it.
fn reaches(page: Page, place: Place, side: Side) -> Bool {
  match page.at(place) {
    "-" => sideways.has(side)
    "|" => upright.has(side)
    else => not page.is_line(place) or page.has_arm(place, side)
  }
}

// Whether typed hyphens end against a wall there, or two bars against the middle of a floor.
fn is_plainly_run_into(page: Page, place: Place, side: Side) -> Bool {
  if sideways.has(side) {
    return page.at(place) is "|" | "│" and page.at(place.go(side)) == "-"
  }

  [1, 2].all(distance => page.at(place.go(side, distance)) == "|")
    and sideways.all(end => page.at(place.go(end)) == "-")
    and sideways.any(end => page.at(place.go(end, 2)) == "-")
}

// Whether a line that runs into this one from the side would plainly make a junction.
fn could_turn(page: Page, place: Place, side: Side) -> Bool {
  (ends, stroke) = if sideways.has(side) { (upright, "|") } else { (sideways, "-") }
  page.at(place) == stroke and ends.any(end => page.at(place.go(end)) == stroke)
}

// True of the v in "+-- v".
fn could_be_name(page: Page, place: Place) -> Bool {
  page.at(place) is "v" | "V" | "^" and page.start_of_row(place).trim_end().ends_with("-")
}

fn arm_to_parent(pages: Pages, mark: Place) -> Verdict {
  Pages { before, after, .. } = pages
  if not after.has_arm(mark, :right) or after.has_arm(mark, :left) { return :wrong }

  // These have the arm in their shape.
  is_under_word = after.is_word(mark.go(:up))
  if before.at(mark) is "`" | "\\" | "├" | "└" {
    return if is_under_word { :needed } else { :allowed }
  }

  var bottom = mark
  while after.has_arm(bottom, :down) and after.is_met(bottom, :down) {
    // A trunk that runs into the side of a line may end there.
    if not reaches(before, bottom, :down) or not reaches(before, bottom.go(:down), :up) {
      return :allowed
    }

    bottom = bottom.go(:down)
    if after.has_arm(bottom, :left) { return :wrong }
  }

  // A bar reaches up whatever its trunk ends in.
  if before.at(mark) == "|" {
    if not leads_to_name(after, mark) or is_box(after, mark, bottom) { return :wrong }
    is_clear = down_to(mark, bottom.go(:down)).all(place => before.at(place.go(:left)) == " ")
    is_plain = is_under_word and is_clear and is_plain_branch(before, mark)
    return if is_plain { :needed } else { :allowed }
  }

  // NOTES.md has this exception, for a trunk that stops beside a deeper branch.
  overhangs =
    after.at(bottom) == "│" and ["-", "─"].any(line => after.rest_of_row(bottom).contains(line))
  if before.at(mark) == "+" and overhangs { return :allowed }

  ends_in_head = after.at(bottom.go(:down)) == "▼"
    and after.has_arm(bottom, :down)
    and not before.is_line(bottom)
  if ends_in_head or not [mark, bottom].all(end => leads_to_name(after, end)) { return :wrong }
  if is_under_word and [mark, bottom].all(end => is_plain_branch(before, end)) {
    :needed
  } else {
    :allowed
  }
}

// Whether a floor and a wall lead from the trunk's bottom to the next corner in the mark's row.
fn is_box(page: Page, mark: Place, bottom: Place) -> Bool {
  var corner = bottom.go(:right)
  while page.at(corner) == "─" { corner = corner.go(:right) }
  top = Place { ..corner, row: mark.row }
  between = page.rows[mark.row - 1][mark.column..].first_items(top.column - mark.column - 1)
  bottom.row > mark.row + 1
    and page.has_arm(bottom, :right)
    and page.at(corner) == "┘"
    and page.at(top) == "┐"
    and down_to(top.go(:down), corner.go(:up)).all(wall => page.at(wall) == "│")
    and between.all(cell => cell is "─" | " " | "a")
}

fn down_to(first: Place, last: Place) -> List<Place> {
  List.filled_by(last.row - first.row + 1, distance => first.go(:down, distance))
}

// Whether a line goes right from the mark, and something follows its end.
fn leads_to_name(page: Page, mark: Place) -> Bool {
  var end = mark
  while page.has_arm(end, :right) and page.is_met(end, :right) { end = end.go(:right) }
  page.has_arm(mark, :right) and not page.rest_of_row(end).is_blank()
}

// True of "+-- a", if it has space before it and no line resumes after it.
fn is_plain_branch(page: Page, mark: Place) -> Bool {
  rest = page.rest_of_row(mark)
  name = rest.trim_start_chars("-")
  page.at(mark) is "+" | "|" | "`"
    and [1, 2].all(distance => page.at(mark.go(:left, distance)) == " ")
    and rest.starts_with("--")
    and name.trim().starts_with("a")
    and name.char_list().all(char => char is not '-' | '─' | '`' | '\'' | '|' | '│')
}
