// Says which near misses a redrawn page has, by looking only at the pages before and after.

import ../helpers/pages { Page, Pages, Place, Side, Verdict, opposite, sideways, upright }

pub fn wrong_near_misses(pages: Pages) -> List<Text> {
  page = pages.after
  reported = pages.near_misses.map(miss => (Place.of(miss.line_end), Place.of(miss.corner)))
  var faults = List<Text>(), possible = List<(Place, Place)>()
  for end in page.places() {
    for heading in Side.all {
      if not page.has_arm(end, heading) and not (page.at(end) == "|" and upright.has(heading)) {
        continue
      }

      corners: List<Place> = if upright.has(heading) {
        sideways.map(side => end.go(heading).go(side))
      } else {
        [end.go(heading, 2)]
      }

      for corner in corners {
        has_vanished = pages.before.at(corner) == "+" and page.at(corner) is "─" | "╴" | "╶"
        if has_vanished
            and not could_be_in_name(pages.before, end, corner)
            and judge(with_plus(page, corner), end, heading, corner) == :needed {
          faults.push("a corner that was missed has vanished, at {corner}")
        }

        verdict = judge(page, end, heading, corner)
        if verdict == :wrong { continue }
        if reported.has((end, corner)) {
          possible.push((end, corner))
        } else if verdict == :needed and not could_have_table(page) {
          faults.push("a near miss is left out, at {end} by {corner}")
        }
      }
    }
  }

  // These were found in reading order, and each just once.
  if reported != possible { faults.push("the near misses are wrong, at {reported}") }
  faults
}

fn with_plus(take page: Page, place: Place) -> Page {
  page.rows[place.row - 1][place.column - 1] = "+"
  page
}

fn judge(page: Page, end: Place, heading: Side, corner: Place) -> Verdict {
  is_plus = page.at(corner) == "+"
  if not page.is_junction(end) and ".,'`/\\".contains(page.at(corner)) {
    return judge_bend(page, end, heading, corner)
  }

  if page.is_junction(end) or not (is_plus or page.is_junction(corner)) { return :wrong }

  ahead = end.go(heading)
  if sideways.has(heading) {
    has_wall = upright.any(side => page.is_met(corner, side) or page.at(corner.go(side)) == "|")
    if page.at(ahead) != " " or not has_wall { return :wrong }

    return if could_be_name(page, corner) { :allowed } else { :needed }
  }

  // The line has to end, and the corner has to have a floor but no wall on that side.
  back = opposite(heading)
  could_have_floor =
    sideways.any(side => joins(page, corner, side) or "◄►▲▼+".contains(page.at(corner.go(side))))
  if (page.is_met(end, heading) and page.at(end) != "|")
      or joins(page, corner, back)
      or not could_have_floor {
    return :wrong
  }

  touches_label = is_plus
    and sideways.any(side => page.at(corner.go(side)) != " " and not page.is_met(corner, side))
  is_plain = page.at(ahead) is " " | "─" | "a" and page.at(corner.go(back)) is " " | "─"
  if is_plain
      and sideways.any(side => joins(page, corner, side))
      and not could_be_name(page, corner)
      and not could_be_in_name(page, end, corner)
      and not touches_label {
    :needed
  } else {
    :allowed
  }
}

// These marks may always be text. As a corner, one has either a wall or a floor, but not both.
fn judge_bend(page: Page, end: Place, heading: Side, corner: Place) -> Verdict {
  walls = upright.filter(side => page.is_met(corner, side) or page.at(corner.go(side)) == "|")
  could_be_corner = if sideways.has(heading) {
    page.at(end.go(heading)) == " " and not walls.is_empty()
  } else {
    has_floor = sideways.any(side => page.is_met(corner, side) or page.at(corner.go(side)) == "-")
    is_loose = page.at(end) == "|" or not page.is_met(end, heading)
    is_loose and has_floor and not walls.has(opposite(heading))
  }

  if could_be_corner { :allowed } else { :wrong }
}

fn joins(page: Page, corner: Place, side: Side) -> Bool {
  (page.at(corner) == "+" or page.has_arm(corner, side)) and page.is_met(corner, side)
}

// A plus sign may be a tree's root, or be in the name that follows a branch.
fn could_be_name(page: Page, place: Place) -> Bool {
  if page.at(place) != "+" { return false }
  if page.at(place.go(:down)) is "├" | "└" { return true }
  is_corner = page.start_of_row(place).ends_with("──") and page.at(place.go(:right)) == " "
  not is_corner
    and page.start_of_row(place).char_list().any(char => "+|│`\\╶┌└├┬┴┼".contains("{char}"))
}

// A typed bar that has text on both sides may be in a name, but a branch near it isn't enough. It
// has to follow one, be in a root's name, or be in a name that has wrapped under its branch.
fn could_be_in_name(page: Page, bar: Place, corner: Place) -> Bool {
  has_text = sideways.all(side => [1, 2, 3].any(distance => page.at(bar.go(side, distance)) != " "))
  page.at(bar) == "|" and has_text and page.places().any(mark => {
    is_followed = mark.row == bar.row and mark.column + 2 < bar.column
    is_child = mark.row == corner.row
      and bar.row < mark.row
      and mark.column <= corner.column
      and (mark == corner or not page.is_met(mark, :up))
    has_wrapped = mark == corner and mark.row < bar.row
    starts_line = not page.has_arm(mark, :left) and page.at(mark.go(:left)) != "-"
    (is_followed or (starts_line and (is_child or has_wrapped))) and could_start_branch(page, mark)
  })
}

fn could_start_branch(page: Page, mark: Place) -> Bool {
  "+|│`\\╶┌└├┬┴┼".contains(page.at(mark))
    and page.at(mark.go(:right)) is "-" | "─"
    and not page.rest_of_row(mark).replace("─", "").is_blank()
}

// What's in a Markdown table isn't traced, even if it's drawn.
fn could_have_table(page: Page) -> Bool {
  page.rows.any(row => row.has("|") and row.has("-") and row.all(cell => "|-:>/ ".contains(cell)))
}
