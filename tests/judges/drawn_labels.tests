// Finds the marks that were drawn although nothing around them looks like a line.

import ../helpers/pages { Page, Pages, Place, Side, opposite, sideways, upright }

pub fn drawn_labels(pages: Pages) -> List<Text> {
  page = pages.before
  pages.changes().filter_map(place => {
    could_be_line = match page.at(place) {
      "-" => could_be_floor(page, place)
      "|" => could_be_wall(page, place)
      "+" => could_be_junction(page, place)
      "." | "," | "'" | "`" | "/" | "\\" => could_be_bend(page, place)
      else => true
    }

    if could_be_line { none } else { "{page.at(place)} was a label's, at {place}" }
  })
}

// Whether what's on that side could carry a line on from the place.
fn could_continue(page: Page, place: Place, side: Side) -> Bool {
  marks = if sideways.has(side) { "-+<>◄►" } else { "|+^vV▲▼" }
  marks.contains(page.at(place.go(side))) or page.is_met(place, side)
}

// Whether it has any mark on that side that a line could continue with, turn at or run into.
fn has_mark(page: Page, place: Place, side: Side) -> Bool {
  next = place.go(side)
  could_continue(page, place, side) or page.is_line(next) or "-|.,'`/\\".contains(page.at(next))
}

// Returns the places of the unbroken run of this mark.
fn run_through(page: Page, place: Place, heading: Side) -> List<Place> {
  var next = place, run = List<Place>()
  while page.at(next.go(opposite(heading))) == page.at(place) { next = next.go(opposite(heading)) }
  while page.at(next) == page.at(place) {
    run.push(next)
    next = next.go(heading)
  }

  run
}

fn could_be_floor(page: Page, place: Place) -> Bool {
  run = run_through(page, place, :right)
  (first, last) = (run[0], run[run.size - 1])
  (left, right) = (first.go(:left), last.go(:right))
  for (end, side) in [(first, Side.left), (last, Side.right)] {
    is_in_border =
      "^vV▲▼".contains(page.at(end.go(side))) and could_continue(page, end.go(side), side)
    if has_mark(page, end, side) or is_in_border { return true }
  }

  // It could be a shaft that has a label in it, as in "--yes-->".
  is_before_arrow = ["-->", "--►"].any(tip => page.rest_of_row(last).contains(tip))
  is_after_arrow = ["<--", "◄--"].any(tip => page.start_of_row(first).contains(tip))
  if run.size >= 2 and (is_before_arrow or is_after_arrow) { return true }

  if run.size < 4 { return false }
  is_alone = page.start_of_row(first).is_blank() and page.rest_of_row(last).is_blank()
  has_wall = run.any(hyphen => upright.any(side => page.at(hyphen.go(side)) == "|"))
  has_wall or (not is_alone and page.is_word(left) == page.is_word(right))
}

fn could_be_wall(page: Page, place: Place) -> Bool {
  run = run_through(page, place, :down)
  (top, bottom) = (run[0], run[run.size - 1])
  if has_mark(page, top, :up) or has_mark(page, bottom, :down) { return true }
  if run.any(bar => sideways.any(side => page.at(bar.go(side)) == "-")) { return true }

  is_clear = run.all(
    bar => sideways.all(side => page.at(bar.go(side)) == " " and not page.is_word(bar.go(side, 2)))
  )
  is_clear and (run.size >= 2 or upright.all(side => page.at(place.go(side)) != " "))
}

fn could_be_junction(page: Page, place: Place) -> Bool {
  if sideways.any(side => could_continue(page, place, side) and page.at(place.go(side)) != "+") {
    // In "x+-y" it needs a vertical line too.
    return not sideways.any(side => page.is_word(place.go(side)))
      or upright.any(side => has_mark(page, place, side))
  }

  upright.all(side => has_mark(page, place, side))
    and sideways.all(side => page.at(place.go(side)) == " ")
}

fn could_be_bend(page: Page, place: Place) -> Bool {
  is_on_floor = sideways.any(side => page.at(place.go(side)) == "-" or page.is_met(place, side))
  is_on_floor and match page.at(place) {
    "." | "," => has_mark(page, place, :down)
    "'" => has_mark(page, place, :up)
    "/" => upright.any(side => has_mark(page, place, side))
    else => page.at(place.go(:up)) != " " or has_mark(page, place, :down)
  }
}
