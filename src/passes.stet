// Redraws a page over and over, until that changes nothing.

import ./changes { is_drawn_from, is_fair_at, is_one_pass, one_more_pass, rules_are_part_of_pass }
import ./diagram { Diagram }
import ./doubles { draw_double_rules }
import ./drawing { drawn_page }
import ./mending { History }
import ./misses { Miss, are_near_misses, find_misses }
import ./plane { Page, Plane, Spot }

// A line that has been drawn can settle the doubt about a mark beside it, so the second pass is
// nearly always the last. But a repeated pattern of marks may give up just one copy to each pass,
// and with no limit its time would grow with the square of its size.
pub const max_passes = 32

// A page and its near misses. It's finished if a pass would change nothing in it.
pub data Drawing { chars: Page, misses: List<Miss>, is_finished: Bool }

// A paragraph that's still changing after `max_passes` is left as it was typed.
pub fn draw(typed: Page) -> Drawing {
  claim never panics
  claim Diagram.trace.calls.size <= max_passes + 1
  claim is_drawn_from(typed, result.chars)
  claim are_near_misses(result.chars, result.misses)
  claim result == Drawing.of(result.chars)
  claim if Drawing.of(typed).is_finished { result.chars == typed }

  var last = redraw_once(typed)
  for count in 2..=max_passes {
    // What a pass may change is defined so that any number of them may change no more.
    invariant is_drawn_from(typed, last.chars)

    if last.is_finished { break }
    next = redraw_once(last.chars)
    proof one_more_pass(typed, last.chars, next.chars)
    if count == max_passes and not next.is_finished {
      return Drawing.of(keep_settled(typed, last.chars, next.chars))
    }

    if next.is_finished { return next }
    history = History { typed, before: last.chars, after: next.chars }
    last = Drawing { ..next, chars: history.mended() }
  }

  last
}

// Takes the page as it stands.
pub fn Drawing.of(take chars: Page) -> Drawing { Drawing { ..redraw_once(chars), chars } }

// The near misses are those that the page had before the pass.
fn redraw_once(before: Page) -> Drawing {
  claim never panics
  claim terminates
  claim is_one_pass(before, result.chars) and are_near_misses(before, result.misses)
  claim result.is_finished == (result.chars == before)

  ruled = draw_double_rules(before)
  diagram = Diagram.trace(ruled else before, before)
  misses = find_misses(diagram)
  missed_corners = Set.of(misses.map(miss => miss.corner))
  chars = drawn_page(diagram, missed_corners)
  proof rules_are_part_of_pass(before, diagram.chars, chars)
  Drawing { is_finished: chars == before, chars, misses }
}

// Takes each paragraph from `last` if `next` has it the same, and otherwise from `typed`. No line
// crosses a blank row, so each paragraph is drawn just as it would be without the others.
pub fn keep_settled(typed: Page, last: Page, next: Page) -> Page {
  proved require typed.rows.size == last.rows.size and next.rows.size == last.rows.size
  claim never panics
  claim if is_drawn_from(typed, last) { is_drawn_from(typed, result) }
  claim result.rows.size == typed.rows.size and takes_rows_from(result.rows, typed, last)

  var rows = List<List<Char>>()
  for row, line in typed.rows {
    invariant rows.size <= row and (row < typed.rows.size or rows.size == row)
    invariant takes_rows_from(rows, typed, last)
    invariant every spot: Spot {
      if is_drawn_from(typed, last) and spot.row < rows.size {
        is_fair_at(typed, Plane { rows, margin: ' ' }, spot.row, spot.column)
      }
    }

    invariant rows.size == 0
      or rows.size == typed.rows.size
      or typed.rows[rows.size - 1].all(char => char == ' ')

    if row + 1 < typed.rows.size and line.any(char => char != ' ') { continue }
    start = rows.size
    is_settled = last.rows[start..=row] == next.rows[start..=row]
    rows.extend(if is_settled { last.rows[start..=row] } else { typed.rows[start..=row] })
  }

  Plane { rows, margin: typed.margin }
}

spec fn takes_rows_from(rows: [List<Char>], first: Page, second: Page) -> Bool {
  every row in 0..rows.size {
    first.rows.get(row) == rows[row] or second.rows.get(row) == rows[row]
  }
}
