// Finds the rules of equals signs in boxes and bordered tables, and draws them as double lines.
//
// Equals signs are far commoner in code and prose than in diagrams, so they're text until the box
// around them is found. The tracing then joins the double line to that box.

import ./boxes { leads_to_floor }
import ./changes { has_drawn_rules }
import ./marks { end_of_run, is_horizontal_or_equals, is_plus_or_junction, is_wall_or_plus }
import ./markup { markdown_tables }
import ./plane { Direction, Page, Spot, upright }

// Returns none if the page has no such rule.
pub fn draw_double_rules(typed: Page) -> Page? {
  claim never panics
  claim if result is some(drawn) { has_drawn_rules(typed, drawn) }

  if not typed.rows.any(line => line.has('=')) { return none }
  drawn = draw_outside(typed, Set())
  if drawn == typed { return none }

  // A Markdown table is no box. But under a double rule it's a bordered one, so that comes first.
  table_rows = Set.of(markdown_tables(drawn).map(spot => spot.row))
  if table_rows.is_empty() { drawn } else { draw_outside(typed, table_rows) }
}

fn draw_outside(typed: Page, table_rows: Set<Int>) -> Page {
  claim never panics
  claim has_drawn_rules(typed, result)

  var page: Page = copy typed
  for vertical in upright {
    invariant has_drawn_rows(typed, page)

    for index in 0..typed.rows.size {
      // In this order, a rule that's stacked on another finds that one drawn already.
      row = if vertical == :up { index } else { typed.rows.size - 1 - index }
      if table_rows.has(row) or not page.rows[row].has('=') { continue }
      for line in lines_in(page, row) {
        if line.could_be_rule(page) and line.is_floor_of_box(page, vertical, table_rows) {
          draw_runs(edit page.rows[row], line)
        }
      }
    }
  }

  page
}

// An unbroken horizontal line, from its first plus sign or wall to its last.
data Line { row: Int, first: Int, last: Int }

spec fn Line.is_on(self, chars: Page) -> Bool {
  0 <= @row < chars.rows.size and 0 <= @first <= @last < chars.rows[@row].size
}

fn Line.spot(self, column: Int) -> Spot { Spot { row: @row, column } }

fn is_equals(char: Char) -> Bool { char is '=' | '═' }

// Returns those that have an equals sign.
fn lines_in(chars: Page, row: Int) -> List<Line> {
  proved require 0 <= row < chars.rows.size
  claim never panics
  claim every line in result { line.row == row and line.is_on(chars) }

  var lines = List<Line>(), line: Line? = none
  for column, char in chars.rows[row] {
    invariant if line is some(open) { open.row == row and 0 <= open.first <= open.last < column }

    if is_wall_or_plus(char) {
      line = Line { row, first: line?.first else column, last: column }
    }

    next = chars.at(Spot { row, column: column + 1 })
    if is_wall_or_plus(next) or is_horizontal_or_equals(next) { continue }
    if line.take() is some(found) and chars.rows[row][found.first..found.last].has('=') {
      lines.push(found)
    }
  }

  lines
}

fn Line.could_be_rule(self, chars: Page) -> Bool {
  proved require @is_on(chars)
  claim never panics

  // The middle of "===+===+===" is in a table with no sides.
  if has_loose_run(chars, @spot(@first), :left) and has_loose_run(chars, @spot(@last), :right) {
    return false
  }

  // Just one is a label in a tight cell, as in "|a|=|b|", unless it's between two corners.
  marks = chars.rows[@row][@first..=@last]
  marks.count(is_equals) > 1
    or (marks.find('=') is some(at)
      and [-1, 1].all(step => is_plus_or_junction(chars.at(@spot(@first + at + step)))))
}

// Whether equals signs go on from the mark, and end at nothing.
fn has_loose_run(chars: Page, mark: Spot, side: Direction) -> Bool {
  proved require chars.contains(mark)

  end_of_run(chars, mark, side, char => char == '=') == ' '
}

// Whether two walls go that way from the line, and each comes to a floor that turns to the other.
fn Line.is_floor_of_box(self, chars: Page, vertical: Direction, table_rows: Set<Int>) -> Bool {
  proved require @is_on(chars) and vertical.axis == :vertical
  claim never panics

  var has_left_wall = false
  for column in @first..=@last {
    (mark, inward) = (@spot(column), if has_left_wall { Direction.left } else { Direction.right })
    is_corner =
      is_wall_or_plus(chars.at(mark)) and is_horizontal_or_equals(chars.at(mark.step(inward)))
    if not is_corner or (column == @last and not has_left_wall) { continue }
    if not leads_to_floor(chars, mark, vertical, inward, table_rows) { continue }
    if has_left_wall { return true }
    has_left_wall = true
  }

  false
}

// Draws each run of equals signs that goes from one of the line's marks to the next.
fn draw_runs(edit chars: [Char], line: Line) {
  proved require 0 <= line.first <= line.last < chars.size
  claim never panics
  claim has_drawn_runs(old chars, chars)

  for column in line.first..line.last {
    if not is_wall_or_plus(chars[column]) { continue }
    length = chars[column + 1..].find_where(char => not is_equals(char)) else return
    if is_wall_or_plus(chars[column + 1 + length]) {
      chars[column + 1..column + 1 + length].fill('═')
    }
  }
}

// These say what `has_drawn_rules` does, but row by row.
spec fn has_drawn_rows(typed: Page, drawn: Page) -> Bool {
  drawn.rows.size == typed.rows.size
    and every row in 0..typed.rows.size { has_drawn_runs(typed.rows[row], drawn.rows[row]) }
}

spec fn has_drawn_runs(typed: [Char], drawn: [Char]) -> Bool {
  drawn.size == typed.size and every at in 0..typed.size {
    drawn[at] == typed[at]
      or (typed[at] == '='
        and drawn[at] == '═'
        and 0 < at < typed.size - 1
        and could_be_in_rule(drawn[at - 1])
        and could_be_in_rule(drawn[at + 1]))
  }
}

spec fn could_be_in_rule(char: Char) -> Bool { char is '+' | '|' | '─'..='╿' }
