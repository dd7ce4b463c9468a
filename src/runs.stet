// Judges whether an unbroken run of hyphens or of bars is a line, by its length and its ends.

import ./changes { is_inside_word }
import ./corners { is_missed_corner }
import ./heads { head_at }
import ./joints { is_joint }
import ./marks {
  has_stroke, has_stroke_or_plus, has_wall_later_in_row, is_amid_text, is_clear, is_in_border,
  is_in_long_horizontal, is_indented, is_minus_sign, is_text, is_wall, is_word, longest_dash,
  margin_width,
}
import ./plane { Direction, Page, Spot, one_scan_off, sideways }

// A possible line is drawn only if it connects to a diagram. Punctuation never is.
pub type Verdict = punctuation | possible | certain

pub data Run { first: Spot, heading: Direction, length: Int }

// The run's outermost mark in one direction, and the character beyond it.
data End { spot: Spot, outward: Direction, beyond: Char }

pub spec fn Run.covers(self, spot: Spot) -> Bool {
  if @heading == :right {
    spot.row == @first.row and @first.column <= spot.column < @first.column + @length
  } else {
    spot.column == @first.column and @first.row <= spot.row < @first.row + @length
  }
}

pub spec fn Run.is_on(self, chars: Page) -> Bool {
  chars.contains(@first) and 1 <= @length <= Size.max_items()
}

// Returns the run that starts at the spot, or none if the spot is partway along one.
pub fn Run.starting_at(chars: Page, first: Spot, heading: Direction) -> Run? {
  proved require heading is :right | :down and chars.at(first) != ' '
  claim if result is some(run) {
    run.first == first
      and run.heading == heading
      and 1 <= run.length <= Size.max_items()
      and every spot: Spot {
        if run.covers(spot) { chars.at(spot) == chars.at(first) }
      }
  }

  mark = chars.at(first)
  if chars.at(first.step(heading.opposite())) == mark { return none }
  Run { first, heading, length: chars.count_while(first, heading, char => char == mark) }
}

fn Run.ends(self, chars: Page) -> [End; 2] {
  last = @first.step(@heading, @length - 1)
  [End.of(chars, @first, @heading.opposite()), End.of(chars, last, @heading)]
}

fn End.of(chars: Page, spot: Spot, outward: Direction) -> End {
  End { spot, outward, beyond: chars.at(spot.step(outward)) }
}

fn End.has_head(self, chars: Page) -> Bool { head_at(chars, @spot.step(@outward)) == @outward }

fn End.ends_row(self, chars: Page) -> Bool {
  blanks = chars.count_while(@spot.step(@outward), @outward, char => char == ' ')
  chars.at(@spot.step(@outward, blanks + 1)) == ' '
}

fn End.has_joint(self, chars: Page) -> Bool { is_joint(chars, @spot.step(@outward)) }

fn End.has_missed_corner(self, chars: Page) -> Bool {
  is_missed_corner(chars, @spot.step(@outward), @outward.opposite())
}

pub fn judge_hyphens(chars: Page, run: Run) -> Verdict {
  proved require run.is_on(chars)
  claim never panics
  claim if run.length == 1
      and run.heading == :right
      and is_inside_word(chars, run.first.row, run.first.column) {
    result == :punctuation
  }

  [left, right] = run.ends(chars)
  if run.length == 1 and is_part_of_word(chars, left, right) { return :punctuation }
  if is_anchored(chars, run, left, right) or is_anchored(chars, run, right, left) {
    return :certain
  }

  // No wall leads the tracing to that corner, and a title may cut these off from the other one.
  if left.has_missed_corner(chars) or right.has_missed_corner(chars) { return :certain }

  if is_in_string(chars, left, right) { return :possible }

  // Alone on its row, even in a comment, it underlines a heading or divides a document.
  if right.ends_row(chars) and run.first.column == margin_width(chars.rows[run.first.row]) {
    return :possible
  }

  // A word on one side only makes it something like "drwx------" or "-----BEGIN".
  if run.length > longest_dash and is_word(left.beyond) == is_word(right.beyond) { return :certain }
  if run.length >= 2 and left.beyond is ']' | ')' and right.beyond is '[' | '(' { return :certain }
  :possible
}

// True of the hyphen in "well-known", "-v" and "+-5", but not of those in "+-Title-+".
fn is_part_of_word(chars: Page, left: End, right: End) -> Bool {
  if is_minus_sign(chars, right.spot) { return true }
  [left, right].any(end => is_word(end.beyond))
    and not [left, right].any(end => leads_on(chars, end))
}

// Whether a line carries on from the end, even if that's after an arrowhead, as in "a->+".
fn leads_on(chars: Page, end: End) -> Bool {
  tip = if end.has_head(chars) { end.spot.step(end.outward) } else { end.spot }
  has_stroke_or_plus(chars, tip, end.outward)
    or (tip != end.spot and head_at(chars, tip.step(end.outward)) is not none)
}

// Whether they touch a quote, or follow an escape such as \n.
fn is_in_string(chars: Page, left: End, right: End) -> Bool {
  [left, right].any(end => end.beyond is '"' | '\'' | '`')
    or (is_word(left.beyond) and chars.at(left.spot.step(:left, 2)) == '\\')
}

// Whether what's at the near end shows that these hyphens are a line.
fn is_anchored(chars: Page, run: Run, near: End, far: End) -> Bool {
  proved require near.spot.is_within(one_scan_off) and far.spot.is_within(one_scan_off)
  claim never panics

  if is_wall(near.beyond)
      and (leaves_wall(chars, run, far) or leaves_trunk(chars, run, near, far)) {
    return true
  }

  // A single hyphen is too like an operator, as in "p->next".
  if run.length == 1 { return false }
  near.has_head(chars)
    or (near.has_joint(chars) and not is_word(far.beyond))
    or resumes_as_arrow(chars, run, near)
}

// Hyphens may also touch a wall because their box is tight, as in "|--verbose|" and "|- item|".
fn leaves_wall(chars: Page, run: Run, far: End) -> Bool {
  far.has_head(chars)
    or far.has_joint(chars)
    or (run.length >= 2 and not is_text(far.beyond))
    or (run.length >= 3 and far.outward == :right)
}

// "|- name" and "|--name" are a tree's branches if they're under something, and no wall closes them
// in.
fn leaves_trunk(chars: Page, run: Run, near: End, far: End) -> Bool {
  trunk = near.spot.step(near.outward)
  near.outward == :left
    and (run.length >= 2 or far.beyond == ' ')
    and is_indented(chars, trunk)
    and chars.at(trunk.step(:up)) != ' '
    and not has_wall_later_in_row(chars, trunk)
}

// Whether a label follows, and then the rest of an arrow, as in "--yes-->" and "--- not yet --->".
fn resumes_as_arrow(chars: Page, run: Run, end: End) -> Bool {
  proved require end.spot.is_within(one_scan_off)
  claim never panics

  is_spaced = end.beyond == ' '
  var spot = end.spot.step(end.outward, if is_spaced { 2 } else { 1 })
  loop {
    decreases spot.room(end.outward)

    word_length = chars.count_while(spot, end.outward, is_text)
    if word_length == 0 { return false }
    spot = spot.step(end.outward, word_length)
    gap = chars.at(spot)
    shaft = if is_spaced { spot.step(end.outward) } else { spot }
    if (gap == ' ') == is_spaced and starts_arrow(chars, shaft, end.outward) { return true }

    // After just two hyphens, several words are likelier to be an aside in a sentence.
    if gap != '-' and not (gap == ' ' and run.length > 2) { return false }
    spot = spot.step(end.outward)
  }
}

fn starts_arrow(chars: Page, spot: Spot, heading: Direction) -> Bool {
  length = chars.count_while(spot, heading, char => char == '-')
  length >= 2 and head_at(chars, spot.step(heading, length)) == heading
}

pub fn judge_bars(chars: Page, run: Run) -> Verdict {
  proved require run.is_on(chars)
  claim never panics

  [top, bottom] = run.ends(chars)
  is_operator = run.length == 1 and is_amid_text(chars, run.first)
  if not is_operator and (top.has_head(chars) or bottom.has_head(chars)) { return :certain }
  if stands_on_floor(chars, run, top, bottom) or stands_on_floor(chars, run, bottom, top) {
    return :certain
  }

  // Bars in code line up by chance, but they have text next to them.
  for distance in 0..run.length {
    if not is_clear(chars, run.first.step(:down, distance)) { return :possible }
  }

  joins_two_things = top.beyond != ' ' and bottom.beyond != ' '
  if run.length >= 2 or joins_two_things { :certain } else { :possible }
}

fn stands_on_floor(chars: Page, run: Run, near: End, far: End) -> Bool {
  floor = near.spot.step(near.outward)
  if not is_in_long_horizontal(chars, floor) { return false }

  // A single bar needs more than that, since "cat | grep" in a box has a floor too.
  is_at_end = not sideways.all(side => carries_on(chars, floor, side))
  heads_column = has_stroke(chars, floor, near.outward)
    and not is_in_long_horizontal(chars, far.spot.step(far.outward))
  run.length >= 2 or is_at_end or heads_column
}

fn carries_on(chars: Page, floor: Spot, side: Direction) -> Bool {
  next = floor.step(side)
  has_stroke_or_plus(chars, floor, side)
    or (head_at(chars, next) is not none and is_in_border(chars, next))
}
