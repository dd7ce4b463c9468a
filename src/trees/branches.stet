// Finds the lines that lead from a mark to a name, as a tree's branches do.

import ../boxes { is_box_corner }
import ../changes { char_at, is_alphanumeric }
import ../corners { could_be_corner, is_missed_corner }
import ../glyphs { arms_of, is_typed, pointing }
import ../heads { head_at }
import ../joints { is_joint, opens_code_span, opens_quotation }
import ../marks {
  has_plain_wall, has_stroke, has_stroke_or_plus, has_wall_near, is_horizontal, is_past_floor,
  is_plus_or_junction, is_text, is_wall, is_word, longest_dash,
}
import ../plane { Direction, Page, Spot, one_scan_off, upright }

// `length` counts the hyphens after the mark. Whether it's in a tree depends on its trunk.
pub data Branch { mark: Spot, length: Int, name: Spot }

// Each is found by its mark.
pub type Branches = Map<Spot, Branch>

// Whether the mark is followed by that much of a line, and the name is on the page.
pub spec fn Branch.is_on(self, chars: Page) -> Bool {
  could_be_mark = chars.at(@mark) != ' ' and not is_alphanumeric(chars.at(@mark))
  could_be_mark
    and is_horizontal(char_at(chars, @mark.row, @mark.column + 1))
    and chars.at(@name) != ' '
    and 0 <= @length <= Size.max_items()
    and every spot: Spot {
      if spot.row == @mark.row and @mark.column < spot.column <= @mark.column + @length {
        is_horizontal(chars.at(spot))
      }
    }
}

pub spec fn are_on(chars: Page, branches: Branches) -> Bool {
  every mark, branch in branches { branch.mark == mark and branch.is_on(chars) }
}

// Returns them in reverse reading order, since a branch may lead on to a later one.
pub fn find_branches(chars: Page) -> Branches {
  claim never panics
  claim are_on(chars, result)

  var branches = Branches()
  for row, line in reverse chars.rows {
    for column in reverse 0..line.size {
      mark = Spot { row, column }
      if starts_line(chars, mark) and branch_at(chars, branches, mark) is some(branch) {
        branches[mark] = branch
      }
    }
  }

  branches
}

// A process tree links to an only child as in "sshd───-bash", which is a branch with no trunk.
// Returns those links whose names may start with hyphens.
pub fn find_process_links(chars: Page) -> List<Branch> {
  claim never panics
  claim every link in result { link.is_on(chars) }

  var links = List<Branch>()
  for row, line in chars.rows {
    for column in 4..line.size {
      is_link =
        line[column] == '-' and line[column - 3..column] == ['─'; 3] and is_text(line[column - 4])
      if not is_link or line[column..].first_where(char => char != '-') is none | ' ' { continue }
      name = Spot { row, column }
      links.push(Branch { mark: name.step(:left, 3), length: 2, name })
    }
  }

  links
}

// Whether the name touches the hyphens.
pub fn Branch.is_tight(self) -> Bool { @name == @mark.step(:right, @length + 1) }

// True of "|-v".
pub fn Branch.looks_like_option(self, chars: Page) -> Bool {
  @length == 1 and @is_tight() and chars.at(@mark.step(:right)) == '-'
}

// Returns how many columns the name takes up, stopping before anything that could be a line.
pub fn Branch.name_length(self, chars: Page) -> Int {
  proved require @is_on(chars)
  claim never panics
  claim result <= chars.rows[@name.row].size - @name.column

  var length = 0, hyphens = 0
  loop {
    decreases @name.room(:right) - length
    invariant 0 <= hyphens <= length <= chars.rows[@name.row].size - @name.column

    spot = @name.step(:right, length)
    char = chars.at(spot)
    is_junction = char == '+' and length > 0 and (hyphens > 0 or is_joint(chars, spot))
    if char is '|' | '<' | '>' | '[' | '(' or is_junction or is_drawn(char) {
      return length - hyphens
    }

    if char == ' ' {
      if hyphens > longest_dash { return length - hyphens }
      next = spot.step(:right)
      if not is_word(chars.at(next)) or not starts_name(chars, next) { return length }
    }

    length += 1
    hyphens = if char == '-' { hyphens + 1 } else { 0 }
  }
}

// Counts the hyphens that start a drawn branch's name, if they could be mistaken for a line.
pub fn Branch.first_hyphens(self, chars: Page) -> Int {
  proved require @is_on(chars)
  claim never panics
  claim 0 <= result <= chars.rows[@name.row].size - @name.column

  if not arms_of(chars.at(@mark.step(:right, @length))).right { return 0 }
  count = chars.count_while(@name, :right, char => char == '-')
  could_be_line = count > if chars.at(@name.step(:left)) == ' ' { longest_dash } else { 0 }
  if could_be_line and not takes_line(chars, @name.step(:right, count)) { count } else { 0 }
}

fn is_drawn(char: Char) -> Bool {
  not arms_of(char).is_empty() or (not is_typed(char) and pointing(char) is not none)
}

// Whether hyphens that end at the spot lead to an arrowhead, a real corner or another line.
fn takes_line(chars: Page, spot: Spot) -> Bool {
  proved require spot.is_within(one_scan_off)
  claim never panics

  char = chars.at(spot)
  if is_drawn(char) or head_at(chars, spot) is not none { return true }
  if char == '|' {
    return not is_text(chars.at(spot.step(:right)))
      or upright.any(way => has_stroke_or_plus(chars, spot, way))
  }

  if could_be_corner(chars, spot) and not starts_name(chars, spot) {
    return char == '+' or upright.any(way => has_wall_near(chars, spot.step(way)))
  }

  // It may be an arrow's label, as in "--yes-->".
  shaft = spot.step(:right, chars.count_while(spot, :right, is_text))
  length = chars.count_while(shaft, :right, is_horizontal)
  length >= 2 and head_at(chars, shaft.step(:right, length)) == :right
}

// Whether a line comes into the mark from the left, as in "init-+-cron".
pub fn is_fork(chars: Page, mark: Spot) -> Bool { is_horizontal(chars.at(mark.step(:left))) }

// Whether it has nothing just before it but indentation, other trunks or a comment's marks.
pub fn is_after_margin(chars: Page, mark: Spot) -> Bool {
  is_spaced = chars.at(mark.step(:left)) == ' '
  before = chars.at(mark.step(:left, 2))
  if is_spaced and (before == ' ' or is_wall(before)) { return true }
  if is_word(chars.at(mark.step(:left))) { return false }

  // A comment that starts with a word, or has no space after it, is known by the row above.
  for distance in 1..=mark.column {
    spot = mark.step(:left, distance)
    char = chars.at(spot)
    is_repeated = char == chars.at(spot.step(:up)) and char is not '"' | '\''
    if is_trunk_mark(char) or not (is_repeated or (is_spaced and not is_word(char))) {
      return false
    }
  }

  true
}

// These start a tree's last branch.
pub fn is_elbow_mark(char: Char) -> Bool { char is '`' | '\\' }

fn is_trunk_mark(char: Char) -> Bool {
  char is '+' | '|' | '│' | '╶' or is_elbow_mark(char) or (is_wall(char) and arms_of(char).right)
}

fn starts_line(chars: Page, mark: Spot) -> Bool {
  if not is_trunk_mark(chars.at(mark)) or not is_horizontal(chars.at(mark.step(:right))) {
    return false
  }

  before = chars.at(mark.step(:left))
  if is_horizontal(before) or is_wall(before) { return not is_elbow_mark(chars.at(mark)) }
  before == ' ' or is_after_margin(chars, mark)
}

fn branch_at(chars: Page, later: Branches, mark: Spot) -> Branch? {
  proved require are_on(chars, later) and starts_line(chars, mark)
  claim never panics
  claim if result is some(found) { found.mark == mark and found.is_on(chars) }

  length = chars.count_while(mark.step(:right), :right, is_horizontal)
  end = mark.step(:right, length + 1)
  if onward_branch(chars, later, end) is some(onward) {
    return Branch { mark, length, name: onward.name }
  }

  // Hyphens between a drawn branch and a name that touches them are part of the name.
  hyphens = chars.count_while(end.step(:left), :left, char => char == '-')
  if 0 < hyphens <= length and chars.at(end) != ' ' {
    shorter = Branch { mark, length: length - hyphens, name: end.step(:left, hyphens) }
    if shorter.first_hyphens(chars) > 0 and not is_title(chars, later, end) { return shorter }
  }

  // The line may end in an arrowhead, or turn down to its children as in "+-+ name".
  turns_down = is_plus_or_junction(chars.at(end))
    and (chars.at(end) != '+' or chars.at(end.step(:right)) == ' ')
    and has_children(chars, later, end)
  gap = if turns_down or head_at(chars, end) == :right { end.step(:right) } else { end }
  name = gap.step(:right, chars.count_while(gap, :right, char => char == ' '))
  branch = Branch { mark, length, name }
  is_quoted = opens_code_span(chars, mark)
    or (branch.looks_like_option(chars) and opens_quotation(chars, mark))
  if is_quoted or not starts_name(chars, name) or is_title(chars, later, name) { return none }
  branch
}

// Whether there's a branch under the corner, even after rows that have just its trunk.
fn has_children(chars: Page, later: Branches, corner: Spot) -> Bool {
  proved require corner.is_within(one_scan_off)
  claim never panics

  var spot = corner.step(:down)
  while chars.at(spot) is '|' | '│' and not later.has(spot) {
    decreases spot.room(:down)

    spot = spot.step(:down)
  }

  later.has(spot)
}

// With a wall above it, the place where a line carries on is the bottom of a box. But that may be
// the trunk of an earlier branch's children, if this one has children too.
fn onward_branch(chars: Page, later: Branches, spot: Spot) -> Branch? {
  proved require spot.is_within(one_scan_off)

  branch = try later.get(spot)
  is_under_wall = has_plain_wall(chars, spot, :up) or is_box_corner(chars, spot, :up, :left)
  if is_under_wall and not has_children(chars, later, spot) { none } else { branch }
}

// A name may start with a mark, as ".git" and "+page" do, unless that's a corner or an arrowhead.
fn starts_name(chars: Page, spot: Spot) -> Bool {
  claim if result { chars.at(spot) != ' ' }

  (char, next) = (chars.at(spot), chars.at(spot.step(:right)))
  if char is ' ' | '|' or not arms_of(char).is_empty() { return false }

  touches_line = is_horizontal(chars.at(spot.step(:left)))
  if touches_line and not is_text(next) and (char is '.' | '\'' or is_joint(chars, spot)) {
    return false
  }

  if char == '+' {
    is_on_line = has_bare_wall(chars, spot, :up) or has_bare_wall(chars, spot, :down)
    return not has_stroke(chars, spot, :right)
      and not (is_on_line and (touches_line or not is_text(next)))
  }

  if head_at(chars, spot) is some(heading) and heading.axis == :vertical {
    return not has_bare_wall(chars, spot, heading.opposite())
  }

  not (is_joint(chars, spot) and has_bare_wall(chars, spot, :up))
}

// Whether a vertical line comes to the spot, and not just a neighboring branch's mark or name.
fn has_bare_wall(chars: Page, spot: Spot, direction: Direction) -> Bool {
  has_plain_wall(chars, spot, direction)
    and not is_horizontal(chars.at(spot.step(direction).step(:right)))
}

// Whether the line resumes after the name and ends at a corner, as in "+-- Title --+".
fn is_title(chars: Page, later: Branches, name: Spot) -> Bool {
  for column in name.column + 1..chars.rows[name.row].size {
    spot = Spot { row: name.row, column }
    char = chars.at(spot)

    if char == '+' and is_past_floor(chars, spot) and has_bare_wall(chars, spot, :down) {
      return true
    }

    // With no wall to meet, as in "\---v---/", these marks aren't joints.
    closes_brace =
      char is '/' | '\'' and is_fork(chars, spot) and chars.at(spot.step(:right)) == ' '
    is_corner = closes_brace or is_joint(chars, spot) or is_missed_corner(chars, spot, :left)
    if is_wall(char) or is_corner or starts_line(chars, spot) {
      return is_fork(chars, spot) and onward_branch(chars, later, spot) is none
    }
  }

  false
}
