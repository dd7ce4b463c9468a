// Puts right the junctions that one pass drew, when a later one draws the marks around them.
//
// A pass can't do that itself, since it can't tell them from junctions that the user drew.

import ./changes { is_drawn_from, may_draw }
import ./glyphs { Arms, arms_of, is_typed, pointing }
import ./junctions { junction_char, strands_arrowhead }
import ./marks { is_horizontal }
import ./plane { Direction, Page, Plane, Spot, on_page, sideways, upright }
import ./trees/branches { is_elbow_mark }

// The page as it was typed, and as it was before and after the latest pass.
pub data History { typed: read Page, before: read Page, after: read Page }

pub fn History.mended(self) -> Page {
  proved require is_drawn_from(@typed, @after)
  claim never panics
  claim is_drawn_from(@typed, result)

  var page = copy @after
  @after.each((spot, _) => {
    invariant is_drawn_from(@typed, page) and page.margin == ' ' and @keeps_rules(page)

    if not @is_junction(spot) { return }
    arms = Arms.toward(direction => @needs_arm(page, spot, direction))
    page.set(spot, @with_arms(page, spot, arms))
  })

  // Only now is it known how far each trunk goes.
  @after.each((spot, _) => {
    invariant is_drawn_from(@typed, page) and page.margin == ' ' and @keeps_rules(page)

    if @is_junction(spot) and @has_lost_parent(page, spot) {
      arms = Arms { ..arms_of(page.at(spot)), up: false }
      page.set(spot, @with_arms(page, spot, arms))
    }
  })

  // A plus sign that's drawn flat may now be a missed corner, so the next pass judges it again.
  @after.each((spot, char) => {
    invariant is_drawn_from(@typed, page) and page.margin == ' '

    is_flat_plus = @typed.at(spot) == '+' and page.at(spot) is '─' | '═' | '╴' | '╶'
    if is_flat_plus and (page.at(spot) != char or @has_new_wall_beside(page, spot)) {
      page.set(spot, '+')
    }
  })

  page
}

// Whether the same equals signs are drawn as after the latest pass.
spec fn History.keeps_rules(self, page: Plane<Char>) -> Bool {
  every spot: Spot { (page.at(spot) == '=') == (@after.at(spot) == '=') }
}

// Whether a pass has given it arms, other than as the plain line of a hyphen, an equals sign or a
// bar. Those keep their length even where they meet nothing.
fn History.is_junction(self, spot: Spot) -> Bool {
  (mark, char) = (@typed.at(spot), @after.at(spot))
  is_plain = (mark, char) is ('-', '─') | ('=', '═') | ('|', '│')
  arms_of(char) != arms_of(mark) and not arms_of(char).is_empty() and not is_plain
}

fn History.is_new(self, spot: Spot) -> Bool { @before.at(spot) != @after.at(spot) }

// Returns the character that the junction becomes, if it's given those arms.
fn History.with_arms(self, page: Plane<Char>, spot: Spot, arms: Arms) -> Char {
  proved require @is_junction(spot) and may_draw(@typed.at(spot), @after.at(spot))
  proved require may_draw(@typed.at(spot), page.at(spot)) and page.at(spot) != '='
  claim may_draw(@typed.at(spot), result) and result != '='
  claim if page.at(spot.step(:down)) == '▼' and arms_of(page.at(spot)).down { arms_of(result).down }

  if arms == arms_of(page.at(spot)) or arms.is_empty() { return page.at(spot) }
  char = junction_char(page, spot, @typed.at(spot), :drawn, arms)
  if strands_arrowhead(page, spot, arms_of(char)) { page.at(spot) } else { char }
}

fn History.needs_arm(self, page: Plane<Char>, spot: Spot, direction: Direction) -> Bool {
  next = spot.step(direction)
  has_arm = arms_of(@after.at(spot)).has(direction)
  if arms_of(page.at(next)).has(direction.opposite()) {
    has_changed = @is_new(spot) or @is_new(next)
    return has_arm or (has_changed and (@has_end(spot, direction) or @can_be_run_into(spot)))
  }

  if not is_typed(page.at(next)) and pointing(page.at(next)) is some(heading) {
    is_new_arrow = @is_new(next) or @is_new(next.step(heading.opposite()))
    return has_arm
      or (is_new_arrow and heading.axis == direction.axis and @has_end(spot, direction))
  }

  // A line still reaches a lone bar or hyphen that it runs into, until that has a line of its own.
  (across, stroke) = if direction.axis == :horizontal { (upright, '|') } else { (sideways, '-') }
  if @typed.at(spot) is '-' | '=' | '|'
      and @has_end(spot, direction)
      and @typed.at(next) == stroke {
    return has_arm
      and not across.any(end => @typed.at(next.step(end)) == stroke and @is_new(next.step(end)))
  }

  has_arm and not @is_new(next)
}

// Whether the mark that was typed has an end on that side.
fn History.has_end(self, spot: Spot, direction: Direction) -> Bool {
  match @typed.at(spot) {
    '-' | '=' => direction.axis == :horizontal
    '|' => direction.axis == :vertical
    // What's below the last branch belongs to the next one up the tree.
    mark if is_elbow_mark(mark) => direction != :down or arms_of(@after.at(spot)).left
    mark => is_typed(mark) or arms_of(mark).has(direction)
  }
}

// A line that lands on a hyphen beside a corner may have missed that corner.
fn History.can_be_run_into(self, spot: Spot) -> Bool {
  match @typed.at(spot) {
    '-' => sideways.all(side => is_horizontal(@typed.at(spot.step(side))))
    '=' => sideways.all(side => @typed.at(spot.step(side)) == '=')
    '|' | '│' => true
    else => false
  }
}

// Whether it reaches up to a name, and its trunk has just turned out to be one that doesn't.
fn History.has_lost_parent(self, page: Plane<Char>, top: Spot) -> Bool {
  proved require page.margin == ' ' and top.is_within(on_page)
  claim never panics

  above = page.at(top.step(:up))
  is_under_name = arms_of(above).is_empty() and above is not '▲' | '▼'
  if @typed.at(top) is not '+' | '|' or not arms_of(page.at(top)).up or not is_under_name {
    return false
  }

  var bottom = top, is_entered = false, has_grown = false
  while arms_of(page.at(bottom)).down and arms_of(page.at(bottom.step(:down))).up {
    decreases bottom.room(:down)

    bottom = bottom.step(:down)
    if arms_of(page.at(bottom)).left { is_entered = true }
    if @is_new(bottom) { has_grown = true }
  }

  if @has_lost_name(top) or (@typed.at(top) == '+' and @has_lost_name(bottom)) { return true }
  has_new_head = @is_new(bottom.step(:down)) and page.at(bottom.step(:down)) == '▼'
  ends_in_branch = arms_of(page.at(bottom)).right and not has_new_head
  (has_grown or has_new_head) and (is_entered or (@typed.at(top) == '+' and not ends_in_branch))
}

// Whether what passed for the branch's name, as in "|--+==+", has just been drawn as a rule.
fn History.has_lost_name(self, mark: Spot) -> Bool {
  length = @before.count_while(mark.step(:right), :right, char => arms_of(char).left)
  name = mark.step(:right, length + 1)
  equals = if @before.at(name) == '+' { name.step(:right) } else { name }
  @before.at(equals) == '=' and @is_new(equals)
}

fn History.has_new_wall_beside(self, page: Plane<Char>, corner: Spot) -> Bool {
  upright.any(vertical => sideways.any(side => {
    wall = corner.step(vertical).step(side)
    page.at(wall) == '│' and @before.at(wall) != '│'
  }))
}
