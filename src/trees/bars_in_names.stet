// Tells the bars in a tree's names from the lines that they line up with.

import ../boxes { is_box_corner }
import ../corners { could_be_corner }
import ../draft { Draft }
import ../glyphs { arms_of }
import ../marks { has_plain_wall, has_stroke, has_wall_near, is_operator }
import ../plane { Direction, Page, Spot, one_scan_off, sideways, upright }
import ./branches { Branch, is_fork }

// The leftmost branch of each row that has one.
type FirstBranches = Map<Int, Branch>

spec fn are_within(chars: Page, firsts: FirstBranches) -> Bool {
  every _, branch in firsts { chars.contains(branch.mark) }
}

// The bar in "x|y" is no line, even if it ends at a branch or its name, or just beside one.
pub fn place_bars_in_names(edit draft: Draft) {
  claim never panics

  // Few texts have one, and in a large tree the search below takes a quarter of the time.
  if draft.branches.is_empty() or not has_operator(draft.chars) { return }

  var firsts = FirstBranches()
  for mark, branch in draft.branches {
    if not is_straight_through(draft, mark) { firsts[mark.row] = branch }
  }

  for mark, branch in draft.branches {
    if not could_be_in_tree(draft, branch) { continue }

    for distance in -1..=width(draft, branch) + 1 {
      for heading in upright {
        first = mark.step(:right, distance).step(heading)
        bars = operators_from(draft.chars, first, heading)
        last = bars.last() else continue
        if leads_to_line(draft, firsts, first, heading.opposite())
            or leads_to_line(draft, firsts, last, heading)
            or misses_corner(draft, firsts, first, heading.opposite(), last)
            or misses_corner(draft, firsts, last, heading, first) {
          continue
        }

        for bar in bars { draft.place(bar, :name) }
      }
    }
  }
}

fn has_operator(chars: Page) -> Bool {
  for row, line in chars.rows {
    for column, char in line {
      if char == '|' and is_operator(chars, Spot { row, column }) { return true }
    }
  }

  false
}

// True of the plus sign in "--+-- a", which is no branch once it's drawn.
fn is_straight_through(draft: Draft, mark: Spot) -> Bool {
  proved require draft.chars.contains(mark)
  claim never panics

  chars = draft.chars
  is_fork(chars, mark)
    and not upright.any(way => draft.branches.has(mark.step(way)) or has_stroke(chars, mark, way))
}

// A line may pass through a plus sign on its way to a label, and be no tree. "init-+-cron" is one.
fn could_be_in_tree(draft: Draft, branch: Branch) -> Bool {
  proved require branch.is_on(draft.chars)
  claim never panics

  chars = draft.chars
  has_trunk =
    draft.branches.has(branch.mark.step(:down)) or has_plain_wall(chars, branch.mark, :down)
  not is_fork(chars, branch.mark) or (has_trunk and branch.is_tight())
}

// Counts the columns of the branch and its name. One that leads on to another ends at that one.
fn width(draft: Draft, branch: Branch) -> Int {
  proved require branch.is_on(draft.chars)
  claim never panics
  claim result <= one_scan_off

  if draft.branches.has(branch.mark.step(:right, branch.length + 1)) { return branch.length + 1 }
  branch.name.column - branch.mark.column + branch.name_length(draft.chars)
}

// Returns the operators that line up from the spot on, or nothing if it's partway along them.
fn operators_from(chars: Page, first: Spot, heading: Direction) -> List<Spot> {
  claim never panics
  claim every bar in result { chars.contains(bar) }
  claim result.is_empty() or chars.contains(first)

  if not is_operator(chars, first) or is_operator(chars, first.step(heading.opposite())) {
    return []
  }

  var bars = List<Spot>(), spot = first
  while is_operator(chars, spot) {
    decreases spot.room(heading)

    bars.push(spot)
    spot = spot.step(heading)
  }

  bars
}

// A bar in line with a branch's mark is its trunk, unless it's in a name on its own row.
fn leads_to_line(draft: Draft, firsts: FirstBranches, bar: Spot, heading: Direction) -> Bool {
  proved require draft.chars.contains(bar)
  claim never panics

  beyond = bar.step(heading)
  if not draft.branches.has(beyond) { return draft.pieces.at(beyond).reaches(heading.opposite()) }
  not follows_name(firsts, bar) or (draft.chars.at(beyond) == '|' and is_fork(draft.chars, beyond))
}

// Whether the bars that end at this one are a misplaced line, which has a note beside it.
fn misses_corner(
  draft: Draft,
  firsts: FirstBranches,
  bar: Spot,
  heading: Direction,
  other_end: Spot,
) -> Bool {
  proved require draft.chars.contains(bar)
    and draft.chars.contains(other_end)
    and heading.axis == :vertical
  proved require are_within(draft.chars, firsts)
  claim never panics

  chars = draft.chars
  back = heading.opposite()
  sideways.any(side => {
    corner = bar.step(heading).step(side)
    is_corner = could_be_corner(chars, corner) or draft.branches.has(corner)
    if not is_corner or has_stroke(chars, corner, back) { return false }
    if sideways.any(floor => is_box_corner(chars, corner, back, floor)) { return true }
    if follows_name(firsts, bar) { return false }

    // Unless a line leads up to them, they may be in a root's name, or in one that has wrapped.
    starts_branch = draft.branches.has(corner) and not has_left_arm(chars, corner)
    is_under_root = heading == :down and starts_tree(chars, firsts, corner)
    has_wall_near(chars, other_end.step(back)) or not (starts_branch or is_under_root)
  })
}

fn follows_name(firsts: FirstBranches, bar: Spot) -> Bool {
  firsts.get(bar.row) is some(branch) and branch.name.column < bar.column
}

// Whether the spot follows a branch that no line comes to.
fn starts_tree(chars: Page, firsts: FirstBranches, spot: Spot) -> Bool {
  proved require are_within(chars, firsts)
  claim never panics

  branch = firsts.get(spot.row) else return false
  branch.mark.column < spot.column
    and not has_left_arm(chars, branch.mark)
    and not has_plain_wall(chars, branch.mark, :up)
}

fn has_left_arm(chars: Page, mark: Spot) -> Bool {
  is_fork(chars, mark) or arms_of(chars.at(mark)).left
}
