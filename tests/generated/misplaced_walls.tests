// Builds boxes that have a wall one column off, among titles, notes and other lines. Their near
// misses and their drawing are known without the package's help.

import random
import redraw { NearMiss, to_drawn }
import ../helpers/choices { pick }
import ../helpers/expectations { near_miss }
import ../helpers/rows { undoubled }

// A corner's arms, as the sum of 8 for up, 4 for down, 2 for left and 1 for right, pick its
// character. One that doesn't turn has lost its wall, and stays typed.
const junctions = "+++++┌┐┬+└┘┴+├┤┼"

const labels: List<Text> = ["", "a", "parser"]
const notes: List<Text> = ["", "slow", "a note"]

// The lines that leave a corner. Each is written outward from a box's right side.
data Exit { sideways: Text, is_upright: Bool }

const exits: List<Text> = ["", "", "--> out", "-- out", "-----", "--+-- out"]

// `slips` says how far each row's walls are to the right of their corners.
data Frame {
  floors: [Text; 2],
  exits: [Exit; 4],
  slips: List<(Int, Int)>,
  rows: List<(Text, Text, Text)>,
}

// The width of what's left of the box.
const margin = 12

fn floor(edit rng: random.Rng, width: Int) -> Text {
  if rng.below(2) == 0 { return "-".repeat(width) }
  gaps = [pick(edit rng, ["", " "]), pick(edit rng, ["", " "])]
  title = gaps[0] + pick(edit rng, ["app", "my-app", "8 bits"]) + gaps[1]
  short = "-".repeat(1 + rng.below(3))
  if rng.below(2) == 0 {
    (short + title).pad_end(width, '-')
  } else {
    (title + short).pad_start(width, '-')
  }
}

fn exit(edit rng: random.Rng) -> Exit {
  Exit { sideways: pick(edit rng, exits), is_upright: rng.below(4) == 0 }
}

fn Frame.random(edit rng: random.Rng) -> Frame {
  (width, height, step) = (15 + rng.below(2), 1 + rng.below(3), pick(edit rng, [-1, 1]))
  slip = pick(edit rng, [(step, 0), (0, step), (step, step)])
  only_row = pick(edit rng, [none, 0, height - 1])
  Frame {
    floors: [floor(edit rng, width), floor(edit rng, width)],
    exits: [exit(edit rng), exit(edit rng), exit(edit rng), exit(edit rng)],
    slips: List.filled_by(height, row => if row == (only_row else row) { slip } else { (0, 0) }),
    rows: List.filled_by(
      height,
      _ => (pick(edit rng, notes), pick(edit rng, labels), pick(edit rng, notes)),
    ),
  }
}

fn Frame.width(self) -> Int { @floors[0].size }

// Level 0 is the top of the box, and level 1 is its bottom.
fn Frame.slips_at(self, level: Int) -> [Int; 2] {
  (left, right) = @slips[level * (@slips.size - 1)]
  [left, right]
}

fn Frame.corner(self, level: Int, side: Int) -> Char {
  exit = @exits[2 * level + side]
  (inward, outward) = if level == 0 { (4, 8) } else { (8, 4) }
  wall = if @slips_at(level)[side] == 0 { inward } else { 0 }
  line = if exit.is_upright { outward } else { 0 }
  floors = if exit.sideways == "" { 1 + side } else { 3 }
  junctions.char_list()[wall + line + floors]
}

fn Frame.floor_row(self, level: Int, is_drawn: Bool) -> Text {
  (left, right) = (@exits[2 * level].sideways, @exits[2 * level + 1].sideways)
  mirrored = left.char_list().reversed().map(char => "{char}").join("").replace(">", "<")
  (before, floor) = (mirrored.pad_start(margin), @floors[level])
  if not is_drawn { return "{before}+{floor}+{right}" }
  "{drawn(before)}{@corner(level, 0)}{drawn(floor)}{@corner(level, 1)}{drawn(right)}"
}

fn drawn(line: Str) -> Text {
  var text: Text = line
  for (was, now) in [("+", "─"), ("-", "─"), ("my─app", "my-app"), ("<", "◄"), (">", "►")] {
    text = text.replace(was, now)
  }

  text
}

fn Frame.exit_row(self, level: Int) -> Text {
  marks = [0, 1].map(side => if @exits[2 * level + side].is_upright { "|" } else { " " })
  "{" ".repeat(margin)}{marks[0]}{" ".repeat(@width())}{marks[1]}"
}

// The label runs from one wall to the other, so that a wall may have text on both sides.
fn Frame.wall_row(self, index: Int) -> Text {
  ((left, right), (before, label, after)) = (@slips[index], @rows[index])
  inside = label + label.pad_start(@width() + right - left - 2 - label.size)
  "{"{before} ".pad_start(margin + left)}| {inside} | {after}"
}

// Its bars are left typed, since a misplaced wall is drawn only if it's plainly a line.
fn Frame.picture(self, is_drawn: Bool) -> Text {
  caption = "{" ".repeat(margin)}Caption{@exit_row(0)[margin + 7..]}"
  above: List<Text> = [@exit_row(0), if @exits[0].is_upright { @exit_row(0) } else { caption }]
  walls = List.filled_by(@rows.size, index => @wall_row(index))
  (top, bottom) = (@floor_row(0, is_drawn), @floor_row(1, is_drawn))
  (above + [top] + walls + [bottom, @exit_row(1), @exit_row(1)]).join("\n")
}

fn Frame.near_misses(self) -> List<NearMiss> {
  var misses = List<(Int, Int, Int, Int)>()
  for level, (end, corner) in [(4, 3), (3 + @rows.size, 4 + @rows.size)] {
    for side, column in [margin + 1, margin + @width() + 2] {
      slip = @slips_at(level)[side]
      if slip != 0 { misses.push((end, column + slip, corner, column)) }
    }
  }

  misses.sorted().map(miss => near_miss((miss.0, miss.1), (miss.2, miss.3)))
}

test "a wall that's one column off is pointed out and never joined, whatever is around it" (
  seed: u32,
) {
  set_time_limit(120s)
  var rng = random.new(seed)
  for _ in 0..20 {
    frame = Frame.random(edit rng)
    typed = frame.picture(false)
    redrawn = to_drawn(typed)

    // The typed text is here so that a failure shows it.
    expect (typed, redrawn.text.replace("│", "|"), redrawn.near_misses)
      == (typed, frame.picture(true), frame.near_misses())
  }
}

test "a wall that's one column off is pointed out in a box whose floors are double" (seed: u32) {
  set_time_limit(120s)
  var rng = random.new(seed)
  for _ in 0..20 {
    var frame = Frame.random(edit rng)
    frame.floors = ["=".repeat(frame.width()), "=".repeat(frame.width())]
    typed = frame.picture(false)
    redrawn = to_drawn(typed)
    expect (typed, undoubled(redrawn.text).replace("│", "|"), redrawn.near_misses)
      == (typed, frame.picture(true).replace("=", "─"), frame.near_misses())
  }
}
