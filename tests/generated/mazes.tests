// Builds diagrams whose lines are known, and draws each one both ways without the package's help.

import random
import redraw { Redrawn, to_drawn, to_typed }
import ../helpers/rows { doubled }

// A framed lattice, with some of its inner walls and floors missing.
data Maze { size: Int, has_floor: Set<(Int, Int)>, has_wall: Set<(Int, Int)> }

fn Maze.random(edit rng: random.Rng) -> Maze {
  size = 1 + rng.below(5)
  var maze = Maze { size, has_floor: Set(), has_wall: Set() }
  for line in 0..=size {
    for segment in 0..size {
      is_frame = line == 0 or line == size
      if is_frame or rng.below(3) > 0 { maze.has_floor.add((line, segment)) }
      if is_frame or rng.below(3) > 0 { maze.has_wall.add((segment, line)) }
    }
  }

  // Every plus sign gets a floor, since one that has none may be a label.
  for row in 1..size {
    for column in 1..size {
      if not maze.has_floor.has((row, column - 1)) { maze.has_floor.add((row, column)) }
    }
  }

  maze
}

fn Maze.junction(self, row: Int, column: Int) -> Char {
  arms = [
    @has_wall.has((row - 1, column)),
    @has_wall.has((row, column)),
    @has_floor.has((row, column - 1)),
    @has_floor.has((row, column)),
  ]

  var index = 0
  for has_arm in arms {
    index = index * 2 + (if has_arm { 1 } else { 0 })
  }

  " ╶╴─╷┌┐┬╵└┘┴│├┤┼".char_list()[index]
}

const labels: List<Text> = ["a-b ", "1+2 ", " v  ", "-5  ", "C++ ", "a|b ", "日本", "p->q", "    "]

fn Maze.picture(self, is_drawn: Bool) -> Text {
  (floor, wall) = if is_drawn { ("────", "│") } else { ("----", "|") }
  var text = ""
  for row in 0..=@size {
    for column in 0..=@size {
      text.push_char(if is_drawn { @junction(row, column) } else { '+' })
      text.add(if @has_floor.has((row, column)) { floor } else { "    " })
    }

    text.push('\n')
    if row == @size { break }
    for column in 0..=@size {
      text.add(if @has_wall.has((row, column)) { wall } else { " " })
      text.add(labels[(row * @size + column) % labels.size])
    }

    text.push('\n')
  }

  text
}

test "a maze converts exactly, in both directions" (seed: u32) {
  var rng = random.new(seed)
  maze = Maze.random(edit rng)
  (typed, drawn) = (maze.picture(false), maze.picture(true))
  expect to_drawn(typed) == Redrawn { text: drawn, near_misses: [] }

  // A plus sign on a straight line doesn't come back, so the typed texts may differ.
  expect to_typed(drawn).replace("日本", "").is_ascii()
  expect to_drawn(to_typed(drawn)).text == drawn
}

fn with_rules(picture: Str, rules: [Int]) -> Text {
  var rows = picture.lines().map(row => "{row}")
  for row in rules { rows[2 * row] = doubled(rows[2 * row]) }
  rows.join("\n")
}

test "a maze with double rules converts exactly, in both directions" (seed: u32) {
  var rng = random.new(seed)
  var maze = Maze.random(edit rng)
  rules = List.filled_by(maze.size + 1, row => row).filter(_ => rng.below(2) == 0)
  for row in rules {
    for column in 0..maze.size { maze.has_floor.add((row, column)) }
  }

  (typed, drawn) = (with_rules(maze.picture(false), rules), with_rules(maze.picture(true), rules))
  expect to_drawn(typed) == Redrawn { text: drawn, near_misses: [] }
  expect to_drawn(to_typed(drawn)).text == drawn
}
