// The drawing characters, and what each one looks like.

import ./plane { Direction }

// The sides of its cell that a character's lines touch.
pub data Arms { up: Bool = false, down: Bool = false, left: Bool = false, right: Bool = false }

pub fn Arms.toward(has_arm: fn(Direction) -> Bool) -> Arms {
  Arms { up: has_arm(:up), down: has_arm(:down), left: has_arm(:left), right: has_arm(:right) }
}

pub fn Arms.has(self, direction: Direction) -> Bool {
  match direction {
    :up => @up
    :down => @down
    :left => @left
    :right => @right
  }
}

pub fn Arms.has_vertical(self) -> Bool { @up or @down }
pub fn Arms.has_horizontal(self) -> Bool { @left or @right }
pub fn Arms.is_empty(self) -> Bool { not @has_vertical() and not @has_horizontal() }

// True of a corner, a tee and a cross.
pub fn Arms.turns(self) -> Bool { @has_vertical() and @has_horizontal() }

// Returns the light drawing character with exactly these arms.
pub fn Arms.glyph(self) -> Char {
  claim arms_of(result) == self

  light_glyph(@up, @down, @left, @right)
}

table light_glyph(up: Bool, down: Bool, left: Bool, right: Bool) -> Char {
  false | false | false | false => ' '
  false | false | false | true  => '╶'
  false | false | true  | false => '╴'
  false | false | true  | true  => '─'
  false | true  | false | false => '╷'
  false | true  | false | true  => '┌'
  false | true  | true  | false => '┐'
  false | true  | true  | true  => '┬'
  true  | false | false | false => '╵'
  true  | false | false | true  => '└'
  true  | false | true  | false => '┘'
  true  | false | true  | true  => '┴'
  true  | true  | false | false => '│'
  true  | true  | false | true  => '├'
  true  | true  | true  | false => '┤'
  true  | true  | true  | true  => '┼'
}

// Returns the character with these arms that's double from side to side, and single up and down.
// Half a line has none, and nor does a wall.
pub fn Arms.double_glyph(self) -> Char? {
  claim (result is not none) == (@turns() or (@left and @right))
  claim if result is some(char) { arms_of(char) == self }

  double_rule_glyph(@up, @down, @left, @right)
}

table double_rule_glyph(up: Bool, down: Bool, left: Bool, right: Bool) -> Char? {
  false | false | true  | true  => '═'
  false | true  | false | true  => '╒'
  false | true  | true  | false => '╕'
  false | true  | true  | true  => '╤'
  true  | false | false | true  => '╘'
  true  | false | true  | false => '╛'
  true  | false | true  | true  => '╧'
  true  | true  | false | true  => '╞'
  true  | true  | true  | false => '╡'
  true  | true  | true  | true  => '╪'
  _     | _     | _     | _     => none
}

// True of what's on the keyboard, which is ASCII up to its last visible character. So of a line's
// mark or an arrowhead, it's true unless that's drawn already.
pub fn is_typed(char: Char) -> Bool { char <= '~' }

pub fn is_light(char: Char) -> Bool { char != ' ' and arms_of(char).glyph() == char }

// True of ═ and of the junctions that it makes with single walls.
pub fn is_double(char: Char) -> Bool { arms_of(char).double_glyph() == char }

// Knows the light, heavy, double, dashed and rounded lines. Any other character has no arms.
pub fn arms_of(char: Char) -> Arms {
  if char < '─' { return Arms {} }
  match char {
    '─' | '━' | '┄' | '┅' | '┈' | '┉' | '╌' | '╍' | '═' | '╼' | '╾' => Arms {
      left: true,
      right: true,
    }
    '│' | '┃' | '┆' | '┇' | '┊' | '┋' | '╎' | '╏' | '║' | '╽' | '╿' => Arms { up: true, down: true }
    '┌'..='┏' | '╒'..='╔' | '╭' => Arms { down: true, right: true }
    '┐'..='┓' | '╕'..='╗' | '╮' => Arms { down: true, left: true }
    '└'..='┗' | '╘'..='╚' | '╰' => Arms { up: true, right: true }
    '┘'..='┛' | '╛'..='╝' | '╯' => Arms { up: true, left: true }
    '├'..='┣' | '╞'..='╠' => Arms { up: true, down: true, right: true }
    '┤'..='┫' | '╡'..='╣' => Arms { up: true, down: true, left: true }
    '┬'..='┳' | '╤'..='╦' => Arms { down: true, left: true, right: true }
    '┴'..='┻' | '╧'..='╩' => Arms { up: true, left: true, right: true }
    '┼'..='╋' | '╪'..='╬' => Arms { up: true, down: true, left: true, right: true }
    '╴' | '╸' => Arms { left: true }
    '╵' | '╹' => Arms { up: true }
    '╶' | '╺' => Arms { right: true }
    '╷' | '╻' => Arms { down: true }
    else => Arms {}
  }
}

// These are ► and ◄, because many terminals show ▶ and ◀ as emoji that are two columns wide.
pub table drawn_head(direction: Direction) -> Char {
  :up    => '▲'
  :down  => '▼'
  :left  => '◄'
  :right => '►'
}

pub table typed_head(direction: Direction) -> Char {
  :up    => '^'
  :down  => 'v'
  :left  => '<'
  :right => '>'
}

// Returns where a character would point if it were an arrowhead.
pub fn pointing(char: Char) -> Direction? {
  match char {
    '^' | '▲' | '↑' => :up
    'v' | 'V' | '▼' | '↓' => :down
    '<' | '◄' | '◀' | '←' => :left
    '>' | '►' | '▶' | '→' => :right
    else => none
  }
}

claim every direction: Direction {
  pointing(drawn_head(direction)) == direction and pointing(typed_head(direction)) == direction
}
