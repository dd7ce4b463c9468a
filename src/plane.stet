// Places and directions on a page, and a table with a value for each place.

pub type Axis = horizontal | vertical

pub table Direction | axis: Axis  | rows: Int | columns: Int {
  up                | :vertical   | -1        | 0
  down              | :vertical   | 1         | 0
  left              | :horizontal | 0         | -1
  right             | :horizontal | 0         | 1
}

pub const sideways: [Direction; 2] = [:left, :right]
pub const upright: [Direction; 2] = [:up, :down]

pub fn Direction.opposite(self) -> Direction {
  match self {
    :up => :down
    :down => :up
    :left => :right
    :right => :left
  }
}

// A row and a display column, counted from 0. It may be off the page.
pub data Spot { row: Int, column: Int }

pub fn Spot.step(self, direction: Direction, distance: Int = 1) -> Spot {
  Spot { row: @row + direction.rows * distance, column: @column + direction.columns * distance }
}

// Bounds on how far off the page a spot may be, which only show the prover that no step overflows.
// They differ because a function that steps on from its spot hands its helpers one that's further
// out. Each is twice the one before, which leaves room for a scan along the largest page.
pub const on_page = 1 << 48  // No list is longer, so no page has more rows or columns.
pub const beside_page = 2 * on_page
pub const one_scan_off = 2 * beside_page
pub const two_scans_off = 2 * one_scan_off

// Whether both of its numbers are that close to 0.
pub spec fn Spot.is_within(self, limit: Int) -> Bool {
  -limit <= @row <= limit and -limit <= @column <= limit
}

// How many steps it could take that way before it's off the largest page. Scans end by using it up.
pub spec fn Spot.room(self, heading: Direction) -> Int {
  steps = match heading {
    :up => @row + 1
    :down => Size.max_items() - @row
    :left => @column + 1
    :right => Size.max_items() - @column
  }

  max(steps, 0)
}

// Rows may differ in length. Every spot beyond them has the value `margin`.
pub data Plane<T: Plain> { rows: List<List<T>>, margin: T }

// The character that shows in each column of each row. Everything off the page is blank.
pub type Page = Plane<Char> where it.margin == ' '

pub fn Plane.at(self, spot: Spot) -> T {
  row = @rows.get(spot.row) else return @margin
  row.get(spot.column) else @margin
}

pub fn Plane.set(edit self, spot: Spot, value: T) {
  claim has_same_shape(old self, self) and identical(@margin, old @margin)
  claim every other: Spot {
    identical(@at(other), if other == spot { value } else { (old self).at(other) })
  }

  @rows[spot.row][spot.column] = value
}

pub spec fn has_same_shape<A: Plain, B: Plain>(first: Plane<A>, second: Plane<B>) -> Bool {
  first.rows.size == second.rows.size
    and every row in 0..first.rows.size { first.rows[row].size == second.rows[row].size }
}

// Visits every spot on the page, in reading order.
pub fn Plane.each(self, visit: fn(Spot, T)) {
  for row, values in @rows {
    for column, value in values { visit(Spot { row, column }, value) }
  }
}

// Returns a plane of the same shape that has one value everywhere.
pub fn filled_like<T: Plain, Value: Plain>(plane: Plane<T>, value: Value) -> Plane<Value> {
  claim has_same_shape(plane, result) and identical(result.margin, value)
  claim every spot: Spot { identical(result.at(spot), value) }

  Plane { rows: plane.rows.map(row => List.filled(row.size, value)), margin: value }
}

// Counts the spots that match, from `first` up to one that doesn't or the edge of the page.
pub fn Plane.count_while(self, first: Spot, heading: Direction, matches: fn(T) -> Bool) -> Int {
  claim never panics

  var count = 0
  while @contains(first.step(heading, count)) and matches(@at(first.step(heading, count))) {
    decreases Size.max_items() - count
    invariant 0 <= count <= Size.max_items() and (count == 0 or @contains(first))
    invariant every distance in 0..count {
      @contains(first.step(heading, distance)) and matches(@at(first.step(heading, distance)))
    }

    count += 1
  }

  count
}

pub fn Plane.contains(self, spot: Spot) -> Bool {
  @rows.get(spot.row) is some(row) and 0 <= spot.column < row.size
}
