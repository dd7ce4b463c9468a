// Places and directions on a page, and a table with a value for each place.

pub type Axis = horizontal | vertical

pub table Direction | axis: Axis  | rows: Int | columns: Int {
  up                | :vertical   | -1        | 0
  down              | :vertical   | 1         | 0
  left              | :horizontal | 0         | -1
  right             | :horizontal | 0         | 1
}

pub const sideways: [Direction; 2] = [:left, :right]
pub const upright: [Direction; 2] = [:up, :down]

pub fn Direction.opposite(self) -> Direction {
  match self {
    :up => :down
    :down => :up
    :left => :right
    :right => :left
  }
}

// A row and a display column, counted from 0. It may be off the page.
pub data Spot { row: Int, column: Int }

pub fn Spot.step(self, direction: Direction, distance: Int = 1) -> Spot {
  Spot { row: @row + direction.rows * distance, column: @column + direction.columns * distance }
}

// Rows may differ in length. Every spot beyond them has the value `margin`.
pub data Plane<T: Plain> { rows: List<List<T>>, margin: T }

// The character that shows in each column of each row. Everything off the page is blank.
pub type Page = Plane<Char> where it.margin == ' '

pub fn Plane.at(self, spot: Spot) -> T {
  row = @rows.get(spot.row) else return @margin
  row.get(spot.column) else @margin
}

pub fn Plane.set(edit self, spot: Spot, value: T) { @rows[spot.row][spot.column] = value }

// Visits every spot on the page, in reading order.
pub fn Plane.each(self, visit: fn(Spot, T)) {
  for row, values in @rows {
    for column, value in values { visit(Spot { row, column }, value) }
  }
}

// Returns a plane of the same shape that has one value everywhere.
pub fn filled_like<T: Plain, Value: Plain>(plane: Plane<T>, value: Value) -> Plane<Value> {
  Plane { rows: plane.rows.map(row => List.filled(row.size, value)), margin: value }
}

// Returns a plane of the same shape and margin, with a new value for each spot.
pub fn mapped<T: Plain>(plane: Plane<T>, value_at: fn(Spot) -> T) -> Plane<T> {
  var rows = List<List<T>>()
  for row, values in plane.rows {
    rows.push(List.filled_by(values.size, column => value_at(Spot { row, column })))
  }

  Plane { rows, margin: plane.margin }
}

// Counts the spots that match, from `first` up to one that doesn't or the edge of the page.
pub fn Plane.count_while(self, first: Spot, heading: Direction, matches: fn(T) -> Bool) -> Int {
  var count = 0
  while @contains(first.step(heading, count)) and matches(@at(first.step(heading, count))) {
    count += 1
  }

  count
}

fn Plane.contains(self, spot: Spot) -> Bool {
  @rows.get(spot.row) is some(row) and 0 <= spot.column < row.size
}
