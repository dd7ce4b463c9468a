// Reads a text as a terminal shows it, without the package's help.

import redraw { NearMiss, Position }
import unicode

// A row and a display column, counted from 1.
pub data Place { row: Int, column: Int }

pub fn Place.of(position: Position) -> Place {
  Place { row: position.row, column: position.column }
}

// What a rule says of an arm or a near miss. Some shapes could fairly be read either way.
pub type Verdict = needed | allowed | wrong

// A side of a cell, with the characters that have an arm on it.
pub table Side | rows: Int | columns: Int | with_arm: Str {
  up           | -1        | 0            | "│└┘├┤┴┼╵"
  down         | 1         | 0            | "│┌┐├┤┬┼╷"
  left         | 0         | -1           | "─┐┘┤┬┴┼╴"
  right        | 0         | 1            | "─┌└├┬┴┼╶"
}

pub const sideways: [Side; 2] = [:left, :right]
pub const upright: [Side; 2] = [:up, :down]

pub table opposite(side: Side) -> Side {
  :up    => :down
  :down  => :up
  :left  => :right
  :right => :left
}

pub fn Place.go(self, side: Side, distance: Int = 1) -> Place {
  Place { row: @row + side.rows * distance, column: @column + side.columns * distance }
}

// A wide grapheme is in both of its columns, and a tab is a space in each of its own. `starts` has
// the place where each grapheme begins, even one with no width.
pub data Page { rows: List<List<Str>>, starts: List<Place> }

pub fn Page.of(text: Str) -> Page {
  var rows = List<List<Str>>(), starts = List<Place>()
  for line in text.split('\n') {
    var row = List<Str>()
    for grapheme in unicode.graphemes(line) {
      starts.push(Place { row: rows.size + 1, column: row.size + 1 })
      if grapheme == "\t" {
        row.grow_by(8 - row.size % 8, " ")
      } else {
        row.grow_by(unicode.display_width(grapheme), grapheme)
      }
    }

    rows.push(row)
  }

  Page { rows, starts }
}

pub fn Page.at(self, place: Place) -> Str {
  row = @rows.get(place.row - 1) else return " "
  row.get(place.column - 1) else " "
}

// Returns them in reading order.
pub fn Page.places(self) -> List<Place> {
  var places = List<Place>()
  for index, row in @rows {
    for column in 1..=row.size { places.push(Place { row: index + 1, column }) }
  }

  places
}

pub fn Page.has_arm(self, place: Place, side: Side) -> Bool { side.with_arm.contains(@at(place)) }

pub fn Page.is_line(self, place: Place) -> Bool { Side.all.any(side => @has_arm(place, side)) }

pub fn Page.is_junction(self, place: Place) -> Bool { "┌┐└┘├┤┬┴┼".contains(@at(place)) }

pub fn Page.is_word(self, place: Place) -> Bool {
  @at(place).char_list().any(char => unicode.is_letter(char) or unicode.is_digit(char))
}

// Whether a drawn line comes up to the place from that side.
pub fn Page.is_met(self, place: Place, side: Side) -> Bool {
  @has_arm(place.go(side), opposite(side))
}

pub fn Page.pointing(self, place: Place) -> Side? {
  match @at(place) {
    "▲" => :up
    "▼" => :down
    "◄" => :left
    "►" => :right
    else => none
  }
}

// These return what's to the left and to the right of the place.
pub fn Page.start_of_row(self, place: Place) -> Text {
  @rows[place.row - 1][..place.column - 1].join("")
}

pub fn Page.rest_of_row(self, place: Place) -> Text {
  @rows[place.row - 1][place.column..].join("")
}

// What went into `to_drawn`, and what came out.
pub data Pages { before: Page, after: Page, near_misses: List<NearMiss> }

pub fn Pages.changes(self) -> List<Place> {
  @before.places().filter(place => @before.at(place) != @after.at(place))
}

pub fn Pages.is_missed(self, corner: Place) -> Bool {
  @near_misses.any(miss => Place.of(miss.corner) == corner)
}
