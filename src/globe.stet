// The grid that the planet is divided into, and how a step moves across it.
import ./sky { Place, degree, full_turn }

pub const columns = 48
pub const rows = 19
pub const equator = rows / 2

pub const column_width = full_turn / columns
pub const row_height = 8 * degree

// Columns count westward from the seam, and rows southward from 72°N.
pub type Column = Int where 0 <= it < columns
pub type Row = Int where 0 <= it < rows

// How many rows lie between a row and the equator.
pub type Belt = Int where 0 <= it <= equator

pub data Cell { column: Column, row: Row }

// These are the only ways to walk, so every step leads one column west.
pub type Heading = northwest | west | southwest

pub fn belt(row: Row) -> Belt { (row - equator).abs() }

pub fn latitude(row: Row) -> Int { (equator - row) * row_height }

pub fn Cell.center(self) -> Place {
  Place { west: @column * column_width, north: latitude(@row) }
}

// Returns the cell that a step leads to, or none if it would leave the top or bottom of the map.
pub fn Cell.step(self, heading: Heading) -> Cell? {
  rows_south = match heading {
    :northwest => -1
    :west => 0
    :southwest => 1
  }

  Cell { column: (@column + 1) % columns, row: try Row.of(@row + rows_south) }
}

test "a step wraps at the seam, and stops at the poles" {
  expect Cell { column: 47, row: 3 }.step(:southwest) == Cell { column: 0, row: 4 }
  expect Cell { column: 5, row: 0 }.step(:northwest) is none
  expect Cell { column: 5, row: 18 }.step(:southwest) is none
}
