// The land: where the mountains, seas and fields are. It's made from a seed, and never changes.
import bytes { Bytes }
import random
import ./globe { Cell, Column, Heading, Row, columns, rows }

pub type Terrain = plain | field | ice | mountain | sea

// Every reign begins at the seam, at 32°N.
pub const start = Cell { column: 0, row: 5 }

// This many cells are clear from the start onward, so that the player has time to look around.
const clear_start = 6

// The chance that a plain is farmed, by belt.
const farmed_share = [0.55, 0.5, 0.45, 0.36, 0.3, 0.24, 0.2, 0.16, 0.1, 0.0]

type Land = [[Terrain; columns]; rows]

pub type Planet { land: Land }
  claim is_open_in(@land, start)
  // Nobody can walk into a place that has no way on.
  claim has_no_dead_end(@land)
  // There's always a short lap to be had, around either pole.
  claim has_icy_poles(@land)

pub Planet is Bytes

spec fn has_icy_poles(land: Land) -> Bool {
  every column in 0..48 { land[0][column] is :ice and land[18][column] is :ice }
}

spec fn has_no_dead_end(land: Land) -> Bool {
  every column in 0..columns {
    every row in 0..rows { not is_dead_end(land, Cell { column, row }) }
  }
}

pub fn Planet.terrain(self, cell: Cell) -> Terrain { @land[cell.row][cell.column] }

pub fn Planet.is_open(self, cell: Cell) -> Bool {
  claim result == (@terrain(cell) is not :mountain | :sea)

  is_open_in(@land, cell)
}

// Returns the cell that a step leads to, or none if the way is barred.
pub fn Planet.step(self, from: Cell, heading: Heading) -> Cell? { step_in(@land, from, heading) }

fn is_open_in(land: Land, cell: Cell) -> Bool {
  land[cell.row][cell.column] is :plain | :field | :ice
}

fn step_in(land: Land, from: Cell, heading: Heading) -> Cell? {
  to = try from.step(heading)
  if is_open_in(land, to) { to } else { none }
}

fn is_dead_end(land: Land, cell: Cell) -> Bool {
  is_open_in(land, cell)
    and step_in(land, cell, :northwest) is none
    and step_in(land, cell, :west) is none
    and step_in(land, cell, :southwest) is none
}

pub fn Planet.new(seed: Int) -> Planet {
  var rng = random.new(seed)
  loop {
    var land = draft_land(edit rng)
    while find_dead_end(land) is some(cell) {
      // The sea or the range that closes a pocket grows to fill it.
      land[cell.row][cell.column] = land[cell.row][(cell.column + 1) % columns]
    }

    if is_open_in(land, start) and is_worth_playing(land) { return Planet { land } }
  }
}

fn find_dead_end(land: Land) -> Cell? {
  claim if result is none { has_no_dead_end(land) }

  for column in 0..columns {
    for row in 0..rows {
      if is_dead_end(land, Cell { column, row }) { return Cell { column, row } }
    }
  }

  none
}

// Filling in pockets can wall off the tropics, a pole or the start, and such a planet is drawn
// again.
fn is_worth_playing(land: Land) -> Bool {
  for column in 0..columns {
    if column < clear_start and not is_open_in(land, Cell { column, row: start.row }) {
      return false
    }

    tropics = land[globe.equator - 3..=globe.equator + 3]
    if tropics.count(row => row[column] is :plain | :field) < 2 { return false }
  }

  // The way from one pole to the other crosses the equator.
  all_ground_leads_to(land, 0) and all_ground_leads_to(land, rows - 1)
}

// Says whether a kingdom can walk to a pole from anywhere, in as many laps as it takes.
fn all_ground_leads_to(land: Land, pole: Row) -> Bool {
  var leads = [[false; columns]; rows]
  leads[pole] = [true; columns]
  loop {
    var has_spread = false, is_any_left = false
    for column in reverse 0..columns {
      for row in 0..rows {
        cell = Cell { column, row }
        if leads[row][column] or not is_open_in(land, cell) { continue }
        leads[row][column] = Heading.all.any(heading => {
          cell.step(heading) is some(to) and leads[to.row][to.column]
        })

        if leads[row][column] { has_spread = true } else { is_any_left = true }
      }
    }

    if not has_spread { return not is_any_left }
  }
}

fn draft_land(edit rng: random.Rng) -> Land {
  var land: Land = [[:plain; columns]; rows]
  for row in 0..rows {
    for column in 0..columns {
      if rng.chance(farmed_share[globe.belt(row)]) { land[row][column] = :field }
    }
  }

  for _ in 0..7 { flood_sea(edit land, edit rng) }
  for _ in 0..13 { raise_range(edit land, edit rng) }
  land[0] = [:ice; columns]
  land[rows - 1] = [:ice; columns]
  land
}

// A sea is a few overlapping pools along a wandering line.
fn flood_sea(edit land: Land, edit rng: random.Rng) {
  var column = rng.below(columns), row = rng.below(rows)
  for _ in 0..rng.between(3, 7) {
    for (west, south) in [(0, 0), (-1, 0), (1, 0), (0, -1), (0, 1), (1, 1), (1, -1)] {
      paint(edit land, column + west, row + south, :sea)
    }

    column += rng.between(0, 2)
    row += rng.between(-1, 1)
  }
}

// A range runs from north to south, across the kingdom's way.
fn raise_range(edit land: Land, edit rng: random.Rng) {
  var column = rng.below(columns)
  top = rng.below(rows) - 1
  for row in top..top + rng.between(2, 4) {
    paint(edit land, column, row, :mountain)
    paint(edit land, column + 1, row, :mountain)
    column += rng.between(-1, 1)
  }
}

// Shapes wrap around the seam, and are cut off at the poles.
fn paint(edit land: Land, column: Int, row: Int, terrain: Terrain) {
  if 0 <= row < rows { land[row][column.floor_mod(columns)] = terrain }
}
