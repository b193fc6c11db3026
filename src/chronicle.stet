// The record of a reign: each cell that the kingdom reached, and how it fared from there.
import bytes { Bytes }
import ./fields { Sacks }
import ./globe { Cell, columns }
import ./sky { Climate }

// The minutes run from reaching this cell until reaching the next.
pub data Entry {
  cell: Cell,
  harvest: Sacks = 0,
  minutes: Size = 0,
  rest_minutes: Size = 0,
  frost_minutes: Size = 0,
  heat_minutes: Size = 0,
}

pub type Chronicle { pub readonly entries: List<Entry> }
  claim @entries.size > 0
  // Every lap starts at the seam, and has one entry for each column.
  claim every at in 0..@entries.size { @entries[at].cell.column == at % columns }

pub Chronicle is Bytes

pub fn Chronicle.new(start: Cell) -> Chronicle {
  require start.column == 0

  Chronicle { entries: [Entry { cell: start }] }
}

pub fn Chronicle.latest(self) -> Entry { @entries[@entries.size - 1] }

pub fn Chronicle.note_minute(edit self, is_resting: Bool, climate: Climate) {
  edit entry = @entries[@entries.size - 1]
  entry.minutes += 1
  if is_resting { entry.rest_minutes += 1 }
  match climate {
    :frost => entry.frost_minutes += 1
    :mild => {}
    :heat => entry.heat_minutes += 1
  }
}

pub fn Chronicle.note_arrival(edit self, cell: Cell, harvest: Sacks) {
  proved require cell.column == @entries.size % columns

  @entries.push(Entry { cell, harvest })
}

pub fn Chronicle.finished_laps(self) -> Size { (@entries.size - 1) / columns }

// This counts the lap that's under way.
pub fn Chronicle.lap_count(self) -> Size {
  // No entry is left out of the laps, and no lap is empty.
  claim 48 * (result - 1) < @entries.size <= 48 * result

  @finished_laps() + 1
}

// Laps are counted from 0.
pub fn Chronicle.lap(self, number: Size) -> [Entry] {
  require number < @lap_count()
  claim result.size == min(48, @entries.size - 48 * number)
  claim every column in 0..result.size { result[column] == @entries[48 * number + column] }

  @entries[number * columns..min((number + 1) * columns, @entries.size)]
}

pub fn Chronicle.harvest(self) -> Int { @entries.sum(entry => entry.harvest) }

test "a lap ends on coming back to the seam" {
  var record = Chronicle.new(Cell { column: 0, row: 5 })
  for column in 1..48 { record.note_arrival(Cell { column, row: 5 }, 2) }
  expect record.finished_laps() == 0 and record.lap(0).size == 48
  record.note_arrival(Cell { column: 0, row: 6 }, 6)
  expect record.finished_laps() == 1 and record.lap(0).size == 48 and record.harvest() == 100
  expect record.lap(1) == [Entry { cell: Cell { column: 0, row: 6 }, harvest: 6 }]
}
