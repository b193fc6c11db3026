// What the fields hold, and when they grow back.
import bytes { Bytes }
import ./globe { Cell, Row }
import ./sky { Minute, day }

pub type Sacks = Int where 0 <= it <= 9

// A ripe field's stock, by belt.
const stocks: [Sacks; 10] = [9, 8, 6, 5, 3, 2, 2, 1, 1, 1]

pub fn full_stock(row: Row) -> Sacks {
  claim result >= 1

  stocks[globe.belt(row)]
}

pub proof fn equator_is_richest(row: Row) {
  claim row == globe.equator or full_stock(row) < full_stock(globe.equator)
}

// A field that isn't listed has never been reaped.
pub type Fields { pub readonly reaped_at: Map<Cell, Minute> }

pub Fields is Bytes

pub fn Fields.new() -> Fields { Fields { reaped_at: Map() } }

pub fn Fields.is_ripe(self, field: Cell, now: Minute) -> Bool {
  reaped = @reaped_at.get(field) else return true
  now - reaped >= day
}

// Takes a field's whole stock if it's ripe. Crossing its stubble doesn't delay the next crop.
pub fn Fields.reap(edit self, field: Cell, now: Minute) -> Sacks {
  claim if (old @reaped_at).get(field) is some(reaped) and now < reaped + 24 * 60 {
    result == 0 and identical(self, old self)
  } else {
    result == full_stock(field.row) and @reaped_at.get(field) == now
  }

  claim every other: Cell {
    other == field or @reaped_at.get(other) == (old @reaped_at).get(other)
  }

  if not @is_ripe(field, now) { return 0 }
  @reaped_at[field] = now
  full_stock(field.row)
}

test "a field yields everything once, and again only after a full day" {
  var fields = Fields.new()
  field = Cell { column: 0, row: 9 }
  expect fields.reap(field, 100) == 9
  expect fields.reap(field, 100) == 0
  expect fields.reap(Cell { column: 47, row: 9 }, 101) == 9
  expect fields.reap(field, 1539) == 0
  expect fields.reap(field, 1540) == 9
  expect fields.reap(field, 1541) == 0
  expect fields.reap(field, 1_000_000) == 9
}
