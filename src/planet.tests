import ./fields

fn count_of(planet: Planet, terrain: Terrain) -> Int {
  planet.land.sum(row => row.count(each => each == terrain))
}

test "a planet has seas, mountains and fields, and open ice at both poles" (seed: Int) {
  planet = Planet.new(seed)
  expect count_of(planet, :sea) > 0 and count_of(planet, :mountain) > 0
  expect count_of(planet, :field) > 100
  expect planet.land[0] == [:ice; columns] and planet.land[rows - 1] == [:ice; columns]
}

test "all open ground has open ground to its west" (seed: Int) {
  land = Planet.new(seed).land
  for row in 0..rows {
    for column in 0..columns {
      if land[row][column] is :mountain | :sea { continue }
      beside = land[max(row - 1, 0)..min(row + 2, rows)]
      expect beside.any(next => next[(column + 1) % 48] is not :mountain | :sea)
    }
  }
}

test "a seed always makes the same planet, and another seed doesn't" {
  expect Planet.new(7) == Planet.new(7) and Planet.new(7) != Planet.new(8)
}

// Returns the rows that a kingdom can walk to from a cell, in any number of laps.
fn rows_reached(planet: Planet, from: Cell) -> Set<Row> {
  var seen = Set.of([from]), waiting: List<Cell> = [from]
  while waiting.pop() is some(cell) {
    for heading in globe.Heading.all {
      to = planet.step(cell, heading) else continue
      if not seen.has(to) {
        seen.add(to)
        waiting.push(to)
      }
    }
  }

  Set.of(seen.map(cell => cell.row))
}

// A walk with no dead end comes to the seam, so a trap would have to include a cell there.
fn Planet.has_no_trap(self) -> Bool {
  for row in 0..rows {
    cell = Cell { column: 0, row }
    if @is_open(cell) and rows_reached(self, cell).size < rows { return false }
  }

  true
}

test "the equator and both poles can be reached from anywhere" (seed: Int) {
  expect Planet.new(seed).has_no_trap()
}

// The first draft of 7214 has no way from the start to the equator, and 2881's has none to the
// south pole. On 3525's, a kingdom that goes to the north pole can never come back to the tropics.
test "a planet that has a wall all the way around it is drawn again" {
  expect Planet.new(each(293, 1096, 2881, 3525, 7214)).has_no_trap()
}

test "over 40 planets, a row has more to reap the nearer it is to the equator" {
  var sacks = [0; rows]
  for seed in 0..40 {
    land = Planet.new(seed).land
    for row in 0..rows {
      sacks[row] += fields.full_stock(row) * land[row].count(terrain => terrain is :field)
    }
  }

  for row in 0..9 {
    expect sacks[row] < sacks[row + 1] and sacks[18 - row] < sacks[17 - row]
  }
}
