import ./legs

pub const first_planet = Planet.new(1)

// The tests of the screens use this too, to reach any place and season.
pub fn reign_at(
  cell: Cell,
  time: Minute,
  stores: Size = 1_000_000,
  vigor: legs.Vigor = legs.full_vigor,
) -> Reign {
  require first_planet.is_open(cell)

  var record = Chronicle.new(Cell { ..cell, column: 0 })
  for column in 1..=cell.column { record.note_arrival(Cell { ..cell, column }, 0) }
  Reign { ..Reign.new(first_planet), realm: kingdom.with_vigor(cell, vigor), record, time, stores }
}

// Returns a kingdom that's partway through a step, unless its way is barred.
pub fn under_way(column: globe.Column, row: globe.Row, time: u16) -> Reign {
  cell = Cell { column, row }
  var game =
    reign_at(if first_planet.is_open(cell) { cell } else { Cell { column, row: 0 } }, Int(time))
  for _ in 0..7 { game.pass_minute() }
  game
}

pub fn with_stores(game: Reign, stores: Size) -> Reign { Reign { ..game, stores } }

// Returns a finished reign of one step, from the seam in this row, for the tests of the annals.
pub fn fallen(time: Minute, sacks: Sacks, row: globe.Row = 0) -> Reign {
  cell = Cell { column: 1, row: 0 }
  var record = Chronicle.new(Cell { column: 0, row })
  record.note_arrival(cell, sacks)
  Reign { ..reign_at(cell, time, stores: 0), record }
}

fn Reign.cost_of_minute(edit self) -> Int {
  before = @stores
  @pass_minute()
  before - @stores
}

test "a camp is scorched by day, spared at dusk and frozen by night" {
  var game = reign_at(planet.start, 0), costs = List<Int>()
  game.obey(:camp)
  for _ in 0..sky.day { costs.push(game.cost_of_minute()) }
  expect costs[0] == 15 and costs[6 * 60] > 150 and costs[12 * 60] == 15 and costs[18 * 60] > 150
}

test "the same polar midnight is mild in summer and freezing in winter" {
  midnight = Cell { column: 12, row: 0 }
  var summer = reign_at(midnight, 2 * sky.day), winter = reign_at(midnight, 6 * sky.day)
  expect summer.cost_of_minute() == 38
  expect winter.cost_of_minute() > 54 + 150
}

test "frost bites partway through a step, even one across the seam" {
  column = each(20, 47)
  var game = reign_at(Cell { column, row: 0 }, 0)

  // Finds a time at which the cell is mild, and the frost line lies just west of it.
  while not 0 <= game.sun_height() - sky.frost_line < 10
      or sky.sun_height(game.realm.place(), game.time + 1) <= game.sun_height() {
    game.time += 1
  }

  for _ in 0..5 { game.pass_minute() }
  expect game.realm.cell.column == column
  expect sky.climate(sky.sun_height(game.realm.cell.center(), game.time)) is :mild
  expect game.cost_of_minute() > upkeep.appetite(game.time, false)
}

test "the reign ends with the last loaf, and then nothing changes" {
  var game = reign_at(planet.start, 0, stores: 31)
  game.pass_minute()
  expect game.stores == 1 and not game.is_over()
  game.pass_minute()
  expect game.is_over()
  ended = game
  game.obey(each(:camp, :steer(:north)))
  game.pass_minute()
  expect game == ended
}

// The model keeps every harvest in a list, and has its own copy of the rules in README.md.
test "the stores agree with a plain ledger" (seed: u8, orders: List<Order>) {
  var game = Reign { ..Reign.new(Planet.new(Int(seed))), stores: 10_000_000 }
  var ledger = game.stores, harvests = List<(Cell, Int)>()
  for order in orders.first_items(60) {
    game.obey(order)
    for _ in 0..90 {
      (from, place) = (game.realm.cell, game.realm.place())
      game.pass_minute()
      cell = game.realm.cell
      is_stubble = harvests.any(((field, time)) => field == cell and game.time - time < 1440)
      if cell != from and game.world.terrain(cell) is :field and not is_stubble {
        ledger += 1000 * [1, 1, 1, 2, 2, 3, 5, 6, 8, 9, 8, 6, 5, 3, 2, 2, 1, 1, 1][cell.row]
        harvests.push((cell, game.time))
      }

      ledger -= (30 + 4 * (game.time / 1440)) / if game.realm.place() == place { 2 } else { 1 }
      height = sky.sun_height(game.realm.place(), game.time)
      outside = max(-600 - height, height - 1680)
      if outside > 0 { ledger -= 30 + outside / 15 }
      expect game.stores == ledger
    }
  }
}

test "the chronicle accounts for every step, sack and minute" (orders: List<Order>) {
  var game = reign_at(Cell { column: 0, row: 0 }, 0, stores: 10_000_000)
  var route: List<Cell> = [game.realm.cell], sacks = 0, rest = 0, frost = 0, heat = 0
  for order in orders.first_items(60) {
    game.obey(order)
    for _ in 0..200 {
      place = game.realm.place()
      sacks += max(999 - game.cost_of_minute(), 0) / 1000
      if route.last() != game.realm.cell { route.push(game.realm.cell) }
      if game.realm.place() == place { rest += 1 }
      if game.sun_height() < -600 { frost += 1 }
      if game.sun_height() > 1680 { heat += 1 }
    }
  }

  entries = List.filled_by(game.record.lap_count(), lap => copy game.record.lap(lap)).join([])
  expect entries.map(entry => entry.cell) == route and game.record.harvest() == sacks
  expect entries.sum(entry => entry.minutes) == game.time
  expect entries.sum(entry => entry.rest_minutes) == rest
  expect entries.sum(entry => entry.frost_minutes) == frost
  expect entries.sum(entry => entry.heat_minutes) == heat
}

test "the sun gains on the freshest legs with each step along the equator" {
  for column in 0..48 {
    cell = Cell { column, row: 9 }
    if not first_planet.is_open(cell) or first_planet.step(cell, :west) is none { continue }

    // It sets out at sunrise, and takes 3 minutes longer than the dawn.
    var game = reign_at(cell, 30 * column)
    expect game.sun_height() == 0
    while game.realm.cell == cell { game.pass_minute() }
    expect 43 <= game.sun_height() <= 45
  }
}

test "the sun gains on a forced march too, with each step along the equator" {
  for column in 0..48 {
    cell = Cell { column, row: 9 }
    if not first_planet.is_open(cell) or first_planet.step(cell, :west) is none { continue }

    // It sets out at sunrise, and takes a minute longer than the dawn.
    var game = reign_at(cell, 30 * column)
    game.obey(:change_pace)
    while game.realm.cell == cell { game.pass_minute() }
    expect 14 <= game.sun_height() <= 15
  }
}
