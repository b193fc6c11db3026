const world = Planet.new(1)

pub fn with_vigor(cell: Cell, vigor: Vigor) -> Kingdom { Kingdom { ..Kingdom.new(cell), vigor } }

// Returns the minutes that it took.
fn Kingdom.finish_step(edit self) -> Int {
  for minutes in 1..100 {
    if @pass_minute(world) is :arrived { return minutes }
  }

  panic("the kingdom isn't moving")
}

test "left alone, the kingdom walks west until its way is barred" {
  var kingdom = Kingdom.new(planet.start)
  for _ in 0..sky.day { _ = kingdom.pass_minute(world) }
  expect kingdom.is_barred(world) and kingdom.cell.row == planet.start.row
  expect world.terrain(Cell { ..kingdom.cell, column: kingdom.cell.column + 1 }) is :mountain | :sea
}

test "a lap of the ice takes well under a day, and comes back across the seam" {
  var kingdom = Kingdom.new(Cell { column: 40, row: each(0, 18) }), minutes = 0
  for _ in 0..48 { minutes += kingdom.finish_step() }
  expect kingdom.cell.column == 40 and minutes < sky.day / 2
}

test "the kingdom moves a little each minute, with no jump at the seam" {
  var kingdom = Kingdom.new(Cell { column: 47, row: 0 })
  for _ in 0..30 {
    before = kingdom.place()
    _ = kingdom.pass_minute(world)
    expect 35 <= (kingdom.place().west - before.west).floor_mod(sky.full_turn) <= 45
  }

  expect kingdom.cell.column == 1
}

test "halfway through a veer, the kingdom is between the rows" {
  stride = Stride { to: Cell { column: 3, row: 8 }, minutes: 40, walked: 20 }
  kingdom = Kingdom { cell: Cell { column: 2, row: 9 }, stride, course: 8 }
  expect kingdom.place() == Place { west: 1125, north: 240 }
}

test "a camp holds the kingdom where it is, and steering breaks it" {
  var kingdom = Kingdom.new(planet.start)
  _ = kingdom.pass_minute(world)
  place = kingdom.place()
  kingdom.set_camped(true)
  expect kingdom.pass_minute(world) is :rested and kingdom.place() == place
  kingdom.steer(world, :north)
  expect kingdom.pass_minute(world) is :walked
}

test "the course stops at the edge of the map" {
  var kingdom = Kingdom.new(planet.start)
  for _ in 0..30 { kingdom.steer(world, :north) }
  expect kingdom.course == 0
  for _ in 0..30 { kingdom.steer(world, :south) }
  expect kingdom.course == 18
}

test "the kingdom takes the way that it shows" (turns: List<Side>) {
  var kingdom = Kingdom.new(planet.start)
  for side in turns { kingdom.steer(world, side) }
  for cell in kingdom.way_ahead(world, 60) {
    _ = kingdom.finish_step()
    expect kingdom.cell == cell
  }
}

test "a course that's changed during a step is shown and taken from the end of that step" {
  var kingdom = Kingdom.new(Cell { column: 46, row: 0 })
  _ = kingdom.pass_minute(world)
  kingdom.steer(world, :south)
  way = kingdom.way_ahead(world, 3)
  expect way.map(cell => (cell.column, cell.row)) == [(47, 0), (0, 1), (1, 1)]
  for cell in way {
    _ = kingdom.finish_step()
    expect kingdom.cell == cell
  }
}

test "a barred kingdom drops its course, so that one key turns it" {
  cells = globe.all_cells()
  corner = cells.first_where(cell => {
    world.is_open(cell) and cell.row > 3 and next_cell(world, cell, 0) is none
  })

  var kingdom = Kingdom { cell: corner else panic("this planet has no such corner"), course: 0 }
  expect kingdom.pass_minute(world) is :rested
  kingdom.steer(world, :south)
  expect kingdom.pass_minute(world) is :walked
}

test "marching slows the legs, and a few hours in camp restore them" {
  var kingdom = Kingdom.new(Cell { column: 0, row: 0 })
  expect kingdom.finish_step() == 11
  for _ in 0..200 { _ = kingdom.finish_step() }
  expect kingdom.vigor == 0 and kingdom.finish_step() == 12
  kingdom.set_camped(true)
  for _ in 0..4 * 60 { _ = kingdom.pass_minute(world) }
  kingdom.set_camped(false)
  expect kingdom.finish_step() == 11
}

// The minutes for a straight step, from the equator to a pole.
const fresh_minutes = [33, 33, 32, 30, 28, 25, 22, 19, 15, 11]
const spent_minutes = [39, 39, 38, 36, 33, 30, 26, 22, 17, 12]

test "every step that can be walked takes the time for its latitude, and 3 minutes more to veer" {
  (vigor, minutes) = each((36 * 60, fresh_minutes), (0, spent_minutes))
  for cell in globe.all_cells() {
    for course in max(cell.row - 1, 0)..=min(cell.row + 1, 18) {
      to = Cell { column: (cell.column + 1) % 48, row: course }
      if not world.is_open(cell) or not world.is_open(to) { continue }
      var kingdom = Kingdom { cell, course, vigor }
      veer = if course == cell.row { 0 } else { 3 }
      expect kingdom.finish_step() == minutes[(course - 9).abs()] + veer and kingdom.cell == to
    }
  }
}

test "every forced step takes three quarters of its time, but over 30 minutes at the equator" {
  vigor = each(120, 121, 18 * 60, 36 * 60)
  for cell in globe.all_cells() {
    for course in max(cell.row - 1, 0)..=min(cell.row + 1, 18) {
      to = Cell { column: (cell.column + 1) % 48, row: course }
      if not world.is_open(cell) or not world.is_open(to) { continue }
      var eased = Kingdom { cell, course, vigor }, forced = Kingdom { ..eased, is_forced: true }
      quickened = (3 * eased.finish_step() + 3) / 4
      minutes = if cell.row == 9 or course == 9 { max(quickened, 31) } else { quickened }
      expect forced.finish_step() == minutes and forced.cell == to
      expect forced.vigor == max(vigor - 120 - minutes, 0) and forced.is_forced
    }
  }
}

test "legs with under two hours left take an ordinary step, and stay eased once they've rested" {
  var kingdom = with_vigor(Cell { column: 0, row: 0 }, 119)
  kingdom.change_pace()
  expect kingdom.is_forced
  expect kingdom.finish_step() == 12 and kingdom.vigor == 119 - 12 and not kingdom.is_forced
  kingdom.vigor = legs.full_vigor
  expect kingdom.finish_step() == 11
}

test "a forced step is paid for once, however it's interrupted" {
  var kingdom = with_vigor(planet.start, 1000)
  kingdom.change_pace()
  _ = kingdom.pass_minute(world)
  match each(0..3) {
    0 => kingdom.set_camped(true)
    1 => kingdom.change_pace()
    else => kingdom.steer(world, :north)
  }

  kingdom.change_pace()
  expect 1 + kingdom.finish_step() == 24 and kingdom.vigor == 1000 - 120 - 24
}

test "a barred kingdom keeps its forced pace, and rests without paying" {
  var kingdom = Kingdom.new(planet.start)
  kingdom.change_pace()
  while not kingdom.is_barred(world) { _ = kingdom.pass_minute(world) }
  vigor = kingdom.vigor
  for _ in 0..10 { _ = kingdom.pass_minute(world) }
  expect kingdom.vigor == vigor + 100 and kingdom.is_forced
  kingdom.steer(world, :south)
  _ = kingdom.pass_minute(world)
  expect kingdom.vigor == vigor + 100 - 121 and kingdom.is_forced
}
