// One game: a kingdom on a planet, a minute at a time. It knows nothing of the screen.
import bytes { Bytes }
import ./chronicle { Chronicle, Entry }
import ./fields { Fields, Sacks }
import ./globe { Cell }
import ./kingdom { Kingdom, Side }
import ./planet { Planet }
import ./sky { Height, Minute }
import ./upkeep { loaves_per_sack }

const first_stores = 60 * loaves_per_sack

pub type Reign {
  pub readonly world: Planet,
  pub readonly realm: Kingdom,
  pub readonly crops: Fields,
  pub readonly record: Chronicle,
  pub readonly time: Minute = 0,
  // In loaves. There's no limit, so no part of a harvest is ever left behind.
  pub readonly stores: Size = first_stores,
}
  // The kingdom is never on a mountain or a sea, or stepping onto one.
  claim @realm.is_on_open_ground(@world)
  // The chronicle ends where the kingdom is.
  claim @record.latest().cell == @realm.cell
  // A barred kingdom has no course left over for the player to undo.
  claim if @realm.is_barred(@world) { @realm.course == @realm.cell.row }

pub Reign is Bytes

pub type Order = steer(Side) | camp | march | change_pace

pub fn Reign.new(take world: Planet) -> Reign {
  claim result.time == 0 and result.stores == 60 * 1000 and result.crops.reaped_at.is_empty()
  claim result.realm.vigor == 36 * 60 and result.realm.course == 5 and not result.realm.is_camped
  claim not result.realm.is_forced and result.realm.stride is none
  claim result.record.entries == [Entry { cell: Cell { column: 0, row: 5 } }]

  Reign {
    world,
    realm: Kingdom.new(planet.start),
    crops: Fields.new(),
    record: Chronicle.new(planet.start),
  }
}

pub fn Reign.is_over(self) -> Bool { @stores == 0 }

pub fn Reign.sun_height(self) -> Height { sky.sun_height(@realm.place(), @time) }

pub fn Reign.is_resting(self) -> Bool { @realm.is_camped or @realm.is_barred(@world) }

pub fn Reign.obey(edit self, order: Order) {
  claim @stores == old @stores and @time == old @time and identical(@crops, old @crops)
  claim @realm.cell == old @realm.cell and @realm.stride == old @realm.stride
  claim @record.entries == old @record.entries
  claim @world == old @world and @realm.vigor == old @realm.vigor

  claim if @stores == 0 {
    identical(self, old self)
  } else {
    rows_south = match order {
      :steer(:north) => -1
      :steer(:south) => 1
      :camp | :march | :change_pace => 0
    }

    @realm.course == @realm.course_kept(@world, (old @realm.course + rows_south).clamp(0, 18))
      and @realm.is_camped == (order is :camp)
      and @realm.is_forced == match order {
        :change_pace => not old @realm.is_forced
        :camp => false
        :steer(_) | :march => old @realm.is_forced
      }
  }

  // One order toward open ground always gets a barred kingdom moving.
  claim if @stores > 0 and (old @realm).is_barred(@world) and order is :steer(side) {
    row = @realm.cell.row + if side is :north { -1 } else { 1 }
    @is_resting() != kingdom.is_open_ahead(@world, @realm.cell, row)
  }

  if @is_over() { return }
  match order {
    :steer(side) => @realm.steer(@world, side)
    :camp => @realm.set_camped(true)
    :march => @realm.set_camped(false)
    :change_pace => @realm.change_pace()
  }
}

pub fn Reign.pass_minute(edit self) {
  claim if old @stores == 0 { identical(self, old self) } else { @time == old @time + 1 }

  // The stores gain only the harvest, and lose only a minute's food and what the sun spoils at the
  // place that the kingdom has now reached.
  claim if old @stores > 0 {
    @stores == max(
      0,
      old @stores
        + harvest_due(old self, self) * 1000
        - upkeep.appetite(@time, (old self).is_resting())
        - upkeep.harm(sky.sun_height(@realm.place(), @time)),
    )
  }

  // A field's day of recovery starts exactly when it yields.
  claim if harvest_due(old self, self) > 0 {
    @crops.reaped_at.get(@realm.cell) == @time
  } else {
    identical(@crops, old @crops)
  }

  claim every other: Cell {
    other == @realm.cell or @crops.reaped_at.get(other) == (old @crops).reaped_at.get(other)
  }

  // The kingdom never gains on the dawn at the equator, and outruns it near the poles.
  claim if old @stores == 0 or (old self).is_resting() {
    @realm.place() == (old @realm).place()
  } else {
    kingdom.is_fair_march((old @realm).place(), @realm.place(), (old @realm).is_quickened())
  }

  // Nothing but the land has a say in how the kingdom walks, so the walk can be foretold.
  claim if old @stores > 0 { @realm == (old @realm).a_minute_later(@world) }

  // Time changes no order, except that a barred kingdom drops its course and spent legs ease the
  // pace.
  claim if @realm.is_forced != old @realm.is_forced {
    old @realm.is_forced and old @realm.vigor < 120
  }

  claim @realm.is_camped == old @realm.is_camped
  claim @realm.course == @realm.course_kept(@world, old @realm.course)

  claim @world == old @world
  claim @realm.cell == old @realm.cell or kingdom.is_one_step_west(old @realm.cell, @realm.cell)

  // The chronicle gains one entry for each step, and the route that it has is never rewritten.
  claim @record.entries.size
    == old @record.entries.size + if @realm.cell == old @realm.cell { 0 } else { 1 }
  claim every at, entry in old @record.entries { @record.entries[at].cell == entry.cell }

  // The minute is written down once, as it was spent, against the cell that it began from.
  claim every at, entry in old @record.entries {
    if old @stores > 0 and at == old @record.entries.size - 1 {
      sun = sky.sun_height(@realm.place(), @time)
      has_one_more_minute(entry, @record.entries[at], (old self).is_resting(), sun)
    } else {
      @record.entries[at] == entry
    }
  }

  claim if @realm.cell != old @realm.cell {
    @record.latest() == Entry { cell: @realm.cell, harvest: harvest_due(old self, self) }
  }

  if @is_over() { return }
  @time += 1
  progress = @realm.pass_minute(@world)
  height = sky.sun_height(@realm.place(), @time)
  @record.note_minute(progress is :rested, sky.climate(height))

  var harvest: Sacks = 0
  if progress is :arrived {
    if @world.terrain(@realm.cell) is :field { harvest = @crops.reap(@realm.cell, @time) }
    @record.note_arrival(@realm.cell, harvest)
  }

  cost = upkeep.appetite(@time, progress is :rested) + upkeep.harm(height)
  @stores = max(@stores + harvest * loaves_per_sack - cost, 0)
}

spec fn has_one_more_minute(before: Entry, after: Entry, is_resting: Bool, sun: Height) -> Bool {
  after.harvest == before.harvest
    and after.minutes == before.minutes + 1
    and after.rest_minutes == before.rest_minutes + (if is_resting { 1 } else { 0 })
    and after.frost_minutes == before.frost_minutes + (if sun < -10 * 60 { 1 } else { 0 })
    and after.heat_minutes == before.heat_minutes + (if sun > 28 * 60 { 1 } else { 0 })
}

// A whole stock is due for stepping onto a field that has been left alone for 24 hours.
spec fn harvest_due(before: Reign, after: Reign) -> Int {
  cell = after.realm.cell
  if cell == before.realm.cell { 0 } else { before.stock_at(cell, after.time) }
}

pub spec fn Reign.stock_at(self, cell: Cell, time: Minute) -> Int {
  if @world.terrain(cell) is not :field { return 0 }
  if @crops.reaped_at.get(cell) is some(reaped) and time < reaped + 24 * 60 { return 0 }
  fields.full_stock(cell.row)
}
