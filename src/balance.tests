// Whole reigns, played by a robot, to check that the game rewards what the spec says it should.
import ./fields
import ./globe { Cell, Heading, Row }
import ./legs
import ./planet { Planet }
import ./reign { Reign }
import ./sky { Minute }
import ./upkeep

// The best way found so far to a cell ahead.
data Plan { first_row: Row, cell: Cell, time: Minute, worth: Int }

// The robot looks as far ahead as the screen marks the way, and values a minute at this many
// loaves.
const steps_planned = 10
const minute_worth = 100

fn Plan.extended(self, game: Reign, to: Cell, lowest_belt: Int) -> Plan {
  minutes = legs.step_minutes(@cell.row, to.row, game.realm.vigor)
  time = @time + minutes
  is_crop = game.world.terrain(to) is :field and game.crops.is_ripe(to, time)
  harvest = if is_crop { 1000 * fields.full_stock(to.row) } else { 0 }
  trespass = if globe.belt(to.row) < lowest_belt { 50_000 } else { 0 }
  cost = minutes * (minute_worth + 2 * upkeep.harm(sky.sun_height(to.center(), time))) + trespass
  Plan { ..self, cell: to, time, worth: @worth + harvest - cost }
}

fn best_row(game: Reign, lowest_belt: Int) -> Row {
  here = game.realm.cell
  var plans: List<Plan> = [Plan { first_row: here.row, cell: here, time: game.time, worth: 0 }]
  for step in 0..steps_planned {
    var best = Map<Row, Plan>()
    for plan in plans {
      for heading in Heading.all {
        to = game.world.step(plan.cell, heading) else continue
        var next = plan.extended(game, to, lowest_belt)
        if step == 0 { next.first_row = to.row }
        if best.get(to.row) is some(rival) and rival.worth >= next.worth { continue }
        best[to.row] = next
      }
    }

    plans = best.values()
  }

  plans.max_by(plan => plan.worth)?.first_row else panic("the planet has a dead end")
}

// Returns the days that the reign lasted, if the robot keeps `lowest_belt` rows from the equator.
fn days_reigned(seed: Int, lowest_belt: Int) -> Int {
  var game = Reign.new(Planet.new(seed))
  while not game.is_over() {
    if game.realm.stride is none {
      row = best_row(game, lowest_belt)
      while game.realm.course != row {
        game.obey(:steer(if row < game.realm.course { :north } else { :south }))
      }
    }

    game.obey(:march)
    game.pass_minute()

    // It camps when it has caught up with the night.
    while game.sun_height() < -4 * sky.degree and is_sun_rising(game) and not game.is_over() {
      game.obey(:camp)
      game.pass_minute()
    }
  }

  game.time / sky.day
}

fn is_sun_rising(game: Reign) -> Bool {
  sky.sun_height(game.realm.place(), game.time + 10) > game.sun_height()
}

test "a kingdom that nobody steers falls within two days" {
  var game = Reign.new(Planet.new(each(1..=5)))
  for _ in 0..2 * sky.day { game.pass_minute() }
  expect game.is_over()
}

test "diving to the equator keeps a kingdom for a year, and hiding near a pole doesn't" {
  set_time_limit(120s)
  seed = each(0, 1, 2)
  expect days_reigned(seed, lowest_belt: 0) >= 8
  expect days_reigned(seed, lowest_belt: 6) <= 2
}
