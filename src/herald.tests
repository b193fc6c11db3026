// What the herald says, from the most pressing thing to the least, and then the paused line.
import random
import ./globe { Cell, Column, Row }
import ./kingdom { Side }
import ./reign { Order, first_planet, reign_at, under_way, with_stores }
import ./testing/controls { down, up }
import ./testing/lines { frame_of, line_of }
import ./testing/player { Player, paused }
import ./view

with view

fn news(game: Reign) -> Text { most_pressing(game, Plight.new(game)) }

// ## What playing on shows to be true

fn gets_moving(barred: Reign, side: Side) -> Bool {
  var game = barred
  game.obey(:steer(side))
  game.pass_minute()
  game.realm.place() != barred.realm.place()
}

fn steering_advice(game: Reign) -> Text {
  sides = Side.all.filter(side => gets_moving(game, side)).map(side => side.name).join(" or ")
  "Steer {sides}."
}

fn barred_words(game: Reign) -> Text { "The way is barred! {steering_advice(game)}" }

// Returns safe kingdoms at any place, hour and season, with any legs, pace and course. Some are in
// camp, some are barred, and some will starve in the next minute.
fn safe_reigns(seed: u32) -> List<Reign> {
  var rng = random.new(seed), games = List<Reign>()
  while games.size < 40 {
    cell = Cell { column: rng.below(48), row: rng.below(19) }
    if not first_planet.is_open(cell) { continue }
    var game = reign_at(cell, rng.below(16 * 1440), vigor: rng.below(36 * 60 + 1))
    side = Side.all[rng.below(2)]
    for _ in 0..rng.below(6) { game.obey(:steer(side)) }
    if rng.chance(0.3) { game.obey(:change_pace) }
    for _ in 0..rng.below(45) { game.pass_minute() }
    if rng.chance(0.2) { game.obey(:change_pace) }
    if rng.chance(0.3) { game.obey(:camp) }
    if rng.chance(0.3) { game = with_stores(game, 1) }
    if -600 <= game.sun_height() <= 1680 { games.push(game) }
  }

  games
}

// Plays on for two hours with no keys, and with stores that will last. Returns what first spoils
// them, and after how many minutes.
fn first_spoiling(start: Reign) -> (Text, Int)? {
  var game = with_stores(start, 1_000_000)
  for minutes in 1..=120 {
    game.pass_minute()
    if game.sun_height() < -600 { return ("Frost", minutes) }
    if game.sun_height() > 1680 { return ("Heat", minutes) }
  }

  none
}

// Returns the warning and the advice that playing on shows to be due.
fn due_warning(game: Reign) -> Text? {
  (harm, minutes) = try first_spoiling(game)
  (order, advice) = if game.realm.is_camped {
    (Order.march, " March on.")
  } else {
    (:camp, " Camp.")
  }

  var advised = game
  advised.obey(order)
  is_spoiled = first_spoiling(advised) is some((_, first)) and first <= minutes
  "{harm} in {minutes / 60}:{(minutes % 60).zero_pad(2)}.{if is_spoiled { "" } else { advice }}"
}

// ## A barrier

test "a barred kingdom is told just the sides that get it moving" {
  var advice = Set<Text>()
  for cell in globe.all_cells() {
    if not first_planet.is_open(cell) or first_planet.step(cell, :west) is not none { continue }
    game = reign_at(cell, 0)
    expect line_of(:herald, game).starts_with(barred_words(game))
    advice.add(steering_advice(game))
  }

  expect advice == Set.of(["Steer north.", "Steer south.", "Steer north or south."])
}

test "the herald tells of a harvest, and of a barred way" {
  var player = Player.new()
  while player.state.game.record.latest().harvest == 0 { player.skip(1) }
  expect player.screen().contains("Reaped 3 sacks.")
  while not player.state.game.is_resting() { player.skip(1) }
  expect player.screen().contains("The way is barred!")
}

test "a barred kingdom is warned, and then told what it's losing" {
  (minute, line) = each(
    (240, "The way is barred! Steer south."),
    (242, "The way is barred! Steer south. Heat in 2:00."),
    (362, "The way is barred! Steer south. Scorching! Losing 2 sacks an hour."),
  )
  var player = Player.new()
  player.skip_to(minute)
  expect player.herald() == line
}

// ## Frost and heat

test "the herald cries frost or heat just when the stores are spoiling, and says how fast" (
  column: Column,
  row: Row,
  time: u16,
) {
  var game = under_way(column, row, time)
  (stores, is_barred) = (game.stores, game.is_resting())
  game.pass_minute()
  spoiled = stores - game.stores - (30 + 4 * (game.time / 1440)) / if is_barred { 2 } else { 1 }
  line = line_of(:herald, game)
  cry = if game.sun_height() < 0 { "Freezing" } else { "Scorching" }
  loss = "{cry}! Losing {(spoiled * 60).ceil_div(1000)} sacks an hour."
  if spoiled == 0 {
    expect not line.contains("Freezing") and not line.contains("Scorching")
  } else if is_barred {
    expect line == "{barred_words(game)} {loss}"
  } else {
    expect line.starts_with(loss)
  }
}

test "the herald's advice suits the time of day" {
  (hour, advice) = each(
    (2, "At this latitude the legs outrun the sun."),
    (5, "Hurry west, which is quicker near a pole."),
    (7, "The dawn is lost. Camp for the dusk."),
    (11, "At this latitude the legs outrun the sun."),
    (17, "The sun has set, and lies to the west."),
    (19, "Camp for the dawn, or leave the pole."),
  )
  expect line_of(:herald, reign_at(Cell { column: 0, row: 5 }, hour * 60)).ends_with(advice)
}

test "a player who waits for the dusk or the dawn, as the herald says to, is safe by then" {
  (row, day) = (each(0..19), each(0..8))
  column = List.filled_by(48, column => column).first_where(column => {
    kingdom.Kingdom.new(Cell { column, row }).way_ahead(first_planet, 3).size == 3
      and first_planet.is_open(Cell { column, row })
  }) else panic("no march can be made along this row")

  for hour in 0..24 {
    var game = reign_at(Cell { column, row }, day * 1440 + hour * 60 + 5)
    said = news(game)
    if not said.contains("dusk") and not said.contains("dawn") { continue }
    if said.contains("Camp") { game.obey(:camp) }

    // Noon is six hours before sunset, but a polar winter's night can last until nearly noon.
    deadline = game.time + if said.contains("dusk") { 6 * 60 } else { 12 * 60 }
    while not -600 <= game.sun_height() <= 1680 {
      expect game.time < deadline
      game.pass_minute()
    }
  }
}

test "the herald follows a camp through the day" {
  (minutes, news) = each(
    (8, "In camp."),
    (3 * 60, "Scorching! Losing 5 sacks an hour. Hurry west"),
    (7 * 60, "Camp for the dusk."),
  )
  var player = Player.new()
  player.press(" ")
  player.skip(minutes)
  expect player.screen().contains(news)
}

test "a kingdom that's marching into the noon is told to camp, which ends the heat" {
  var player = Player.new()
  player.press(up.repeat(5))
  player.skip_to(1462)
  expect player.herald()
    == "Scorching! Losing 2 sacks an hour. The dawn is lost. Camp for the dusk."
  player.press(" ")
  player.skip(2)
  expect player.state.game.sun_height() <= 28 * 60
}

// ## The warning

test "the herald warns of any frost or heat within two hours, with any order that averts it" (
  seed: u32,
) {
  for game in safe_reigns(seed) {
    warning = due_warning(game) else continue
    is_barred = game.realm.is_barred(game.world)
    expect news(game) == if is_barred { "{barred_words(game)} {warning}" } else { warning }
  }
}

test "near the frost line, the herald warns just if marching on would freeze in two hours" {
  row = each(0..19)
  cells = List.filled_by(48, column => Cell { column, row })
  start = cells
      .filter(cell => first_planet.is_open(cell))
      .max_by(cell => { kingdom.Kingdom.new(cell).way_ahead(first_planet, 48).size })
    else panic("this row has no open ground")

  // Nothing bars this march, and it's the same whenever it sets out.
  var march = reign_at(start, 0)
  for _ in 0..3 * 60 {
    expect not march.is_resting()
    march.pass_minute()
  }

  for time in 0..8 * 1440 by 7 {
    game = reign_at(start, time)
    if not -600 <= game.sun_height() < -300 { continue }
    expect news(game).starts_with("Frost in") == (first_spoiling(game) is some(("Frost", _)))
  }
}

test "the herald gives no warning of a night or a day that isn't coming" {
  // The evening sun is high but sinking, and the polar midnight's only skims the frost line.
  (column, row, time, low, high) = each((0, 5, 620, 23, 28), (38, 0, 780, -10, -5))
  game = reign_at(Cell { column, row }, time)
  expect low * 60 < game.sun_height() < high * 60
  expect line_of(:herald, game).starts_with("At this latitude")
}

test "a kingdom on the equator isn't told to camp for a night that it can't catch" {
  game = reign_at(Cell { column: 0, row: 9 }, 1440 - 28)
  expect game.sun_height() / 60 == -6 and not game.is_resting()
  expect line_of(:herald, game) == "At this latitude the sun outruns the legs."
}

test "a camp is warned of the heat two hours ahead" {
  var player = Player.new()
  player.press(" ")
  player.skip_to(8)
  expect player.herald() == "In camp. The legs recover, and the people eat half as much."
  player.skip_to(10)
  expect player.herald() == "Heat in 2:00. March on."
  player.skip_to(100)
  expect player.herald() == "Heat in 0:30. March on."
}

test "the herald warns of the night before the frost bites" {
  var player = Player.new()
  player.press(up.repeat(5))
  while player.state.game.sun_height() > -8 * 60 { player.skip(1) }
  expect player.herald()
    .starts_with("Frost in {words.hours_and_minutes(184 - player.state.game.time)}.")
  while player.state.game.sun_height() >= -10 * 60 { player.skip(1) }
  expect player.screen().contains("Freezing! Losing 2 sacks an hour. Camp for the dawn")
}

test "a kingdom that marches through the dusk is warned of the heat beyond it" {
  var player = Player.new()
  player.press(up.repeat(5))
  player.skip_to(1402)
  expect player.herald() == "Heat in 1:00. Camp."
}

test "a kingdom that's leaving the day isn't warned of it" {
  var player = Player.new()
  player.press(up.repeat(5))
  player.skip_to(each(708, 720, 807))
  expect player.herald() == "At this latitude the legs outrun the sun."
  if player.state.game.time == 720 { expect player.screen().contains("27° above the horizon") }
}

test "a kingdom that's still climbing is warned of the frost at the end of its course" {
  var player = Player.new()
  player.press(up.repeat(5))
  player.skip_to(62)
  expect player.herald() == "At this latitude the legs outrun the sun."
  player.skip_to(64)
  expect player.herald() == "Frost in 2:00. Camp." and player.state.game.realm.cell.row > 0
}

// Marches too late to get past the mountain that bars the first row.
fn Player.set_out_late(edit self) {
  @press(" ")
  @skip_to(116)
  @press(" ")
}

test "a warning has no advice if camping would only bring the heat sooner" {
  var player = Player.new()
  player.set_out_late()
  player.skip_to(240)
  expect player.herald() == "At this latitude the legs outrun the sun."
  expect player.screen().contains("24° above the horizon")
  player.skip_to(242)
  expect player.herald() == "Heat in 2:00."
}

// ## Calm news

test "the herald gives only calm news if nothing would spoil within two hours" (seed: u32) {
  for game in safe_reigns(seed) {
    if first_spoiling(game) is not none { continue }
    said = news(game)
    if game.realm.is_barred(game.world) {
      expect said == barred_words(game)
    } else if game.realm.is_camped {
      expect said == "In camp. The legs recover, and the people eat half as much."
    } else {
      expect said == calm_news(game)
    }
  }
}

test "the herald tells of each harvest by itself" {
  var game = reign_at(Cell { column: 0, row: 5 }, 0), harvests = 0
  while not game.is_resting() {
    stores = game.stores
    game.pass_minute()
    if game.stores < stores { continue }
    harvests += 1
    expect calm_news(game) == "Reaped 3 sacks."
  }

  expect harvests > 1
}

test "a forced march takes the place of the herald's news of the latitude, and of no other" (
  seed: u32,
) {
  for game in safe_reigns(seed) {
    if first_spoiling(game) is not none or game.is_resting() { continue }
    said = line_of(:herald, game)
    if game.record.latest().harvest > 0 {
      expect said.starts_with("Reaped")
    } else if game.realm.is_forced {
      expect said == "Forced march! The legs tire fast."
    } else {
      expect said.starts_with("At this latitude")
    }
  }
}

test "the herald says whether the legs or the sun will win the next step" {
  (row, is_tired) = (each(0..19), each(false, true))
  column = List.filled_by(48, column => column).first_where(column => {
    cell = Cell { column, row }
    first_planet.is_open(cell) and first_planet.step(cell, :west) is not none
  }) else panic("no step can be walked along this row")

  var game = reign_at(Cell { column, row }, 30 * column, vigor: if is_tired { 0 } else { 36 * 60 })
  said = calm_news(game)
  while game.realm.cell.column == column { game.pass_minute() }
  race = ["legs outrun the sun", "legs keep pace with the sun", "sun outruns the legs"]
  expect said == "At this latitude the {race[(game.time - 30 * column - 30).sign() + 1]}."
}

// ## How the line looks

test "the herald is bold when the kingdom is freezing, scorching or barred, and not when it's calm" {
  (column, row, hour, is_bold) =
    each((0, 5, 0, false), (0, 5, 6, true), (0, 5, 18, true), (32, 4, 16, true))
  game = reign_at(Cell { column, row }, hour * 60)
  expect frame_of(:herald, game).runs()[0][0].style.bold == is_bold
}

test "a safe kingdom's herald is bold just when it warns, or the way is barred" (seed: u32) {
  for game in safe_reigns(seed) {
    is_bold = first_spoiling(game) is not none or game.realm.is_barred(game.world)
    expect frame_of(:herald, game).runs()[0][0].style.bold == is_bold
  }
}

test "the herald's line fits in 80 columns, wherever and whenever it's read" {
  var widest = 0
  for cell in globe.all_cells() {
    if not first_planet.is_open(cell) { continue }
    for hour in 0..24 {
      widest = max(widest, news(reign_at(cell, cell.column % 8 * 1440 + hour * 60)).char_count())
    }
  }

  expect widest <= 80
}

// ## The paused line

test "the paused line tells of all that playing on would meet, and fits in 80 columns" (
  column: Column,
  row: Row,
  time: u16,
  is_camped: Bool,
) {
  // Few cells are barred, so this tries the march's end as well as its start.
  var game = under_way(column, row, time)
  if each(false, true) {
    for _ in 0..6 * 60 {
      if not game.is_resting() { game.pass_minute() }
    }
  }

  is_barred = game.is_resting()
  if is_camped { game.obey(:camp) }
  spoiling = upkeep.harm(game.sun_height())
  var parts: List<Text> = ["Paused."]
  if is_barred { parts.push("Barred! {steering_advice(game)}") }
  if spoiling > 0 {
    cry = if game.sun_height() < 0 { "Freezing" } else { "Scorching" }
    parts.push("{cry}! Losing {(spoiling * 60).ceil_div(1000)} sacks an hour.")
  } else {
    if not is_barred { parts.push("You can set a course, and press p to go on.") }
    if due_warning(game) is some(warning) { parts.push(warning) }
  }

  expect paused_line(game) == parts.join(" ") and paused_line(game).char_count() <= 80
}

test "a paused player can try a course, and see whether it's safe" {
  var player = Player.new()
  player.set_out_late()
  player.skip_to(300)
  player.press("p")
  expect player.herald() == "{paused} Heat in 1:02."
  player.press(down)
  expect player.herald() == paused
}

test "a paused player can try the forced pace, and its warning comes true" {
  var player = Player.new()
  player.press(up.repeat(5))
  player.skip_to(60)
  player.press("p")
  expect player.herald() == paused
  player.press("f")
  warned = player.herald()
  player.press("p")
  while player.state.game.sun_height() >= -10 * 60 { player.skip(1) }
  wait = words.hours_and_minutes(player.state.game.time - 60)
  expect warned == "{paused} Frost in {wait}. Camp."
}

test "the paused line has the warning's advice, and the loss once the harm has come" {
  (minute, line) = each(
    (129, "{paused} Heat in 0:01. March on."),
    (10, "{paused} Heat in 2:00. March on."),
    (100, "{paused} Heat in 0:30. March on."),
    (130, "Paused. Scorching! Losing 2 sacks an hour."),
    (160, "Paused. Scorching! Losing 4 sacks an hour."),
  )
  var player = Player.new()
  player.press(" ")
  player.skip_to(minute)
  player.press("p")
  expect player.herald() == line
}

test "the paused line tells of a barrier, and then of the warning or the loss" {
  (minute, line) = each(
    (100, paused),
    (230, "Paused. Barred! Steer south."),
    (258, "Paused. Barred! Steer south. Heat in 1:44."),
    (430, "Paused. Barred! Steer south. Scorching! Losing 6 sacks an hour."),
  )
  var player = Player.new()
  player.skip_to(minute)
  player.press("p")
  expect player.herald() == line
}

test "the paused line tells of frost" {
  var player = Player.new()
  player.press(up.repeat(5))
  player.skip_to(200)
  player.press("p")
  expect player.herald() == "Paused. Freezing! Losing 3 sacks an hour."
}

test "a reign that's taken up barred and scorching says so, until it's steered clear" {
  var player = Player.new()
  player.skip_to(430)
  player.press("qy")
  var taken_up = Player.new()
  expect taken_up.herald() == "Paused. Barred! Steer south. Scorching! Losing 6 sacks an hour."
  taken_up.press("s")
  expect taken_up.herald() == "Paused. Scorching! Losing 6 sacks an hour."
}
