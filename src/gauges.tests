import ./globe { Cell, Column, Row }
import ./reign { reign_at, under_way }
import ./testing/controls { up }
import ./testing/lines { frame_of, line_of }
import ./testing/player { Player }
import ./view

with view

test "the gauges show the stores, the place and the sun" {
  var player = Player.new()
  screen = player.screen()
  expect screen.contains("60 sacks, eating 43 a day") and screen.contains("32°N 0°W")
  expect screen.contains("frost ░░░░░░─────●─────────────░░░░░░ heat  0° above the horizon")
}

// ## The calendar

test "the calendar shows the day, the season, the lap and the place" {
  var game = reign_at(Cell { column: 47, row: 18 }, 5 * 1440 - 6)
  expect line_of(:calendar, game) == "Day 5 · autumn in the north · lap 1 72°S 353°W"
  for _ in 0..16 { game.pass_minute() }
  expect line_of(:calendar, game) == "Day 6 · winter in the north · lap 2 72°S 3°W"
}

// ## The stores and the legs

type Stores = Int where 1 <= it <= 1_000_000

test "the stores never look empty while the reign lasts" (stores: Stores) {
  line = line_of(:stores_and_legs, reign_at(Cell { column: 0, row: 5 }, 0, stores))
  expect line.starts_with("Stores ■")
    and line.contains(" {((stores + 999) / 1000).with_commas()} sack")
}

test "the stores' bar turns red below half a day's food" {
  (stores, climate) = each((21_599, Climate.heat), (21_600, Climate.mild))
  runs = frame_of(:stores_and_legs, reign_at(Cell { column: 0, row: 5 }, 0, stores)).runs()[0]
  expect runs.first_where(run => run.text.starts_with("■"))?.style.color
    == climate_style(climate).color
}

test "the gauges follow the stores, the appetite and the legs" {
  var game = reign_at(Cell { column: 0, row: 0 }, 0, stores: 130_000)
  for _ in 0..18 * 60 { game.pass_minute() }
  game.obey(:camp)
  expect line_of(:stores_and_legs, game)
    == "Stores ■■■■■■■■■······· 89 sacks, eating 21 a day Legs ■■■■■■······"
}

test "the gauge's appetite is what a day's march eats" {
  game = reign_at(Cell { column: 0, row: 5 }, 10 * 1440)
  expect line_of(:stores_and_legs, game).contains("eating 100 a day")
}

// ## The sun

test "the sun's gauge shows the height where the kingdom is" (column: Column, row: Row, time: u16) {
  game = under_way(column, row, time)
  height = sky.sun_height(game.realm.place(), game.time)
  line = line_of(:sun, game)
  degrees = match height {
    -660..=-601 => -11
    1681..=1740 => 29
    else => (height + 30).floor_div(60)
  }

  expect line.ends_with(
    " {degrees.abs()}° {if degrees < 0 { "below" } else { "above" }} the horizon"
  )

  // The strip has 19 marks, so one is missing just when the needle is on it.
  expect line.count("─") == if -600 <= height <= 1680 { 18 } else { 19 }
  expect line.contains("frost ░░░░░░") == (height >= -600)
}

test "the sun's gauge leaves the safe figures in the minute that the stores start to spoil" {
  (keys, minute, before, after) =
    each((" ", 130, "28° above", "29° above"), (up.repeat(5), 184, "10° below", "11° below"))
  var player = Player.new()
  player.press(keys)
  player.skip_to(minute - 2)
  expect player.screen().contains("{before} the horizon")
  player.skip_to(minute)
  expect player.screen().contains("Losing 2 sacks an hour.")
  expect player.screen().contains("{after} the horizon")
}
