// The orders, the clock, the way from page to page, and how the pages fit the screen. The herald,
// the forced march, the annals and leaving each have a file of their own.
import ./globe { Cell }
import ./open_book { OpenBook }
import ./planet { Planet }
import ./reign { reign_at }
import ./testing/controls { down, escape, left, right, up }
import ./testing/player { Player, fill_disk }

with view

// ## Steering and camping

test "the arrows, WASD and vi's keys steer" {
  (north, south) = each((up, down), ("w", "s"), ("k", "j"))
  var player = Player.new()
  player.press(north + north)
  expect player.state.game.realm.course == 3
  player.press(south)
  expect player.state.game.realm.course == 4
}

test "Space makes camp and breaks it, and so do the keys for east and west" {
  (camp, march) = each((" ", " "), (right, left), ("d", "a"), ("l", "h"))
  var player = Player.new()
  player.press(camp)
  player.wait(3)
  expect player.state.game.realm.place().west == 0 and player.screen().contains("Space march")
  player.press(march)
  player.wait(3)
  expect player.state.game.realm.place().west > 0 and player.screen().contains("Space camp")
}

test "a course can be set while paused" {
  var player = Player.new()
  for key in ["p", up] { player.press(key) }
  expect player.state.game.realm.course == 4
}

test "one key turns a barred kingdom, even if it camped or paused just as it was barred" {
  var player = Player.new()
  player.state.game = reign_at(Cell { column: 31, row: 4 }, 0)
  player.skip(1)
  player.press(up.repeat(4))
  while player.state.game.realm.cell.column == 31 { player.skip(1) }
  expect player.screen().contains("The way is barred! Steer south.")

  player.press(each("", " ", "p"))
  player.press(down)
  expect not player.state.game.is_resting()
}

// ## The clock

test "the sunrise moves as time passes" {
  var player = Player.new()
  before = player.screen()
  player.wait(5)
  expect before.contains("Day 1 · spring in the north · lap 1")
  expect player.screen() != before and player.state.game.time == 10
}

test "the clock runs at the same rate on any day" {
  start = each(0, 9 * 1440)
  var player = Player.new()
  player.state.game = reign_at(Cell { column: 0, row: 0 }, start)
  for _ in 0..10 {
    player.session.advance(60ms)
    _ = player.frame()
  }

  expect player.state.game.time == start + 20
}

test "time stands still while paused, in the help and at the question about quitting" {
  (stop, text, resume) = each(
    ("p", "Paused.", "p"),
    ("?", "Your kingdom freezes by night", "\r"),
    ("q", "Leave the throne?", "n"),
  )
  var player = Player.new()
  player.press(stop)
  player.wait(5)
  expect player.state.game.time == 0 and player.screen().contains(text)
  player.press(resume)
  player.wait(5)
  expect player.state.game.time == 10 and not player.session.has_quit()
}

test "time stands still in the chronicle" {
  var player = Player.new()
  player.press("c")
  player.wait(5)
  expect player.state.game.time == 0 and player.screen().contains("Reigned for 0 hours")
  player.press(each("c", "\x1b"))
  player.wait(5)
  expect player.state.game.time == 10
}

// ## Choosing a lap in the chronicle

test "the chronicle draws the selected lap where it was walked" {
  var player = Player.new()
  player.walk_laps(1)
  player.press("c")
  expect player.screen().contains("Lap 2 began") and player.screen().contains("1 lap walked")
  expect player.screen().lines()[2].starts_with("·".repeat(43) + "    ♜")

  player.press(up)
  screen = player.screen()
  map = screen.lines()[2..21].map(line => line.pad_end(48).char_list())
  expect screen.contains("Lap 1 began on day 1, in spring.")
  for column in 0..48 {
    drawn = List
      .filled_by(19, row => row)
      .filter(row => { map[row][47 - column] is not ' ' | '^' | '~' | '·' })
    expect drawn == [max(5 - column, 0)]
  }
}

test "the chronicle opens at the last lap, and each can be chosen, even if the list must scroll" {
  var player = Player.new()
  player.state.game = reign_at(Cell { column: 0, row: 0 }, 0, stores: 100_000_000)
  while player.state.game.record.finished_laps() < 24 { player.skip(1) }
  player.press("c")
  for lap in reverse 1..=25 {
    screen = player.screen()
    lines = screen.lines()
    expect lines[22].starts_with("Lap {lap} began") and lines[22].ends_with(".")
    expect lines[3..21].any(line => line.contains(" {lap}  "))
    player.press(up)
  }
}

// ## The end of a reign

test "the chronicle opens when the stores give out, and there's no way back" {
  var player = Player.new()
  player.skip_to_end()
  player.press("c")
  expect player.screen().contains("The Chronicle of Planet 1: the stores have given out")
}

test "a reign with one loaf left isn't treated as over" {
  var player = Player.new()
  player.state.game = reign_at(Cell { column: 0, row: 5 }, 100, stores: 1)
  for key in ["c", "r", "n"] { player.press(key) }
  expect player.state.game.time == 100 and not player.screen().contains("given out")
  for key in ["q", "n", "c"] { player.press(key) }
  expect player.state.is_running() and not player.session.has_quit()
  player.wait(1)
  expect player.screen().contains("the stores have given out")
}

test "after a reign, r begins another on the same planet and n on a new one" {
  key = each("r", "n")
  var player = Player.new()
  player.press(key)
  player.skip_to_end()
  expect player.state.planet_number() == 1
  player.press(key)
  expect player.state.game.time == 0 and player.screen().contains("Paused.")
  expect (player.state.game.world == Planet.new(1)) == (key == "r")
  expect player.state.game.world == Planet.new(player.state.planet_number())
}

test "no keys leave a fallen kingdom on the map, or select a missing lap" (choices: List<u8>) {
  var player = Player.new((60, 12))
  _ = player.state.kept.book.finish(reign.fallen(10, sacks: 0))
  for choice in choices.first_items(40) {
    events = player.session.active_events()
    player.session.send_event(events[choice % events.size])
    player.wait(1)
    if player.state.is_running() { player.skip(200) }
    _ = player.frame()
    (game, reigns) = (player.state.game, player.state.kept.book.annals.reigns)
    match player.state.page {
      :help | :map => expect not game.is_over()
      :chronicle(lap) => expect lap < game.record.lap_count()
      :annals(bookmark) if reigns.is_empty() => expect bookmark.place == 0
      :annals(bookmark) => expect bookmark.place < reigns.size
      :past_chronicle(bookmark, lap) => expect lap < reigns[bookmark.place].record.lap_count()
    }
  }
}

// ## Fitting the screen

test "the kingdom and its way ahead are drawn, even on a short screen" {
  var player = Player.new((80, each(6, 24, 50)))
  expect player.screen().contains("♜") and player.screen().contains("‹")
}

test "a screen of any size can be drawn" (columns: u8, rows: u8) {
  var player = Player.new((Int(columns), Int(rows)))
  for key in ["c", "b", "q"] { player.press(key) }
}

test "a screen of 24 rows or more has room for the whole map, with the gauges and the keys" {
  (rows, map_lines) = each((24, 19), (25, 20), (26, 19))
  var player = Player.new((80, rows))
  screen = player.screen()
  lines = screen.lines()
  top = lines.find_where(line => line.starts_with("Day 1")) else panic("there's no calendar")
  expect lines[top + 1].starts_with("Stores") and lines[top + 2 + 5].contains("♜")
  below = lines[top + 2 + map_lines..]
  expect below[0].starts_with("Sun") and below[2].ends_with("q quit")
}

test "a large screen has the page in its middle" {
  var player = Player.new((136, 44))
  expect player.screen().lines()[10].starts_with(" ".repeat(20) + "Day 1")
  player.press("c")
  expect player.screen().lines()[10].starts_with(" ".repeat(5) + "The Chronicle")
}

test "every page fits in 80 by 24, on any planet and with nothing saved" {
  number = each(1, 99_999, 1_234_567, 10_000_000_000_000_000, Int.min_value())
  is_full = each(true, false)
  var player = Player { state: App.new(OpenBook.open(number)), session: ui.Session.new((80, 24)) }
  if is_full { fill_disk() }
  for key in ["", "\r", "c", "b", escape, "c", "q", "n"] {
    player.press(key)
    player.expect_whole_page()
  }

  player.skip_to_end()
  ending = "Planet {number}: the stores have given out. A new best!"
  expect player.top_line().contains(ending) and player.top_line().ends_with("not saved") == is_full
  for key in ["", "b", "\r", escape, escape, "r", "q", "y"] {
    player.press(key)
    player.expect_whole_page()
  }
}

test "the help explains f, and the map and the help fit in 80 by 24 at either pace" {
  var player = Player.new()
  player.state.game = reign_at(Cell { column: 0, row: 5 }, 100 * 1440, stores: 99_999_000)
  player.press(each("", "f", " "))
  player.expect_whole_page()
  expect player.screen().lines()[1].contains("99,999 sacks, eating ")
  player.press("?")
  player.expect_whole_page()
  expect player.screen()
    .contains("f force the pace, or ease it: quicker steps, but the legs tire fast")
  expect player.screen().contains("Enter go on")
}
