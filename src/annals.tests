// The annals hold the five best finished reigns on each planet, with their chronicles.
import extra/term_ui as ui
import server/scenarios { wait }
import ./testing/controls { down, escape, left, right, up }
import ./testing/player { Player }
import ./testing/window { Window, on_machine, printed_annals, reign_until }
import ./view

// ## Ranking

// A reign that lasted one to three minutes and reaped up to two sacks, so that ties are common. Its
// row tells it from one that it ties with.
data Result { minutes: Minutes, sacks: Few, row: Few }
type Minutes = Int where 1 <= it <= 3
type Few = Int where 0 <= it <= 2
type Results = List<Result> where it.size <= 20

fn Result.reign(self) -> Reign { reign.fallen(@minutes, @sacks, @row) }

test "the annals hold the five best, and of two that tie, the first is higher" (results: Results) {
  var annals = Annals.new()
  for at, newest in results {
    place = annals.enter(newest.reign())

    // The sort is stable, so it leaves ties in the order that they ended.
    so_far = results[..=at]
    best = so_far.sorted_by(each => (-each.minutes, -each.sacks))
    expect annals.reigns.map(kept => kept.value) == best.first_items(5).map(each => each.reign())
    expect (place == 0) == results[..at].all(earlier => {
      (earlier.minutes, earlier.sacks) < (newest.minutes, newest.sacks)
    })
  }
}

test "a minute more outranks any harvest" {
  var annals = Annals.new()
  expect annals.enter(reign.fallen(600, sacks: 9)) == 0
  expect annals.enter(reign.fallen(601, sacks: 0)) == 0
  expect annals.enter(reign.fallen(600, sacks: 9)) == 2
}

// After a reign, begins another with these orders at minute 0, and plays until this minute.
fn Window.reign_again(self, minute: Int, orders: Str) {
  @press("r{orders}p")
  @play_for(minute)
}

// Returns the map, the list and the story of each of three laps, from the last to the first.
fn Window.read_laps(self) -> List<Text> {
  List.filled_by(3, _ => {
    page = @screen().lines()[1..23].join("\n")
    @press(up)
    page
  })
}

test "the annals keep the five best, with their whole chronicles" with scenarios {
  set_time_limit(120s)
  on_machine(() => {
    first = reign_until(771)
    expect first.shows("A new best!")
    var best_laps = List<Text>()
    for (orders, minutes) in [
      (" ", 552),
      ("wwwww", 1576),
      ("ssss", 1231),
      ("ww", 1093),
      ("w", 975),
    ] {
      first.reign_again(minutes, orders)
      expect first.shows("given out") and first.shows("A new best!") == (minutes == 1576)
      if minutes == 1576 { best_laps = first.read_laps() }
    }

    first.press("q")
    second = Window.new("1")
    second.press("\rc")
    present = second.screen()
    second.press("b")
    expect second.screen().lines()[..7].map(line => line.trim()) == [
      "The Annals of Planet 1",
      "",
      "1. Reigned for 1 day and 2 hours: 2 laps walked, 1 sack reaped.",
      "2. Reigned for 20 hours: 0 laps walked, 50 sacks reaped.",
      "3. Reigned for 18 hours: 0 laps walked, 8 sacks reaped.",
      "4. Reigned for 16 hours: 0 laps walked, 6 sacks reaped.",
      "5. Reigned for 12 hours: 0 laps walked, 9 sacks reaped.",
    ]
    expect not second.shows("6. ")

    second.press("\r")
    expect second.shows("9:40") and second.shows("8:48") and second.shows("7:48")
    expect second.read_laps() == best_laps and best_laps[2].contains("Lap 1 began")
    for _ in 0..2 {
      second.press(escape)
      wait(1s)
    }

    expect second.screen() == present
    second.press("c")
    expect second.shows("32°N 0°W") and second.shows("60 sacks")
  })
}

test "only the present reign, once it's over, is called a new best" with view {
  var player = Player.new()
  player.skip_to_end()
  expect player.top_line() == "The Chronicle of Planet 1: the stores have given out. A new best!"
  player.press("b\r")
  expect player.top_line() == "The Chronicle of Planet 1: the stores have given out"
  for key in [escape, escape, "r", "c"] { player.press(key) }
  expect player.top_line() == "The Chronicle of Planet 1"
}

// ## Their pages

test "empty annals say so, and Escape goes back to the lap that was selected" with view {
  var player = Player.new()
  player.walk_laps(1)
  for key in ["c", up] { player.press(key) }
  chronicle = player.screen()
  for key in ["b", down, "\r"] { player.press(key) }
  expect player.top_line() == "The Annals of Planet 1"
    and player.screen().contains("No reigns yet.")
  player.press(escape)
  expect player.screen() == chronicle
}

test "the arrows choose a reign in the annals, and it's still chosen after it has been read"
    with view {
  var player = Player.new()
  player.fill_annals()
  for key in ["b", down, down, "\r"] { player.press(key) }
  expect player.screen().lines()[1] == "Reigned for 9 hours: 0 laps walked, 0 sacks reaped."
  player.press(escape)
  expect ui.highlighted_text(player.frame()).contains("2. Reigned for 9 hours")
  for key in [up, "\r"] { player.press(key) }
  expect player.screen().lines()[1] == "Reigned for 12 hours: 0 laps walked, 9 sacks reaped."
}

test "in the annals time stands still, and no order, r or n is taken" with view {
  var player = Player.new()
  player.fill_annals()
  if each(true, false) {
    for key in ["r", "p", "c"] { player.press(key) }
  }

  player.press(each("b", "b\r"))
  screen = player.screen()
  game = player.state.game
  for key in ["r", "n", "g", "c", "p", " ", "w", "s", "a", "d", left, right] { player.press(key) }
  player.wait(5)
  expect player.state.game == game and player.screen() == screen
}

// ## --annals

test "--annals prints every reign, by planet and then by rank" with scenarios {
  on_machine(() => {
    tenth = reign_until(552, planet: "10", orders: " ")
    tenth.reign_again(552, orders: " ")
    expect tenth.shows("given out") and not tenth.shows("A new best!")
    tenth.press("q")
    second = reign_until(1035, planet: "2")
    second.reign_again(100, orders: " ")
    second.put_down()
    expect printed_annals() == [
      "Planet 2, no. 1. Reigned for 17 hours: 0 laps walked, 18 sacks reaped.",
      "Planet 2, unfinished. Reigned for 1 hour: 0 laps walked, 0 sacks reaped.",
      "Planet 10, no. 1. Reigned for 9 hours: 0 laps walked, 0 sacks reaped.",
      "Planet 10, no. 2. Reigned for 9 hours: 0 laps walked, 0 sacks reaped.",
    ]
  })
}
