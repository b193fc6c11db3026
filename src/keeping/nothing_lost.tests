// No crash, failing disk or second window costs anything that was already saved.
import sim
import tasks
import server/scenarios { read_file_bytes, start_command, wait, write_file }
import ../book { Book }
import ../reign { Reign, first_planet }
import ../shelf { first_file }
import ../testing/controls { up }
import ../testing/player { Player }
import ../testing/window {
  Window, on_machine, on_slow_machine, printed_annals, reign_until, saved_book,
}
import ../view

// ## The save at the start of each day

test "a reign is saved at the start of each day, and enters the annals once as it ends" with view {
  var player = Player.new()
  player.press(up.repeat(5))
  player.skip_to(1439)
  expect shelf.read(1).is_blank()
  player.skip_to(1575)
  expect shelf.read(1).unfinished?.game.time == 1440
  player.skip(each(1, 2))
  player.skip(1)
  player.state.save()
  book = shelf.read(1)
  expect book.unfinished is none and book.annals.reigns.map(kept => kept.time) == [1576]
}

test "after a crash, a reign goes on from the start of its day" with scenarios {
  on_machine(() => {
    reign_until(1500, orders: up.repeat(5)).crash()
    second = Window.new("1")
    expect second.shows("Paused.") and second.shows("Day 2")
    second.press("p")
    second.play_for(1574 - 1440)
    expect not second.shows("given out")
    second.play_for(2)
    expect second.shows("given out")
    second.crash()
    expect printed_annals()
      == ["Planet 1, no. 1. Reigned for 1 day and 2 hours: 2 laps walked, 1 sack reaped."]
  })
}

test "a pace that's forced as a day begins is still forced after a crash" with scenarios {
  set_time_limit(120s)
  on_machine(() => {
    first = reign_until(120, orders: "ssss")
    for (keys, minutes) in [
      ("s".repeat(7), 480 - 120),
      ("w".repeat(9), 1260 - 480),
      ("w".repeat(5), 2870 - 1260),
      ("f", 2940 - 2870),
    ] {
      first.press(keys)
      first.play_for(minutes)
    }

    expect first.shows("Day 3")
    first.crash()
    second = Window.new("1")
    expect second.shows("Paused.") and second.shows("Day 3") and second.shows("Forced ■")
    expect saved_book().unfinished?.game.time == 2880
  })
}

// ## A save that's cut short

// Runs a scene in which planet 1 has a reign of 1 hour in its annals, and a camp that will give out
// in the next beat.
fn with_a_reign_about_to_end(scene: fn()) {
  var book = Book.new(1), game = Reign.new(first_planet)
  _ = book.finish(reign.fallen(60, sacks: 2))
  game.obey(:camp)
  for _ in 0..550 { game.pass_minute() }
  book.put_down(game, Moment.epoch())
  on_slow_machine(files: [(first_file, book.encode())], scene)
}

const old_hour = "Reigned for 1 hour: 0 laps walked, 2 sacks reaped."
const long_camp = "Reigned for 9 hours: 0 laps walked, 0 sacks reaped."
const both_finished: List<Text> = ["Planet 1, no. 1. {long_camp}", "Planet 1, no. 2. {old_hour}"]

const camp_unfinished: List<Text> = [
  "Planet 1, no. 1. {old_hour}",
  "Planet 1, unfinished. {long_camp}",
]

// Waits for a text on the screen, and kills the program if it doesn't come.
fn Window.comes_to_show(self, text: Str) -> Bool {
  for _ in 0..600 {
    if @shows(text) { return true }
    if @process.exit_code() is not none { return false }
    wait(100ms)
  }

  @crash()
  false
}

// Lets the camp end, begins another reign and puts it down, as far as the program lasts. Returns
// the lines of --annals that the player has been given to understand are saved.
fn end_and_begin_again() -> List<Text> {
  window = Window { process: start_command("1", has_terminal: true) }
  window.process.resize(40, 6)
  if not window.comes_to_show("Paused.") { return [] }
  window.press("p")
  if not window.comes_to_show("Chronicle") { return [] }
  finished = if window.shows("not saved") { [] } else { both_finished }
  window.press("rp")
  wait(200ms)
  window.press("qyy")
  _ = window.process.wait_for_exit(20m)
  [totals, "Saved. Run dawn 1 to go on."] = window.screen().trim().lines() else return finished
  both_finished + [totals.replace("Planet 1.", "Planet 1, unfinished.")]
}

test "no crash or failing disk loses a saved reign, or enters one twice" with scenarios {
  set_time_limit(120s)
  with_a_reign_about_to_end(() => {
    promised = simulate(() => end_and_begin_again())
    scenarios.power_loss()
    kept = printed_annals()
    expect kept.first_items(promised.size) == promised
    expect kept == camp_unfinished or kept.first_items(2) == both_finished and kept.size <= 3

    // The planet isn't left locked, and the camp enters once however often it's taken up.
    window = Window.new("1")
    window.press("p")
    wait(200ms)
    window.leave(:control_c)
    expect window.ending() == (130, "")
    expect printed_annals().filter(line => line.contains("no.")) == both_finished
  })
}

test "a signal in the middle of a save loses nothing" with scenarios {
  milliseconds = each(56..90)
  with_a_reign_about_to_end(() => {
    window = Window.new("1")
    window.process.type_text("p")
    wait(1ms * milliseconds)
    window.leave(:terminate)
    expect window.ending() == (143, "")
    kept = printed_annals()
    expect kept == both_finished or kept == camp_unfinished
  })
}

// ## Another window, or another program

test "of two windows that open a planet at once one plays, and --annals works all along"
    with scenarios {
  set_time_limit(120s)
  with_a_reign_about_to_end(() => {
    // A window that came after the other had quit would rightly play too.
    sim.set_max_delay(20ms)
    (first, second, _) = simulate(
      only: [],
      () => tasks.all(
        () => end_and_begin_again(),
        () => end_and_begin_again(),
        () => for _ in 0..16 {
          expect printed_annals().count(line => line.ends_with(long_camp)) == 1
          wait(100ms)
        },
      ),
    )

    expect (first.size, second.size) is (0, 3) | (3, 0)
    expect printed_annals() == first + second
  })
}

test "a file that's put back during play is left alone, and no other window is blamed"
    with scenarios {
  on_machine(() => {
    reign_until(100).put_down()
    backup = read_file_bytes(first_file) else panic("it wasn't saved")
    second = Window.new("1")
    second.press("p")
    second.play_for(50)
    second.put_down()

    third = Window.new("1")
    write_file(first_file, backup)
    third.press("qyy")
    expect third.ending().0 == 1 and read_file_bytes(first_file) == backup
    expect third.process.stderr()
      == "dawn: can't save: planet 1's file has changed since this window read it\n"
  })
}
