// A reign that's put down and taken up again goes on exactly as if it had only been paused.
import server/scenarios { write_file }
import ../shelf { first_file }
import ../testing/controls { down, up }
import ../testing/player { Player }
import ../testing/window { Window, on_machine, printed_annals, reign_until, saved_book }
import ../view

test "a reign that's put down in the middle of a step goes on as it would have" with scenarios {
  on_machine(() => {
    first = reign_until(100)
    map = first.screen().lines()[..22]
    first.press("qy")
    totals = "Planet 1. Reigned for 1 hour: 0 laps walked, 6 sacks reaped."
    expect first.ending() == (0, "{totals}\nSaved. Run dawn 1 to go on.")

    second = Window.new("")
    expect second.shows("Paused.") and second.shows("32°N 27°W") and second.shows("63 sacks")
    expect second.screen().lines()[..22] == map
    second.press("p")
    second.play_for(140)
    expect second.shows("The way is barred!")
    second.play_for(770 - 240)
    expect not second.shows("given out")
    second.play_for(1)
    expect second.shows("The Chronicle of Planet 1: the stores have given out. A new best!")
    second.press("q")
    expect second.ending() == (0, "Planet 1. Reigned for 12 hours: 0 laps walked, 9 sacks reaped.")

    third = Window.new("1")
    expect third.shows("begin the reign") and third.shows("60 sacks")
    third.press("q")
    expect third.ending() == (0, "")
  })
}

test "a reign that's put down and taken up shows just what a paused one does, then and later" (
  choices: List<u8>,
) with view {
  var kept_on = Player.new()
  keys = [up, down, " ", "f", ""]
  for choice in choices.first_items(6) {
    kept_on.press(keys[choice % 5])
    kept_on.skip(1 + choice / 4)
  }

  kept_on.skip(1)
  for key in ["p", "q", "y"] { kept_on.press(key) }
  kept_on.state.question = none
  var taken_up = Player.new()
  expect taken_up.screen() == kept_on.screen()
  kept_on.skip_to_end()
  taken_up.skip_to_end()
  expect taken_up.state.game == kept_on.state.game
}

// ## Files that older builds saved

// The game wrote this before it had a forced march. A camp at minute 0 had given out, and the next
// reign was put down at minute 100 with no orders.
const file_before_forced_march: [u8] = embed "../../test/before-forced-march.reigns"

test "reigns that were saved before there was a forced march are read, and go on as they did"
    with scenarios {
  on_machine(() => {
    write_file(first_file, file_before_forced_march)
    expect printed_annals() == [
      "Planet 1, no. 1. Reigned for 9 hours: 0 laps walked, 0 sacks reaped.",
      "Planet 1, unfinished. Reigned for 1 hour: 0 laps walked, 6 sacks reaped.",
    ]

    window = Window.new("1")
    expect window.shows("Paused.") and window.shows("Legs ■")
    window.press("p")
    window.play_for(770 - 100)
    expect not window.shows("given out")
    window.play_for(1)
    expect window.shows("given out") and not window.shows("not saved")
    expect saved_book().annals.reigns.map(kept => kept.time) == [771, 552]
  })
}

// The game wrote this once it had a forced march. The pace was forced at minute 0, and eased at
// minute 10, when the reign was put down.
const file_eased_during_step: [u8] = embed "../../test/eased-during-step.reigns"

test "a forced step that was saved after the pace was eased keeps its time" with view {
  Fs.files[first_file] = file_eased_during_step
  var player = Player.new()
  expect player.state.game.time == 10 and player.pace() == "Legs"
  expect player.step_ends(3) == [21, 49, 77]
  player.skip_to_end()
  expect player.state.game.time == 771
}
