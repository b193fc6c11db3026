// If a save fails, the game goes on, says so, and tries again.
import io
import server/scenarios { write_file }
import ../open_book { OpenBook }
import ../shelf { HeldLocks, Locks }
import ../testing/controls { Leaving, up }
import ../testing/player { Player, fill_disk, free_disk }
import ../testing/window { on_machine, on_machine_with_linked_folder, printed_annals, reign_until }
import ../view

// ## A disk that fills up, or goes away

test "after a failed save the game goes on, and says so until a save succeeds" with view {
  var player = Player.new()
  player.press(up.repeat(5))
  fill_disk()
  player.skip_to(1439)
  expect not player.screen().contains("not saved")
  player.skip_to(1440)
  expect player.top_line().ends_with("°W not saved") and player.state.is_running()
  player.press("c")
  expect player.top_line().ends_with("not saved")

  free_disk()
  player.skip_to(1576)
  expect not player.screen().contains("not saved")
}

test "time stands still at the question about quitting unsaved, and y tries once more" with view {
  var player = Player.new()
  player.wait(1)
  fill_disk()
  for key in ["q", "y", "g", "q", "\r"] { player.press(key) }
  player.wait(5)
  expect player.screen().contains("Can't save. Quit anyway?") and player.state.game.time == 2
  expect not player.session.has_quit()

  free_disk()
  player.press("y")
  expect player.session.has_quit() and shelf.read(1).unfinished?.game.time == 2
}

test "a finished reign that couldn't be saved enters with a later save, even after r or n"
    with view {
  var player = Player.new()
  player.skip(100)
  player.state.save()
  fill_disk()
  player.skip_to_end()
  player.press(each("r", "n"))
  for key in ["q", "y"] { player.press(key) }
  expect player.screen().contains("Can't save.") and player.top_line().ends_with("not saved")
  with Locks = HeldLocks.new() { expect OpenBook.open(1) fails :in_use(1) }

  free_disk()
  player.press("y")
  book = shelf.read(1)
  expect book.unfinished is none and book.annals.reigns.map(kept => kept.time) == [771]
  expect player.state.loss_on_leaving() is none
  expect Locks.has(1) == (player.state.planet_number() == 1)
}

test "a new planet that's played while the disk is away is saved once it's back" with scenarios {
  on_machine_with_linked_folder(() => {
    io.rename("/disk/reigns", "/disk/away")
    window = reign_until(10, planet: "--new")
    window.press("qy")
    expect window.shows("Can't save. Quit anyway?")

    io.rename("/disk/away", "/disk/reigns")
    window.press("y")
    expect window.ending().0 == 0
    kept = printed_annals()
    expect kept.size == 2 and kept.all(line => line.contains(", unfinished."))
  })
}

// ## A machine that can keep nothing

const cant_save = "dawn: can't save: /file/dawn: it isn't a folder"

fn on_machine_that_keeps_nothing(scene: fn()) {
  on_machine("/file", () => {
    write_file("/file", "")
    scene()
  })
}

test "if nothing can be kept, the game plays, and says that it isn't saved" with scenarios {
  on_machine_that_keeps_nothing(() => {
    window = reign_until(100)
    expect not window.shows("not saved")
    window.press("qy")
    expect window.shows("Can't save. Quit anyway?")
    window.press("n")
    window.play_for(20)
    expect window.screen().lines()[0].ends_with("not saved")
    window.press("qyy")
    totals = "Planet 1. Reigned for 2 hours: 0 laps walked, 6 sacks reaped."
    expect window.ending() == (1, "{totals}\n{cant_save}")
    expect window.process.stderr() == "{cant_save}\n"
  })
}

test "an interruption that can't save gives the reason" with scenarios {
  how = each(Leaving.control_c, :terminate)
  on_machine_that_keeps_nothing(() => {
    window = reign_until(10)
    window.leave(how)
    expect window.ending() == (1, cant_save)
  })
}

test "q after a reign that couldn't be saved gives the reason" with scenarios {
  on_machine_that_keeps_nothing(() => {
    window = reign_until(552, orders: " ")
    window.press("q")
    totals = "Planet 1. Reigned for 9 hours: 0 laps walked, 0 sacks reaped."
    expect window.ending() == (1, "{totals}\n{cant_save}")
  })
}

test "with nothing to save, it doesn't matter that nothing can be" with scenarios {
  on_machine_that_keeps_nothing(() => {
    window = reign_until(10)
    window.press("qynqgqy")
    expect window.ending() == (0, "") and printed_annals() == ["No reigns yet."]
  })
}

test "\"not saved\" outlasts a reign that's given up, though leaving then loses nothing"
    with scenarios {
  on_machine_that_keeps_nothing(() => {
    window = reign_until(100)
    window.press("qynqg")
    expect window.shows("60 sacks") and window.screen().lines()[0].ends_with("not saved")
    window.press("qy")
    expect window.ending() == (0, "")
  })
}

test "with no state folder named, there are no reigns, and the game plays but can't save"
    with scenarios {
  on_machine("", () => {
    expect printed_annals() == ["No reigns yet."]
    window = reign_until(100)
    window.press("qyy")
    expect window.ending().0 == 1
    expect window.process.stderr()
      == "dawn: can't save: neither XDG_STATE_HOME nor HOME names a folder\n"
  })
}
