// Which planet the command line opens, and that only one window has it at a time.
import server/scenarios { CommandResult, run_command }
import ../open_book { OpenBook }
import ../shelf { HeldLocks, Locks }
import ../testing/player { Player }
import ../testing/window {
  Window, first_totals, on_machine, printed_annals, reign_until, second_totals, totals_on_opening,
}
import ../view

test "a planet is open in one window at a time, and plain dawn takes up the last" with scenarios {
  on_machine(() => {
    first = reign_until(100)
    first.press("p")
    expect Window.new("1").ending() == (1, "dawn: planet 1 is open in another window")
    reign_until(100, planet: "2", orders: " ").put_down()
    first.put_down()

    expect totals_on_opening("") == first_totals
    expect totals_on_opening("2") == second_totals
    expect totals_on_opening("") == second_totals
    _ = Window.new("2")
    expect Window.new("").ending() == (1, "dawn: planet 2 is open in another window")
    expect printed_annals().size == 2
    for arguments in ["1 --new", "1 --annals", "--new --annals", "1 --new --annals"] {
      expect run_command(arguments).exit_code == 2
    }
  })
}

test "plain dawn goes back to an earlier reign once the last has ended" with scenarios {
  on_machine(() => {
    reign_until(100).put_down()
    reign_until(100, planet: "2", orders: " ").put_down()
    last = Window.new("")
    last.press("p")
    last.play_for(1440)
    last.press("q")
    expect totals_on_opening("") == first_totals
  })
}

test "--new leaves the unfinished reigns for a planet of its own" with scenarios {
  on_machine(() => {
    reign_until(100).put_down()
    window = Window.new("--new")
    expect window.shows("begin the reign")
    window.press("\rc")
    expect window.shows("The Chronicle of Planet ")
    expect window.screen().lines()[0] != "The Chronicle of Planet 1"
  })
}

test "n lets go of the planet that it leaves" with view {
  var player = Player.new()
  player.skip_to_end()
  player.press("n")
  with Locks = HeldLocks.new() {
    expect OpenBook.open(1).book.annals.reigns.size == 1
    expect OpenBook.open(player.state.planet_number()) fails :in_use(_)
  }
}

test "a planet that isn't a number is refused, and --help gives the usage" with scenarios {
  on_machine(() => {
    expect run_command("abc")
      == CommandResult { exit_code: 2, stderr: "dawn: PLANET has to be an integer (see --help)\n" }
    help = run_command("--help")
    expect help.exit_code == 0 and help.stdout.lines()[0] == "usage: dawn [options] [PLANET]"
  })
}
