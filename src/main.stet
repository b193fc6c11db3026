// The Kingdom of Dawn: takes over the terminal and runs the game until the player quits.
import cli
import io
import screen_io { ScreenIo }
import tasks
import terminal
import extra/term_ui as ui
import ./app { App }
import ./backlog
import ./chronicle_view
import ./leaving
import ./open_book { OpenBook }
import ./shelf { HeldLocks, Locks }
import ./view

// Drive a walking kingdom around a small planet, and keep it in the sunrise.
// Plain dawn takes up the reign that was saved last, or else draws a new planet.
// During a reign, q and then y saves it and quits, and q and then g gives it up.
// In the chronicle, b opens the annals of the planet's five best reigns.
// Reigns are kept in $XDG_STATE_HOME/dawn, or else in ~/.local/state/dawn.
data Options {
  planet: Int?,  // play on the planet with this number, or take up its reign
  new: Bool,     // play on a random planet on which nothing is kept
  annals: Bool,  // print every reign that's kept, and change nothing
}
  where [planet is not none, new, annals].count(is_given => is_given) <= 1,
    "give only one of PLANET, --new and --annals"

Options is cli.Cli { planet as "PLANET" }

// No file is replaced or removed except by the one function that checks what's there first.
claim never uses files except [files.read, shelf.lock, shelf.write]
claim never uses shelf.write except [OpenBook.save]

// How long the program has to finish after a signal such as SIGTERM.
const time_to_stop = 5s

// How much of that a frozen terminal gets, to read again and be put back.
const time_to_thaw = 3s

// Takes over the terminal, runs the view until it ends, and then puts the terminal back.
fn run_on_screen(edit state: App) -> ui.Ending {
  (ending, received) = tasks.cancel_when(
    () => with Stdout = backlog.Output {} {
      terminal.full_screen(time_to_stop, screen => run_view(edit state, screen))
    },
    backlog.keep_sending,
  )

  signal = received else return ending

  // If a signal stopped the program, it exits by that signal once main has returned, unless it has
  // a failed save to report.
  if state.loss_on_leaving() is none { Signals.exit_with_signal(signal) }
  :interrupted
}

fn run_view(edit state: App, screen: terminal.Screen) -> ui.Ending {
  // In 16 colors the land and its light run together, and the map reads better with none.
  palette = terminal.palette(:output)
  options = ui.Options {
    uses_mouse: false,
    palette: if palette is :ansi16 { :no_color } else { palette },
  }

  ending = with ScreenIo = screen.io(), ScreenIo = backlog.Screen {} {
    ui.run(edit state, options, (edit draft, edit provider) => with ui.View = edit provider {
      view.show(edit draft, is_terminal_behind: backlog.has_unsent())
    })
  }

  // The save comes before the terminal is put back, since that may never end, and a second Ctrl-C
  // would then kill the program.
  leaving.save_if_interrupted(edit state, ending)
  backlog.drain_and_go_direct(time_after_signal: time_to_thaw)
  ending
}

fn play(take kept: OpenBook) -> u8 {
  var state = App.new(kept)
  ending = run_on_screen(edit state) catch e {
    return io.report(1, "dawn: can't use the terminal: {e}")
  }

  has_totals = ending is :quit and state.game.time > 0
  if has_totals {
    Console.print("Planet {state.planet_number()}. {chronicle_view.summary(state.game)}")
  }

  if state.loss_on_leaving() is some(problem) { return io.report(1, "dawn: can't save: {problem}") }
  if has_totals and not state.game.is_over() {
    Console.print("Saved. Run dawn {state.planet_number()} to go on.")
  }

  match ending {
    :quit => 0
    :interrupted => 130  // as a shell reports Ctrl-C
  }
}

fn open_planet(options: Options) -> OpenBook {
  if options.planet is some(number) { return OpenBook.open(number) }
  if options.new { OpenBook.open_blank() } else { OpenBook.open_latest() }
}

// A save replaces a file all at once, so this needs no lock.
fn print_annals() -> u8 {
  claim never uses files except [files.read]

  planets = shelf.planets() catch problem { return io.report(1, "dawn: {problem}") }
  var status: u8 = 0, is_any_kept = false
  for number in planets {
    book = shelf.read(number) catch problem {
      status = io.report(1, "dawn: {problem}")
      continue
    }

    if not book.is_blank() { is_any_kept = true }
    for place, kept in book.annals.reigns {
      Console.print("Planet {number}, no. {place + 1}. {chronicle_view.summary(kept.value)}")
    }

    if book.unfinished is some(unfinished) {
      Console.print("Planet {number}, unfinished. {chronicle_view.summary(unfinished.game.value)}")
    }
  }

  if status == 0 and not is_any_kept { Console.print("No reigns yet.") }
  status
}

fn main() -> u8 {
  options = cli.read<Options>("dawn") catch e { return cli.report(e) }
  if options.annals { return print_annals() }

  with Locks = HeldLocks.new() {
    kept = open_planet(options) catch problem { return io.report(1, "dawn: {problem}") }
    play(kept)
  }
}
