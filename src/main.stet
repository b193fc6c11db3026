// The Kingdom of Dawn: takes over the terminal and runs the game until the player quits.
import cli
import io
import screen_io { ScreenIo }
import terminal
import extra/term_ui as ui
import ./app { App }
import ./view

// Drive a walking kingdom around a small planet, and keep it in the sunrise.
data Options {
  planet: Int?,  // play on the planet with this number, in place of a random one
}

Options is cli.Cli { planet as "--planet NUMBER" }

// A random planet's number is short enough to pass on to a friend.
const random_planets = 100_000

// How long the program has to finish after a signal such as SIGTERM.
const time_to_stop = 5s

// Takes over the terminal, runs the view until it ends, and then puts the terminal back.
fn run_on_screen(edit app: App) -> ui.Ending {
  (ending, received) = terminal.full_screen(time_to_stop, screen => with ScreenIo = screen.io() {
    ui.run(edit app, (edit draft, edit provider) => with ui.View = edit provider {
      view.show(edit draft)
    })
  })

  // If a signal stopped the program, it exits by that signal once main has returned.
  if received is some(signal) { Signals.exit_with_signal(signal) }
  ending
}

fn main() -> u8 {
  options = cli.read<Options>("dawn") catch e { return cli.report(e) }
  var app = App.new(options.planet else Random.below(random_planets))
  ending = run_on_screen(edit app) catch e {
    return io.report(1, "dawn: can't use the terminal: {e}")
  }

  match ending {
    :quit => 0
    :interrupted => 130  // as a shell reports Ctrl-C
  }
}
