// Runs copies of the whole program on a simulated machine, one after another or at once. A test
// that uses this says `with scenarios`.
import file_details
import io
import sim
import extra/tui
import server/scenarios { HostProcess, read_file_bytes, run_command, start_command, wait }
import ../book { Book }
import ../main
import ../shelf { first_file }
import ./controls { Leaving, beat, time_of }

// Runs a scene on a machine whose disk and terminal take time, so that things can overlap.
pub fn on_slow_machine(state_home: Str = "/state", files: [(Str, [u8])] = [], scene: fn()) {
  scenarios.run(
    main.main,
    autostart: false,
    settings: ["XDG_STATE_HOME={state_home}"],
    files: files,
    scene,
  )
}

// Most tests give exact minutes, so here the disk and the terminal take no time.
pub fn on_machine(state_home: Str = "/state", scene: fn()) {
  sim.set_max_delay(0ms)
  on_slow_machine(state_home, scene)
}

// Saves a reign at minute 100, with the state folder as a link to /disk/reigns.
pub fn on_machine_with_linked_folder(scene: fn()) {
  on_machine(() => {
    io.make_folders("/disk/reigns")
    io.make_folders("/state")
    file_details.make_symlink("/disk/reigns", "/state/dawn")
    reign_until(100).put_down()
    scene()
  })
}

// The program, running in a terminal of its own.
pub data Window { process: HostProcess }

pub fn Window.new(arguments: Str) -> Window {
  window = Window { process: start_command(arguments, has_terminal: true) }
  wait(1s)
  window
}

pub fn Window.screen(self) -> Text {
  var pane = tui.Pane.new(80, 24, 0)
  _ = pane.push(@process.terminal_output().bytes)
  pane.frame(0).text()
}

pub fn Window.shows(self, text: Str) -> Bool { @screen().contains(text) }

// Takes a small part of a beat, so no time passes in the game.
pub fn Window.press(self, keys: Str) {
  @process.type_text(keys)
  wait(10ms)
}

pub fn Window.play_for(self, minutes: Int) {
  // Drawing every beat at full size would take most of the test's time, so only the last is.
  @process.resize(10, 1)
  wait(time_of(minutes - 1))
  @process.resize(80, 24)
  wait(beat / 2)
}

pub fn Window.leave(self, how: Leaving) {
  if how.signal is some(kind) { @process.signal(kind) } else { @press(how.keys) }
}

pub fn Window.crash(self) { @process.signal(:kill) }

// Returns the exit status, and what's on the terminal once the game's screen has gone.
pub fn Window.ending(self) -> (Int?, Text) {
  status = @process.wait_for_exit(10s)
  (status, @screen().trim())
}

pub fn Window.put_down(self) {
  @leave(:quit)
  expect @ending() is (some(0), printed) and printed.contains("Saved.")
}

// Starts a reign, gives these orders at minute 0, and plays until this minute.
pub fn reign_until(minute: Int, planet: Str = "1", orders: Str = "") -> Window {
  window = Window.new(planet)
  window.press("\r{orders}")
  window.play_for(minute)
  window
}

// Opens a reign and puts it down again. Returns the line of totals, which names its planet.
pub fn totals_on_opening(arguments: Str) -> Text {
  window = Window.new(arguments)
  window.press("qy")
  window.ending().1.cut('\n').0
}

pub const first_totals = "Planet 1. Reigned for 1 hour: 0 laps walked, 6 sacks reaped."
pub const second_totals = "Planet 2. Reigned for 1 hour: 0 laps walked, 0 sacks reaped."

pub fn printed_annals() -> List<Text> {
  printed = run_command("--annals")
  expect printed.exit_code == 0 and printed.stderr == ""
  printed.stdout.lines().map(line => "{line}")
}

pub fn saved_book(file: Str = first_file) -> Book {
  encoded = read_file_bytes(file) else panic("it wasn't saved")
  Book.decode(encoded) else panic("it's damaged")
}
