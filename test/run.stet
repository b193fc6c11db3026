// Types into the built program, PROGRAM, on a terminal of its own, and checks what it draws.
//
// It plays a short reign, is refused a second window, saves and takes the reign up again, to try
// the real terminal, lock and disk. It runs in real time, so test other keys and screens in src/.
import exec
import settings
import tasks
import extra/tui

// The program, playing planet 1. `screen` is a terminal emulator.
type Window { child: exec.Child, screen: tui.Pane }

fn Window.new() -> Window {
  program = settings.program("PROGRAM") else panic("PROGRAM isn't set")
  options = exec.Start {
    input: :terminal,
    output: :terminal,
    error: :terminal,
    rows: 24,
    columns: 80,
    input_permit: exec.any_input(),
    settings: [exec.EnvVar { name: "XDG_STATE_HOME", value: "state" }],
  }

  :started(child) = exec.start("{program} 1", options) else panic("it didn't start")
  Window { child, screen: tui.Pane.new(80, 24, 0) }
}

// Types the keys, and plays the program's output until the screen shows `text`.
fn Window.press(edit self, keys: Str, text: Str) {
  terminal = Exec.stream(@child, :input) else panic("it has no terminal")
  if not keys.is_empty() { terminal.add(keys.bytes) }
  while not @screen.frame(0).text().contains(text) {
    output = tasks.limit_waits(10s, () => terminal.next()) catch _ { none }
    _ = @screen.push(output else panic("it didn't show {text}, but {@screen.frame(0).text()}"))
  }
}

fn Window.expect_exit(self, status: Int) {
  terminal = Exec.stream(@child, :input) else panic("it has no terminal")

  // Read to the end, since it can't end while the terminal's buffer is full.
  while tasks.limit_waits(10s, () => terminal.next()) is not none {}
  if not (exec.wait_for_end(@child) is :exited(code) and code == status) {
    panic("it didn't exit with {status}")
  }
}

fn main() {
  var first = Window.new()
  first.press("", "begin the reign")
  first.press("\r", "Reaped 3 sacks.")
  first.press("pf", "Forced")
  first.press("c", "The Chronicle of Planet 1")

  var refused = Window.new()
  refused.press("", "dawn: planet 1 is open in another window")
  refused.expect_exit(1)

  first.press("qy", "Saved. Run dawn 1 to go on.")
  first.expect_exit(0)

  var later = Window.new()
  later.press("", "Paused.")
  later.press("", "Forced")
  later.press("qy", "Saved.")
  later.expect_exit(0)
}
