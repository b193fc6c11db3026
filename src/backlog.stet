// What has been drawn and the terminal hasn't yet taken. It waits here, and a task of its own sends
// it, so that keys and signals still act while the terminal is frozen.
import screen_io { ScreenIo }
import tasks

// How long a frame may hold up the keys, so that a terminal that's only slow gets fewer frames.
const time_for_frame = 500ms

pub shared port Backlog = Unsent { is_empty, bytes, add, remove, is_bypassed, set_bypassed }
default Backlog = Unsent {}

const changed = tasks.Notify.new()

pub type Unsent { queued: List<u8> = [], is_direct: Bool = false }

fn Unsent.is_empty(self) -> Bool { @queued.is_empty() }

fn Unsent.bytes(self) -> List<u8> { @queued }

fn Unsent.add(edit self, output: [u8]) {
  @queued.extend(output)
  changed.wake_all()
}

fn Unsent.remove(edit self, count: Size) {
  @queued.remove_range(0, count)
  changed.wake_all()
}

fn Unsent.is_bypassed(self) -> Bool { @is_direct }

fn Unsent.set_bypassed(edit self, is_bypassed: Bool) { @is_direct = is_bypassed }

// Gives the terminal all that's added, until it's canceled.
pub fn keep_sending() {
  while tasks.may_wait() and changed.wait_until(() => not Backlog.is_empty()) {
    output = Backlog.bytes()

    // This ends short only if it's canceled or the terminal has gone, and the rest is then dropped.
    _ = Stdout.write_unbuffered(output, 0)
    Backlog.remove(output.size)
  }
}

fn wait_until_sent(time: Duration) -> Bool { changed.wait_until(time, () => Backlog.is_empty()) }

// Call this before the terminal is given back to the shell, which has to be written without delay.
// Once the terminal has taken everything, output goes straight to it until the next frame. That can
// block the whole program, so save first. Returns false if the wait was canceled.
pub fn catch_up() -> Bool {
  Backlog.set_bypassed(wait_until_sent(forever))
  Backlog.is_bypassed()
}

// Standard output, by way of the backlog.
pub data Output {}

pub Output is Stdout {
  fn write(self, output: [u8]) {
    if Backlog.is_bypassed() { Stdout.write(output) } else { Backlog.add(output) }
  }

  fn flush(self) -> Stdout.flush {
    if Backlog.is_bypassed() { Stdout.flush() } else { :done }
  }

  fn write_unbuffered(self, frame: [u8], _more_ms: Int) -> Stdout.write_unbuffered {
    was_keeping_up = Backlog.is_empty()
    Backlog.set_bypassed(false)
    Backlog.add(frame)
    if was_keeping_up { _ = wait_until_sent(time_for_frame) }
    :done
  }
}

// A screen that catches up before Ctrl-Z stops the program.
pub data Screen {}

pub Screen is ScreenIo {
  forward size, palette, is_full_screen, hold, release, draw, write, read, wait_for_resize

  fn suspend(self) -> ScreenIo.suspend {
    if catch_up() { ScreenIo.suspend() } else { :canceled }
  }
}
