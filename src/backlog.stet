// What has been drawn and the terminal hasn't yet taken. It waits here, and a task of its own sends
// it, so that keys and signals still act while the terminal is frozen.
//
// The exception is what gives the terminal back to the shell, at Ctrl-Z or at the end. That can't
// wait here, since the program is about to stop. So the backlog is first left to empty, and then
// output takes the direct route. That blocks the whole program if the terminal freezes, which is
// why the reign is always saved before.
import screen_io { ScreenIo }
import tasks

// How long a frame may hold up the keys, so that a terminal that's only slow gets fewer frames.
const time_for_frame = 500ms

type Route = by_backlog | direct

shared port Backlog = Unsent { is_empty, bytes, add, remove, route, set_route }
default Backlog = Unsent {}

const changed = tasks.Notify.new()

type Unsent { queued: List<u8> = [], present_route: Route = :by_backlog }

fn Unsent.is_empty(self) -> Bool { @queued.is_empty() }

fn Unsent.bytes(self) -> List<u8> { @queued }

fn Unsent.add(edit self, output: [u8]) {
  @queued.extend(output)
  changed.wake_all()
}

fn Unsent.remove(edit self, count: Size) {
  @queued.remove_range(0, count)
  changed.wake_all()
}

fn Unsent.route(self) -> Route { @present_route }

fn Unsent.set_route(edit self, route: Route) { @present_route = route }

pub fn has_unsent() -> Bool { not Backlog.is_empty() }

// Gives the terminal all that's added, until it's canceled.
pub fn keep_sending() {
  while tasks.may_wait() and changed.wait_until(() => has_unsent()) {
    output = Backlog.bytes()

    // This ends short only if it's canceled or the terminal has gone, and the rest is then dropped.
    _ = Stdout.write_unbuffered(output, 0)
    Backlog.remove(output.size)
  }
}

// Returns false if the time runs out, or a signal cancels the wait.
fn wait_until_sent(time: Duration = forever) -> Bool {
  changed.wait_until(time, () => Backlog.is_empty())
}

// Takes the direct route for good, once the terminal has taken the backlog. It has as long as it
// needs until a signal has come, and then `time_after_signal`. If that isn't enough, the route
// stays as it is, so that the program can end without blocking.
pub fn drain_and_go_direct(time_after_signal: Duration) {
  is_sent = wait_until_sent() or tasks.uncanceled(time_after_signal, () => wait_until_sent())
  if is_sent { Backlog.set_route(:direct) }
}

// A screen that takes the direct route from Ctrl-Z until the next frame.
pub data Screen {}

pub Screen is ScreenIo {
  forward size, palette, is_full_screen, hold, release, write, read, wait_for_resize

  fn suspend(self) -> ScreenIo.suspend {
    if not wait_until_sent() { return :canceled }
    Backlog.set_route(:direct)
    ScreenIo.suspend()
  }

  fn draw(self, frame: Str) -> ScreenIo.draw {
    Backlog.set_route(:by_backlog)
    ScreenIo.draw(frame)
  }
}

// Standard output, by the present route.
pub data Output {}

pub Output is Stdout {
  fn write(self, output: [u8]) {
    match Backlog.route() {
      :by_backlog => Backlog.add(output)
      :direct => Stdout.write(output)
    }
  }

  fn flush(self) -> Stdout.flush {
    match Backlog.route() {
      :by_backlog => :done
      :direct => Stdout.flush()
    }
  }

  // Only `Screen.draw` leads here, so the route is by the backlog.
  fn write_unbuffered(self, frame: [u8], _more_ms: Int) -> Stdout.write_unbuffered {
    was_keeping_up = Backlog.is_empty()
    Backlog.add(frame)
    if was_keeping_up { _ = wait_until_sent(time_for_frame) }
    :done
  }
}
