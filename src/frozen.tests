// These tests run the real main on a fake terminal that stops reading for a while.
import sim
import tasks
import ./main
import ./reign { Order, Reign, first_planet }
import ./shelf { first_file }
import ./testing/controls { Leaving, time_of, up }

with main

// It takes nothing between these two times.
data FrozenTerminal { from: MonotonicTime, until: MonotonicTime }

fn FrozenTerminal.is_frozen(self) -> Bool { @from <= Clock.monotonic() < @until }

FrozenTerminal is Stdout {
  forward flush

  // A real one would block the whole program here, and perhaps for good.
  fn write(self, output: [u8]) {
    if @is_frozen() and not Fs.files.has(first_file) { Log.line("blocked with the reign unsaved") }
    Stdout.write(output)
  }

  fn write_unbuffered(self, output: [u8], more_ms: Int) -> Stdout.write_unbuffered {
    if @is_frozen() and tasks.sleep(@until - Clock.monotonic()) is not :woke { return :canceled }
    Stdout.write_unbuffered(output, more_ms)
  }
}

// Plays planet 1 with these orders at minute 0, and freezes when the reign is this many minutes
// old.
fn play_with_freeze(
  minute: Int,
  length: Duration,
  size: (Int, Int) = (80, 24),
  orders: Str = "",
) -> u8 {
  sim.set_max_delay(0ms)
  Env.arguments = ["1"]
  (Terminal.columns, Terminal.rows) = size
  Stdin.after(0s, "\r{orders}")
  from = Clock.monotonic() + time_of(minute)
  status = with Stdout = FrozenTerminal { from, until: from + length } { main.main() }
  expect Log.lines.is_empty() and Terminal.mode is :normal
  status
}

fn saved_reign() -> Reign {
  unfinished = shelf.read(1).unfinished else panic("there's no unfinished reign")
  unfinished.game.value
}

type EarlyMinute = Int where 2 <= it <= 16

// Returns the exit status that main should give.
fn leave_after(time: Duration, how: Leaving) -> u8 {
  if how.signal is some(kind) { Signals.after(time, kind) } else { Stdin.after(time, how.keys) }
  if how is :quit { 0 } else { 130 }
}

table Move    | keys: [Str] {
  north       | ["w"]
  south       | ["s"]
  camp        | ["d"]
  march       | ["a"]
  change_pace | ["f"]
  pause       | ["p"]
  look_back   | ["c", "\x1b"]
  think_again | ["q", "\x1b"]
}

table order_of(move: Move) -> Order? {
  :north                               => Order.steer(:north)
  :south                               => Order.steer(:south)
  :camp                                => Order.camp
  :march                               => Order.march
  :change_pace                         => Order.change_pace
  :pause or :look_back or :think_again => none
}

test "whatever is done behind a frozen terminal is done in order, to the reign that was last shown" (
  minute: EarlyMinute,
  moves: List<Move>,
  how: Leaving,
) {
  run_as_written()
  set_time_limit(120s)
  var time = time_of(minute) + 3s
  for move in moves.first_items(5) {
    for key in move.keys {
      Stdin.after(time, key)
      time += 200ms
    }
  }

  status = leave_after(time, how)
  began = Clock.monotonic()
  expect play_with_freeze(minute, 1h, size: (40, 6)) == status
  if how is :terminate | :hang_up { expect Clock.monotonic() < began + time + 15s }

  // So small a screen may have nothing new to draw for a few beats.
  saved = saved_reign()
  expect minute - 1 <= saved.time <= minute + 10
  var expected = Reign.new(first_planet)
  for _ in 0..saved.time { expected.pass_minute() }
  for order in moves.first_items(5).filter_map(order_of) { expected.obey(order) }
  expect saved == expected
}

test "a paused reign is saved before anything blocks on a frozen terminal" {
  run_as_written()
  Stdin.after(time_of(4), "p")
  status = leave_after(5s, each(Leaving.all))
  expect play_with_freeze(10, 1h) == status and saved_reign().time == 4
}

test "the clock goes on from where it stood when the terminal reads again, at its usual pace" {
  run_as_written()
  (length, minutes_shown) = each((0s, 40), (3s, 42), (30s, 42))
  _ = leave_after(time_of(40) + length, :quit)
  expect play_with_freeze(20, length) == 0 and saved_reign().time == minutes_shown
}

test "a reign that's left alone through a freeze ends at the minute that it would have" {
  run_as_written()
  Stdin.after(30s + time_of(800), "q")
  expect play_with_freeze(66, 30s, size: (20, 3)) == 0
  expect shelf.read(1).annals.reigns.map(kept => kept.time) == [771]
}

test "a freeze late in a reign doesn't end it, and SIGTERM then saves it" {
  run_as_written()
  set_time_limit(120s)
  status = leave_after(time_of(1000) + 30s, :terminate)
  expect play_with_freeze(1000, 1h, orders: up.repeat(5)) == status

  Stdout.out.clear()
  Env.arguments = ["--annals"]
  expect main.main() == 0
  expect Stdout.out.utf8_lossy().lines() is [line]
    and line.starts_with("Planet 1, unfinished. Reigned for 16 hours:")
}

test "a reign is saved before Ctrl-Z gives the terminal to the shell, where it may freeze" {
  run_as_written()
  Stdin.after(time_of(4), "\x1a")
  Signals.after(5s, :term)
  expect play_with_freeze(6, 1h) == 130 and saved_reign().time == 4
}
