// These tests run the real main on a fake terminal.
with main

test "q quits, and the terminal is put back" {
  // If the q were lost, the program would rightly keep running.
  run_as_written()
  Stdin.after(1s, "\r")
  Stdin.after(2s, "qy")
  expect main() == 0 and Terminal.mode is :normal
  expect Stdout.out.contains("spring")
  expect Stdout.out.contains("Reigned for 0 hours: 0 laps walked, ")
}

test "it plays the planet that's asked for, and names it on quitting" {
  run_as_written()
  number = each("42", "-3", "9223372036854775807")
  Env.arguments = [number]
  Stdin.after(1s, "\r")
  Stdin.after(2s, "qy")
  expect main() == 0 and Stdout.out.contains("Planet {number}. Reigned for")
  expect Stdout.out.contains("Saved. Run dawn {number} to go on.")
}

test "with no number, it plays a random planet" {
  run_as_written()
  Stdin.after(1s, "\r")
  Stdin.after(2s, "qy")
  expect main() == 0
  drawn = try Random.below.calls[0].result
  expect Stdout.out.contains("Planet {drawn}. Reigned for")
}

test "it draws in color only on a terminal that has enough colors" {
  run_as_written()
  (name, forbids, is_colored) =
    each(("xterm-256color", false, true), ("xterm-256color", true, false), ("xterm", false, false))
  Env.vars["TERM"] = name
  if forbids { Env.vars["NO_COLOR"] = "1" }
  Stdin.after(1s, "q")
  expect main() == 0 and has_background_color(Stdout.out) == is_colored
}

fn has_background_color(output: [u8]) -> Bool {
  output.split('\x1b').any(escape => {
    (codes, rest) = escape.trim_chars("[").cut('m')
    rest is not none and codes.split(';').any(code => code.to_int() is some(40..=48 | 100..=107))
  })
}

test "Ctrl-C isn't a success" {
  run_as_written()
  Stdin.after(1s, "\x03")
  expect main() == 130
}

test "the terminal is put back after SIGTERM" {
  run_as_written()  // If the signal were lost, the program would rightly keep running.
  Signals.after(1s, :term)
  _ = main()
  expect Terminal.mode is :normal and Signals.exit_signal == :term
}

test "it says so if there's no terminal" {
  Terminal.attached = false
  expect main() == 1 and Log.lines.any(line => line.contains("can't use the terminal"))
}
