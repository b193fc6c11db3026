// Each way of leaving a reign: what it asks, what it saves and what it prints.
import server/scenarios { wait }
import ./shelf
import ./testing/controls { Leaving }
import ./testing/player { Player, paused }
import ./testing/window { Window, on_machine, printed_annals, reign_until }
import ./view

// ## q

test "only y quits a reign, from any page" with view {
  var player = Player.new()
  player.wait(1)
  player.press(each("p", "c", "?"))
  for key in ["q", "q", "\r", " "] { player.press(key) }
  expect player.screen().contains("Leave the throne?") and not player.session.has_quit()
  player.press("y")
  expect player.session.has_quit()
}

test "at minute 0, q asks on the map, but quits at once from the help" with scenarios {
  on_machine(() => {
    window = Window.new("1")
    window.press("\rq")
    expect window.shows("Leave the throne?")
    window.press("n?")
    expect window.shows("begin the reign") and not window.shows("Leave the throne?")
    window.press("q")
    expect window.ending() == (0, "")
  })
}

test "q quits at once when the reign is over" with view {
  var player = Player.new()
  player.skip_to_end()
  player.press("q")
  expect player.session.has_quit()
}

test "g gives a saved reign up for good, from any page, and begins afresh" with view {
  var player = Player.new()
  player.skip(100)
  player.state.save()
  player.press(each("p", "c", "?"))
  for key in ["q", "g"] { player.press(key) }
  expect player.state.game.time == 0 and player.herald() == paused
  expect shelf.read(1).is_blank() and not player.session.has_quit()
}

// ## Ctrl-C and signals

test "Ctrl-C and signals save silently, and g gives the reign up" with scenarios {
  (how, status) = each((Leaving.control_c, 130), (:terminate, 143), (:hang_up, 129))
  on_machine(() => {
    first = reign_until(100, orders: " ")
    first.leave(how)
    expect first.ending() == (status, "")

    second = Window.new("1")
    expect second.shows("Space march")
    expect second.shows(
      "Paused. You can set a course, and press p to go on. Heat in 0:30. March on."
    )
    second.press("qg")
    expect second.shows("Paused.") and second.shows("60 sacks")
    second.press("qy")
    expect second.ending() == (0, "")
    expect printed_annals() == ["No reigns yet."]
  })
}

// ## Ctrl-Z

test "Ctrl-Z saves on any page and keeps the planet open, and fg shows what was there"
    with scenarios {
  (keys, page) = each(
    ("p", "Paused."),
    ("c", "The Chronicle"),
    ("cb", "The Annals"),
    ("?", "The Kingdom of Dawn"),
    ("q", "Leave the throne?"),
  )
  on_machine(() => {
    window = reign_until(100)
    window.press(keys)
    screen = window.screen()
    expect screen.contains(page)

    window.press("\x1a")
    expect window.screen().is_blank()
    expect printed_annals()
      == ["Planet 1, unfinished. Reigned for 1 hour: 0 laps walked, 6 sacks reaped."]
    expect Window.new("1").ending() == (1, "dawn: planet 1 is open in another window")

    window.process.signal(:cont)
    wait(1s)
    expect window.screen() == screen
  })
}
