// The forced march, as the player orders it. Its steps and their cost are in kingdom.tests.
import ./testing/controls { left, right, up }
import ./testing/player { Player, fill_disk, paused }
import ./view

with view

const forced_march = "Forced march! The legs tire fast."

// ## Forcing the pace

test "f forces the pace, which a barrier doesn't ease and a new reign doesn't have" {
  expect Player.new().step_ends(4) == [28, 56, 84, 112]
  var player = Player.new()
  player.press("f")
  expect player.pace() == "Forced" and player.herald() == forced_march
  expect player.step_ends(4) == [21, 42, 64, 86]
  player.skip_to(176)
  expect not player.screen().contains("barred")
  player.skip_to(177)
  expect player.herald().starts_with("The way is barred!")
  expect player.screen().lines()[1].ends_with("Forced ■■■■■■······")
  player.skip_to_end()
  expect player.state.game.time == 764 and player.state.game.realm.is_forced
  player.press("r")
  expect player.pace() == "Legs"
}

test "a step that's under way isn't quickened" {
  var player = Player.new()
  player.skip_to(10)
  player.press("f")
  expect player.step_ends(3) == [28, 49, 70]
}

test "f breaks camp" {
  var player = Player.new()
  player.press(" ")
  player.skip_to(10)
  player.press("f")
  expect player.step_ends(3) == [31, 52, 74]
}

test "f works while paused, and the key line says what it would do" {
  var player = Player.new()
  player.press("p")
  expect player.screen().contains("f force pace")
  for key in ["f", left] { player.press(key) }
  player.wait(5)
  expect player.pace() == "Forced" and player.screen().contains("f ease pace")
  expect player.herald() == paused and player.state.game.realm.vigor == 36 * 60
}

test "f does nothing on the other pages, or at a question" {
  var player = Player.new()
  player.fill_annals()
  player.press("r")
  player.skip(10)
  player.press(each("", "f", " "))
  fill_disk()
  for key in each("?", "c", "cb", "cb\r", "q", "qy").chars { player.press("{key}") }
  (screen, game) = (player.screen(), player.state.game)
  player.press("f")
  expect player.state.game == game and player.screen() == screen
}

// ## Easing it

test "f again eases the pace at once, and the step that's under way keeps its time" {
  var player = Player.new()
  player.press("f")
  player.skip_to(10)
  player.press("f")
  expect player.pace() == "Legs" and player.herald().starts_with("At this latitude")
  expect player.step_ends(3) == [21, 49, 77]
}

test "making camp eases the pace" {
  (camp, march) = each((" ", " "), (right, left))
  var player = Player.new()
  player.press("f")
  player.skip_to(10)
  player.press(camp)
  expect player.pace() == "Legs"
  player.skip_to(40)
  player.press(march)
  expect player.pace() == "Legs" and player.step_ends(3) == [51, 79, 107]
}

test "steering keeps the forced pace, until the legs can't pay for a step" {
  var player = Player.new()
  player.press("f" + up.repeat(5))
  expect player.step_ends(5) == [21, 40, 57, 71, 82]
  expect player.step_ends(11) == List.filled_by(11, step => 91 + 9 * step)
  expect player.state.game.time == 181 and player.state.game.realm.vigor == 59
  expect player.pace() == "Forced"
  player.skip_to(182)
  expect player.pace() == "Legs" and player.step_ends(1) == [193]
  player.skip_to_end()
  expect player.state.game.time == 1603
}
