// Plays the view with no terminal, for tests of what the pages show and what the keys do. A test
// that uses this says `with view`, to get the disk in src/view.fakes.
import extra/term_ui as ui
import extra/tui { Frame }
import ../app { App }
import ../open_book { OpenBook }
import ../view
import ./controls { beat, up }

with view

pub data Player { state: App, session: ui.Session }

pub fn Player.new(size: (Int, Int) = (80, 24)) -> Player {
  var player = Player { state: App.new(OpenBook.open(1)), session: ui.Session.new(size) }
  _ = player.frame()
  player.press("\r")
  player
}

pub fn Player.frame(edit self) -> Frame {
  @session.render((edit provider) => with ui.View = edit provider {
    view.show(edit @state, is_terminal_behind: false)
  })
}

pub fn Player.screen(edit self) -> Text { @frame().text() }

pub fn Player.top_line(edit self) -> Text { @screen().lines()[0] }

// Returns the line below the sun's gauge, on a screen of 80 by 24.
pub fn Player.herald(edit self) -> Text { @screen().lines()[22] }

pub fn Player.press(edit self, keys: Str) {
  @session.send_keys(keys)
  _ = @frame()
}

pub fn Player.wait(edit self, beats: Int) {
  for _ in 0..beats {
    @session.advance(beat)
    _ = @frame()
  }
}

// Passes the game's time without drawing each beat.
pub fn Player.skip(edit self, minutes: Int) { @state.pass_minutes(minutes) }

// Passes the game's time until this minute of the reign.
pub fn Player.skip_to(edit self, minute: Int) { @skip(minute - @state.game.time) }

// Passes the game's time until the stores give out, and on past that, as a beat may.
pub fn Player.skip_to_end(edit self) {
  while not @state.game.is_over() { @skip(24 * 60) }
}

// Returns "Legs" or "Forced", as the second line has it.
pub fn Player.pace(edit self) -> Text {
  [.., pace, _bar] = @screen().lines()[1].words().list() else panic("there's no second line")
  pace
}

// Walks so many steps, and returns the minute at which each ends.
pub fn Player.step_ends(edit self, steps: Size) -> List<Int> {
  List.filled_by(steps, _ => {
    from = @state.game.realm.cell
    while @state.game.realm.cell == from {
      expect not @state.game.is_resting() and not @state.game.is_over()
      @skip(1)
    }

    @state.game.time
  })
}

// Walks north to the ice, and then around it.
pub fn Player.walk_laps(edit self, laps: Int) {
  @press(up.repeat(5))
  while @state.game.record.finished_laps() < laps and not @state.game.is_over() { @skip(1) }
}

// Finishes two reigns, of 771 and 552 minutes.
pub fn Player.fill_annals(edit self) {
  @skip_to_end()
  for key in ["r", " "] { @press(key) }
  @skip_to_end()
}

// Whatever has no room ends in an ellipsis, or pushes the keys off the last line.
pub fn Player.expect_whole_page(edit self) {
  screen = @screen()
  expect not screen.contains("…") and screen.lines()[23].ends_with("q quit")
}

pub const paused = "Paused. You can set a course, and press p to go on."

pub fn fill_disk() { Fs.free_bytes = 0 }

pub fn free_disk() { Fs.free_bytes = 1_000_000 }
