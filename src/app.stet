// The state of the interface, and what the player can do to it.
import ./open_book { OpenBook }
import ./planet { Planet }
import ./reign { Reign }
import ./shelf { Problem }
import ./sky

// Time passes only on the map, and only while it isn't paused. The chronicle's page has the lap
// that's selected.
pub type Page = help | map | chronicle(Size)

pub data App {
  kept: OpenBook,
  game: Reign,
  page: Page = :help,
  is_paused: Bool = false,
  is_confirming_quit: Bool = false,
  // Why the last save failed, until one succeeds.
  save_failure: Problem? = none,
}

// Takes up the planet's unfinished reign, if it has one.
pub fn App.new(take kept: OpenBook) -> App {
  claim if (old kept).book.unfinished is some(unfinished) {
    identical(result.game, unfinished.game.value) and result.page is :map and result.is_paused
  } else {
    result.game.time == 0 and result.page is :help
  }

  if kept.book.unfinished is some(unfinished) {
    return App { game: unfinished.game.value, kept, page: :map, is_paused: true }
  }

  App { game: Reign.new(Planet.new(kept.book.planet_number)), kept }
}

pub fn App.planet_number(self) -> Int { @kept.book.planet_number }

// A later reign skips the help, but waits until the player is ready.
pub fn App.begin_again(edit self) {
  @game = Reign.new(Planet.new(@planet_number()))
  @page = :map
  @is_paused = true
}

pub fn App.give_up(edit self) {
  @kept.book.give_up()
  @begin_again()
  @save()
}

pub fn App.move_to_new_planet(edit self) {
  left = @planet_number()
  @kept = OpenBook.open_blank(except: [left])
  shelf.unlock(left)
  @begin_again()
}

pub fn App.is_running(self) -> Bool { @page is :map and not @is_paused and not @is_confirming_quit }

pub fn App.open_chronicle(edit self) { @page = :chronicle(@game.record.lap_count() - 1) }

pub fn App.pass_minutes(edit self, minutes: Size) {
  // The player is taken from the map when the stores give out, and not before.
  claim if @game.stores == 0 {
    @page is :chronicle(_)
  } else {
    @page == old @page and @game.time == old @game.time + minutes
  }

  for _ in 0..minutes { @pass_minute() }
  if @game.is_over() { @open_chronicle() }
}

fn App.pass_minute(edit self) {
  if @game.is_over() { return }
  @game.pass_minute()
  if @game.is_over() { _ = @kept.book.finish(@game) }
  if @game.is_over() or @game.time % sky.day == 0 { @save() }
}

pub fn App.save(edit self) {
  @kept.book.put_down(@game, Clock.now())
  if @kept.is_saved() { return }
  @save_failure = none
  @kept.save() catch problem { @save_failure = problem }
}

// Returns why something would be lost by leaving now, just after a save.
pub fn App.reason_unsaved(self) -> Problem? {
  if @kept.is_saved() { none } else { @save_failure }
}
