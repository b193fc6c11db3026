// The state of the interface, and what the player can do to it.
import ./open_book { OpenBook }
import ./planet { Planet }
import ./reign { Reign }
import ./shelf { Problem }
import ./sky

// Time passes only on the map, and only while it isn't paused. A chronicle's page has the lap
// that's selected.
pub type Page = help | map | chronicle(Size) | annals(Bookmark) | past_chronicle(Bookmark, Size)

// The place that's selected in the annals, and the lap to go back to in the present chronicle.
pub data Bookmark { place: Size, present_lap: Size }

// What q has led to.
pub type Question = leave | quit_unsaved

pub data App {
  kept: OpenBook,
  // The planets that n left before they could be saved. They stay locked until they are.
  left_behind: List<OpenBook> = [],
  game: Reign,
  is_new_best: Bool = false,
  page: Page = :help,
  is_paused: Bool = false,
  question: Question? = none,
  // The top line says "not saved" from a failed save until one succeeds. That can outlast the reign
  // that wasn't saved, so ask `loss_on_leaving` whether anything is still at stake.
  last_save_failure: Problem? = none,
}

// Takes up the planet's unfinished reign, if it has one.
pub fn App.new(take kept: OpenBook) -> App {
  claim if (old kept).book.unfinished is some(unfinished) {
    identical(result.game, unfinished.game.value) and result.page is :map and result.is_paused
  } else {
    result.game.time == 0 and result.page is :help
  }

  if kept.book.unfinished is some(unfinished) {
    return App { game: unfinished.game.value, kept, page: :map, is_paused: true }
  }

  App { game: Reign.new(Planet.new(kept.book.planet_number)), kept }
}

pub fn App.planet_number(self) -> Int { @kept.book.planet_number }

// A later reign skips the help, but waits until the player is ready.
pub fn App.begin_again(edit self) {
  @game = Reign.new(Planet.new(@planet_number()))
  @is_new_best = false
  @page = :map
  @is_paused = true
  @question = none
}

pub fn App.give_up(edit self) {
  // A reign that's given up can't be taken up, and never enters the annals.
  claim @kept.book.unfinished is none and identical(@kept.book.annals, old @kept.book.annals)

  @kept.book.give_up()
  @begin_again()
  @save()
}

pub fn App.move_to_new_planet(edit self) {
  @left_behind.push(@kept)
  @kept = OpenBook.open_blank(except: @left_behind.map(left => left.book.planet_number))
  @close_saved_planets()
  @begin_again()
}

pub fn App.is_running(self) -> Bool { @page is :map and not @is_paused and @question is none }

pub fn App.open_chronicle(edit self) { @page = :chronicle(@game.record.lap_count() - 1) }

pub fn App.pass_minutes(edit self, minutes: Size) {
  // The player is taken from the map when the stores give out, and not before.
  claim if @game.stores == 0 {
    @page is :chronicle(_)
  } else {
    @page == old @page and @game.time == old @game.time + minutes
  }

  for _ in 0..minutes { @pass_minute() }
  if @game.is_over() { @open_chronicle() }
}

fn App.pass_minute(edit self) {
  // A reign enters the annals in the minute that it ends, and at no other.
  claim if old @game.stores > 0 and @game.stores == 0 {
    @kept.book.unfinished is none and @kept.book.annals == (old @kept.book.annals).with_reign(@game)
  } else {
    identical(@kept.book.annals, old @kept.book.annals)
  }

  if @game.is_over() { return }
  @game.pass_minute()
  if @game.is_over() { @is_new_best = @kept.book.finish(@game) }
  if @game.is_over() or @game.time % sky.day == 0 { @save() }
}

pub fn App.save(edit self) {
  // It's the reign as it stands that's saved, and saving changes neither it nor the annals.
  claim identical(@game, old @game) and identical(@kept.book.annals, old @kept.book.annals)
  claim if @game.time > 0 and @game.stores > 0 {
    @kept.book.unfinished is some(unfinished) and identical(unfinished.game.value, @game)
  } else {
    identical(@kept.book.unfinished, old @kept.book.unfinished)
  }

  // Whatever couldn't be saved has a reason to be given.
  claim @is_all_saved() or @last_save_failure is not none

  @kept.book.put_down(@game, Clock.now())
  if @is_all_saved() { return }

  @last_save_failure = none
  @kept.save() catch problem { @last_save_failure = problem }
  for edit left in @left_behind {
    left.save() catch problem { @last_save_failure = problem }
  }

  @close_saved_planets()
}

fn App.close_saved_planets(edit self) {
  for left in @left_behind {
    if left.is_saved() { shelf.unlock(left.book.planet_number) }
  }

  @left_behind.retain(left => not left.is_saved())
}

fn App.is_all_saved(self) -> Bool { @kept.is_saved() and @left_behind.is_empty() }

// Just after a save, this returns why something would be lost by leaving. It's none even after a
// failed save, if the only reign that wasn't saved has since been given up.
pub fn App.loss_on_leaving(self) -> Problem? {
  if @is_all_saved() { none } else { @last_save_failure }
}
