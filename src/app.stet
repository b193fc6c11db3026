// The state of the interface, and what the player can do to it.
import ./planet { Planet }
import ./reign { Reign }

// Time passes only on the map, and only while it isn't paused. The chronicle's page has the lap
// that's selected.
pub type Page = help | map | chronicle(Size)

pub data App {
  planet_number: Int,
  game: Reign,
  page: Page = :help,
  is_paused: Bool = false,
  is_confirming_quit: Bool = false,
}

// A random planet's number is short enough to pass on to a friend.
pub fn random_planet_number() -> Int { Random.below(100_000) }

pub fn App.new(planet_number: Int) -> App {
  App { planet_number, game: Reign.new(Planet.new(planet_number)) }
}

// A later reign skips the help, but waits until the player is ready.
pub fn App.begin_again(edit self, planet_number: Int) {
  self = App { ..App.new(planet_number), page: :map, is_paused: true }
}

pub fn App.is_running(self) -> Bool { @page is :map and not @is_paused and not @is_confirming_quit }

pub fn App.open_chronicle(edit self) { @page = :chronicle(@game.record.lap_count() - 1) }

pub fn App.pass_minutes(edit self, minutes: Size) {
  // The player is taken from the map when the stores give out, and not before.
  claim if @game.stores == 0 {
    @page is :chronicle(_)
  } else {
    @page == old @page and @game.time == old @game.time + minutes
  }

  for _ in 0..minutes { @game.pass_minute() }
  if @game.is_over() { @open_chronicle() }
}
