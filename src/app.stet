// The state of the interface, and what the player can do to it.
import ./planet { Planet }
import ./reign { Reign }

// The chronicle's page has the lap that's selected.
pub type Page = map | chronicle(Size)

pub data App { game: Reign, page: Page = :map }

pub fn App.new(seed: Int) -> App { App { game: Reign.new(Planet.new(seed)) } }

pub fn App.open_chronicle(edit self) { @page = :chronicle(@game.record.lap_count() - 1) }

pub fn App.pass_minutes(edit self, minutes: Size) {
  for _ in 0..minutes { @game.pass_minute() }
  if @game.is_over() { @open_chronicle() }
}
