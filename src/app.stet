// The state of the interface, and what the player can do to it.
import ./planet { Planet }
import ./reign { Reign }

pub data App { game: Reign }

pub fn App.new(seed: Int) -> App { App { game: Reign.new(Planet.new(seed)) } }
