// The state of the interface, and what the player can do to it.
import ./planet { Planet }
import ./sky { Minute }

pub type App { pub readonly world: Planet, pub readonly time: Minute = 0 }

pub fn App.new(seed: Int) -> App { App { world: Planet.new(seed) } }

pub fn App.pass_minute(edit self) { @time += 1 }
