// The state of the interface, and what the player can do to it.
import ./sky { Minute }

pub type App { pub readonly time: Minute = 0 }

pub fn App.new() -> App { App {} }

pub fn App.pass_minute(edit self) { @time += 1 }
