// What the sun will do to a kingdom if the player presses no more keys.
import ./kingdom { Kingdom }
import ./planet { Planet }
import ./reign { Reign }
import ./sky { Climate, Minute }

const warning_minutes = 2 * 60

// Frost or heat that's this many minutes away.
pub data Harm { climate: Climate, minutes: Size } where climate is not :mild

// Returns the harm that a safe kingdom should be warned of.
pub fn coming_harm(game: Reign) -> Harm? {
  if sky.climate(game.sun_height()) is not :mild { return none }
  first_harm(game.world, game.realm, game.time, warning_minutes)
}

// Says whether breaking camp, or making camp on the march, would keep the kingdom safe through the
// minute when a harm is due.
pub fn can_be_escaped(game: Reign, harm: Harm) -> Bool {
  var realm = game.realm
  realm.set_camped(not realm.is_camped)
  first_harm(game.world, realm, game.time, harm.minutes) is none
}

// This walks a copy of the kingdom and not of the reign, which would stop when its stores gave out.
fn first_harm(world: Planet, start: Kingdom, now: Minute, last_minute: Size) -> Harm? {
  var realm = start
  for minutes in 1..=last_minute {
    _ = realm.pass_minute(world)
    climate = sky.climate(sky.sun_height(realm.place(), now + minutes))
    if climate is not :mild { return Harm { climate, minutes } }
  }

  none
}
