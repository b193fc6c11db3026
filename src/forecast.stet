// What the sun will do to a kingdom if the player presses no more keys.
part proofs/forecast

import ./kingdom { Kingdom }
import ./planet { Planet }
import ./reign { Reign }
import ./sky { Climate, Minute }
import ./upkeep

const warning_minutes = 2 * 60

// Frost or heat that's this many minutes away.
pub data Harm { climate: Climate, minutes: Size } where climate is not :mild

// Returns the harm that a safe kingdom should be warned of.
pub fn coming_harm(game: Reign) -> Harm? {
  if sky.climate(game.sun_height()) is not :mild { return none }
  first_harm(game.world, game.realm, game.time, warning_minutes)
}

// Says whether breaking camp, or making camp on the march, would keep the kingdom safe through the
// minute when a harm is due.
pub fn can_be_escaped(game: Reign, harm: Harm) -> Bool {
  var realm = game.realm
  realm.set_camped(not realm.is_camped)
  first_harm(game.world, realm, game.time, harm.minutes) is none
}

// This walks a copy of the kingdom and not of the reign, which would stop when its stores gave out.
fn first_harm(world: Planet, start: Kingdom, now: Minute, last_minute: Size) -> Harm? {
  claim if result is some(harm) {
    1 <= harm.minutes <= last_minute
      and climate_after(world, start, now, harm.minutes) == harm.climate
  }

  claim every minutes in 1..=last_minute {
    if result is none or result is some(harm) and minutes < harm.minutes {
      climate_after(world, start, now, minutes) is :mild
    }
  }

  var realm = start
  for minutes in 1..=last_minute {
    invariant realm == start.left_alone(world, minutes - 1)
    invariant every earlier in 1..minutes { climate_after(world, start, now, earlier) is :mild }

    realm = realm.a_minute_later(world)
    climate = sky.climate(sky.sun_height(realm.place(), now + minutes))
    if climate is not :mild { return Harm { climate, minutes } }
  }

  none
}

spec fn climate_after(world: Planet, start: Kingdom, now: Minute, minutes: Int) -> Climate {
  sky.climate(sky.sun_height(start.left_alone(world, minutes).place(), now + minutes))
}
