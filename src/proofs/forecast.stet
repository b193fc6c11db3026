// What a player can rely on, stated of the real reign and not of the forecast's copy. Each of these
// functions plays a reign on with no keys, and is proved to return true.
part of forecast

// Something first spoils at just the minute that was warned of, or with no warning, nothing spoils
// for two hours. Only the end of the reign can come first.
pub fn warning_comes_true(start: Reign) -> Bool {
  require upkeep.harm(start.sun_height()) == 0
  claim result

  warning = coming_harm(start)
  var game = start
  for minutes in 1..=120 {
    invariant game.world == start.world and game.time == start.time + minutes - 1
    invariant game.realm == start.realm.left_alone(start.world, minutes - 1)
    invariant if warning is some(harm) { minutes <= harm.minutes }

    if game.is_over() { return true }
    game.pass_minute()
    height = game.sun_height()
    prove sky.climate(height) == climate_after(start.world, start.realm, start.time, minutes)
    if warning is some(harm) and minutes == harm.minutes {
      return upkeep.harm(height) > 0 and sky.climate(height) == harm.climate
    }

    if upkeep.harm(height) > 0 { return false }
  }

  warning is none
}

// After the order that's advised, nothing spoils up to and in the minute that was warned of.
pub fn advice_is_safe(start: Reign, harm: Harm) -> Bool {
  claim result

  if start.is_over() or not can_be_escaped(start, harm) { return true }
  var game = start
  game.obey(if start.realm.is_camped { :march } else { :camp })
  spec advised = game.realm
  for minutes in 1..=harm.minutes {
    invariant game.world == start.world and game.time == start.time + minutes - 1
    invariant game.realm == advised.left_alone(start.world, minutes - 1)

    if game.is_over() { return true }
    game.pass_minute()
    height = game.sun_height()
    if upkeep.harm(height) > 0 { return false }
  }

  true
}
