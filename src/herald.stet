// The herald's line below the map, and the paused line that takes its place.
import extra/term_ui as ui
import ./climate_colors { climate_style }
import ./forecast
import ./globe
import ./kingdom
import ./legs
import ./reign { Reign }
import ./sky
import ./upkeep { loaves_per_sack }
import ./words

// Says the most pressing thing.
pub fn show(game: Reign) {
  climate = sky.climate(game.sun_height())
  is_urgent = climate is not :mild
    or game.realm.is_barred(game.world)
    or forecast.coming_harm(game) is not none
  ui.label(news(game), style: climate_style(climate, bold: is_urgent))
}

fn news(game: Reign) -> Text {
  height = game.sun_height()
  climate = sky.climate(height)
  if game.realm.is_barred(game.world) {
    return with_harm("The way is barred! Steer {open_sides(game)}.", game)
  }

  is_morning = sky.is_morning(game.realm.place(), game.time)
  match climate {
    :frost if is_morning => "{loss(height)} Camp for the dawn, or leave the pole."
    :frost => "{loss(height)} The sun has set, and lies to the west."
    :heat if is_morning => "{loss(height)} Hurry west, which is quicker near a pole."
    :heat => "{loss(height)} The dawn is lost. Camp for the dusk."
    :mild if warning(game) is some(warned) => warned
    :mild if game.realm.is_camped => "In camp. The legs recover, and the people eat half as much."
    :mild => calm_news(game)
  }
}

const calm_pause = "Paused. You can set a course, and press p to go on."

// This takes the herald's place while the game is paused.
pub fn paused_line(game: Reign) -> Text {
  // If it says only that I can set a course and go on, I'm safe, and my way is open.
  claim if result == calm_pause {
    upkeep.harm(game.sun_height()) == 0 and not game.realm.is_barred(game.world)
  }

  if game.realm.is_barred(game.world) {
    return with_harm("Paused. Barred! Steer {open_sides(game)}.", game)
  }

  with_harm(if sky.climate(game.sun_height()) is :mild { calm_pause } else { "Paused." }, game)
}

fn loss(height: sky.Height) -> Text {
  proved require sky.climate(height) is not :mild

  cry = if sky.climate(height) is :frost { "Freezing" } else { "Scorching" }
  "{cry}! Losing {(upkeep.harm(height) * 60).ceil_div(loaves_per_sack)} sacks an hour."
}

fn warning(game: Reign) -> Text? {
  harm = try forecast.coming_harm(game)
  name = if harm.climate is :frost { "Frost" } else { "Heat" }
  when = "{name} in {words.hours_and_minutes(harm.minutes)}."
  if not forecast.can_be_escaped(game, harm) { return when }
  if game.realm.is_camped { "{when} March on." } else { "{when} Camp." }
}

// Adds what the kingdom is losing, or else any warning.
fn with_harm(line: Str, game: Reign) -> Text {
  height = game.sun_height()
  if sky.climate(height) is not :mild { return "{line} {loss(height)}" }
  if warning(game) is some(warned) { "{line} {warned}" } else { line }
}

fn open_sides(game: Reign) -> Str {
  proved require game.realm.is_barred(game.world)

  // It names each side that's open, and none that's closed.
  spec cell = game.realm.cell
  claim (result != "south") == kingdom.is_open_ahead(game.world, cell, cell.row - 1)
  claim (result != "north") == kingdom.is_open_ahead(game.world, cell, cell.row + 1)
  claim result == "north" or result == "south" or result == "north or south"

  if game.world.step(game.realm.cell, :northwest) is none { return "south" }
  if game.world.step(game.realm.cell, :southwest) is none { "north" } else { "north or south" }
}

fn calm_news(game: Reign) -> Text {
  harvest = game.record.latest().harvest
  if harvest > 0 { return "Reaped {harvest.with_noun("sack", "sacks")}." }
  if game.realm.is_forced { return "Forced march! The legs tire fast." }

  row = game.realm.cell.row
  lead = globe.column_width / sky.dawn_speed - legs.step_minutes(row, row, game.realm.vigor)
  if lead > 0 {
    "At this latitude the legs outrun the sun."
  } else if lead < 0 {
    "At this latitude the sun outruns the legs."
  } else {
    "At this latitude the legs keep pace with the sun."
  }
}
