// The herald's line below the map, and the paused line that takes its place.
import extra/term_ui as ui
import ./climate_colors { climate_style }
import ./forecast
import ./globe
import ./kingdom
import ./legs
import ./reign { Reign }
import ./sky
import ./upkeep { loaves_per_sack }
import ./words

// What's wrong with a kingdom, in the herald's words. `steering` is there if its way is barred.
data Plight { steering: Text?, danger: Danger? }

// Frost or heat is either spoiling the stores or coming.
type Danger = loss(Text) | warning(Text)

fn Plight.new(game: Reign) -> Plight {
  steering = if game.realm.is_barred(game.world) { "Steer {open_sides(game)}." } else { none }
  height = game.sun_height()
  if sky.climate(height) is not :mild { return Plight { steering, danger: :loss(loss(height)) } }
  Plight { steering, danger: if warning(game) is some(warned) { :warning(warned) } else { none } }
}

pub fn show(game: Reign) {
  plight = Plight.new(game)
  is_urgent = plight.steering is not none or plight.danger is not none
  style = climate_style(sky.climate(game.sun_height()), bold: is_urgent)
  ui.label(most_pressing(game, plight), style: style)
}

fn most_pressing(game: Reign, plight: Plight) -> Text {
  if plight.steering is some(steering) {
    return with_loss_or_warning("The way is barred! {steering}", plight.danger)
  }

  match plight.danger {
    some(:loss(losing)) => "{losing} {way_to_safety(game)}"
    some(:warning(warned)) => warned
    none if game.realm.is_camped => "In camp. The legs recover, and the people eat half as much."
    none => calm_news(game)
  }
}

const calm_pause = "Paused. You can set a course, and press p to go on."

// This takes the herald's place while the game is paused.
pub fn paused_line(game: Reign) -> Text {
  // If it says only that I can set a course and go on, I'm safe, and my way is open.
  claim if result == calm_pause {
    upkeep.harm(game.sun_height()) == 0 and not game.realm.is_barred(game.world)
  }

  plight = Plight.new(game)
  if plight.steering is some(steering) {
    return with_loss_or_warning("Paused. Barred! {steering}", plight.danger)
  }

  opening = if plight.danger is some(:loss(_)) { "Paused." } else { calm_pause }
  with_loss_or_warning(opening, plight.danger)
}

fn with_loss_or_warning(line: Str, danger: Danger?) -> Text {
  if danger is some(:loss(told) | :warning(told)) { "{line} {told}" } else { line }
}

fn open_sides(game: Reign) -> Str {
  proved require game.realm.is_barred(game.world)

  // It names each side that's open, and none that's closed.
  spec cell = game.realm.cell
  claim (result != "south") == kingdom.is_open_ahead(game.world, cell, cell.row - 1)
  claim (result != "north") == kingdom.is_open_ahead(game.world, cell, cell.row + 1)
  claim result == "north" or result == "south" or result == "north or south"

  if game.world.step(game.realm.cell, :northwest) is none { return "south" }
  if game.world.step(game.realm.cell, :southwest) is none { "north" } else { "north or south" }
}

fn loss(height: sky.Height) -> Text {
  proved require sky.climate(height) is not :mild

  cry = if sky.climate(height) is :frost { "Freezing" } else { "Scorching" }
  "{cry}! Losing {(upkeep.harm(height) * 60).ceil_div(loaves_per_sack)} sacks an hour."
}

// This is for a kingdom that's freezing or scorching.
fn way_to_safety(game: Reign) -> Str {
  is_morning = sky.is_morning(game.realm.place(), game.time)
  is_freezing = sky.climate(game.sun_height()) is :frost
  if is_freezing and is_morning { return "Camp for the dawn, or leave the pole." }
  if is_freezing { return "The sun has set, and lies to the west." }
  if is_morning { return "Hurry west, which is quicker near a pole." }
  "The dawn is lost. Camp for the dusk."
}

fn warning(game: Reign) -> Text? {
  harm = try forecast.coming_harm(game)
  name = if harm.climate is :frost { "Frost" } else { "Heat" }
  when = "{name} in {words.hours_and_minutes(harm.minutes)}."
  if not forecast.can_be_escaped(game, harm) { return when }
  if game.realm.is_camped { "{when} March on." } else { "{when} Camp." }
}

fn calm_news(game: Reign) -> Text {
  harvest = game.record.latest().harvest
  if harvest > 0 { return "Reaped {harvest.with_noun("sack", "sacks")}." }
  if game.realm.is_forced { return "Forced march! The legs tire fast." }

  row = game.realm.cell.row
  lead = globe.column_width / sky.dawn_speed - legs.step_minutes(row, row, game.realm.vigor)
  if lead > 0 {
    "At this latitude the legs outrun the sun."
  } else if lead < 0 {
    "At this latitude the sun outruns the legs."
  } else {
    "At this latitude the legs keep pace with the sun."
  }
}
