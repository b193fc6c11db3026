// The gauges above and below the map: the calendar, the stores, the legs and the sun.
import extra/term_ui as ui
import extra/tui { Run, Style }
import ./climate_colors { climate_style }
import ./legs
import ./reign { Reign }
import ./sky { Climate, degree }
import ./upkeep { loaves_per_sack }
import ./words

const muted = Style { dim: true }

// A bar of the stores is full at this many days of food.
const days_in_full_bar = 4

// The sun's gauge has a mark for every two degrees, and goes this far beyond the safe strip.
const degrees_per_mark = 2 * degree
const gauge_margin = 12 * degree
const lowest_mark = sky.frost_line - gauge_margin
const marks = (sky.heat_line + gauge_margin - lowest_mark) / degrees_per_mark

fn run(text: Str, style: Style = Style {}) -> Run { Run { text, style } }

// The bar is empty only when the amount is 0.
fn bar(amount: Int, full: Int, width: Size, style: Style) -> List<Run> {
  filled = min((amount * width).ceil_div(full), width)
  [run("■".repeat(filled), style), run("·".repeat(width - filled), muted)]
}

pub fn calendar(game: Reign) {
  season = sky.season(game.time).name
  ui.row(() => {
    ui.label("Day {game.time / sky.day + 1}", style: Style { bold: true })
    ui.label(" · {season} in the north · lap {game.record.lap_count()}", width: :fill)
    ui.label(words.coordinates(game.realm.place()))
  })
}

pub fn stores_and_legs(game: Reign) {
  daily = upkeep.appetite(game.time, game.is_resting()) * sky.day
  marching = upkeep.appetite(game.time, false) * sky.day
  style = climate_style(if game.stores < marching / 2 { :heat } else { :mild })
  sacks = game.stores.ceil_div(loaves_per_sack).with_noun("sack", "sacks")
  pace = if game.realm.is_forced { "Forced " } else { "Legs " }
  ui.row(() => {
    stores = [run("Stores ")] + bar(game.stores, days_in_full_bar * marching, 16, style) + [
      run(" {sacks}", Style { bold: true }),
      run(", eating {daily / loaves_per_sack} a day", muted),
    ]
    ui.styled_text(stores, wraps: false, width: :fill)
    ui.styled_text(
      [run(pace)] + bar(game.realm.vigor, legs.full_vigor, 12, Style { color: :green }),
      wraps: false,
    )
  })
}

// Night is on the left and noon on the right, as they are on the map around the dawn.
pub fn sun(game: Reign) {
  height = game.sun_height()
  needle = needle_mark(height)

  var runs: List<Run> = [run("Sun    "), run("frost ", climate_style(:frost))]
  for mark in 0..marks {
    climate = mark_climate(mark)
    runs.push(
      if mark == needle {
        run("●", Style { bold: true })
      } else {
        run(if climate is :mild { "─" } else { "░" }, climate_style(climate))
      }
    )
  }

  degrees = shown_degrees(height)
  side = if degrees < 0 { "below" } else { "above" }
  runs.push(run(" heat", climate_style(:heat)))
  runs.push(run("  {degrees.abs()}° {side} the horizon"))
  ui.styled_text(runs, wraps: false)
}

fn shown_degrees(height: sky.Height) -> Int {
  // The figure is one of heat or frost just when the kingdom is in it.
  claim (result >= 29) == (height > 28 * 60) and (result <= -11) == (height < -10 * 60)

  // It's the nearest degree, except within a degree outside the strip.
  claim if 28 * 60 < height < 29 * 60 or -11 * 60 < height < -10 * 60 {
    (result * 60 - height).abs() < 60
  } else {
    -30 < result * 60 - height <= 30
  }

  nearest = words.whole_degrees(height)
  match sky.climate(height) {
    :frost => min(nearest, sky.frost_line / degree - 1)
    :mild => nearest
    :heat => max(nearest, sky.heat_line / degree + 1)
  }
}

fn mark_climate(mark: Int) -> Climate {
  sky.climate(lowest_mark + mark * degrees_per_mark + degrees_per_mark / 2)
}

fn needle_mark(height: sky.Height) -> Int {
  claim 0 <= result < marks and mark_climate(result) == sky.climate(height)

  // The heat line itself is mild, so it belongs to the mark on its left.
  shown = if height == sky.heat_line { height - 1 } else { height }
  ((shown - lowest_mark) / degrees_per_mark).clamp(0, marks - 1)
}
