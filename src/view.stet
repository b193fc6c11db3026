// What the screen shows, and what each key does.
import extra/term_ui as ui
import extra/tui { Style }
import ./app { App }
import ./sky { Place }

// A day takes 43 seconds.
const beat = 60ms
const minutes_per_beat = 2

pub fn show(edit app: App) {
  if ui.every("clock", beat) {
    for _ in 0..minutes_per_beat { app.pass_minute() }
  }

  ui.label("Day {app.time / sky.day + 1}, northern {sky.season(app.time).name}")
  ui.canvas((edit frame) => {
    for y in 0..frame.rows {
      for x in 0..frame.columns {
        west = -x * sky.full_turn / frame.columns
        north = 90 * sky.degree - (2 * y + 1) * 90 * sky.degree / frame.rows
        glyph = match sky.climate(sky.sun_height(Place { west, north }, app.time)) {
          :frost => " "
          :mild => "."
          :heat => ":"
        }

        frame.put(x, y, glyph, Style {})
      }
    }
  })

  if ui.is_pressed(:char('q'), help: "quit") { ui.quit() }
  ui.key_help()
}
