// What the screen shows, and what each key does.
import extra/term_ui as ui
import ./app { App }
import ./map_view
import ./sky

// A day takes 43 seconds.
const beat = 60ms
const minutes_per_beat = 2

pub fn show(edit app: App) {
  if ui.every("clock", beat) {
    for _ in 0..minutes_per_beat { app.pass_minute() }
  }

  ui.label("Day {app.time / sky.day + 1}, northern {sky.season(app.time).name}")
  ui.canvas((edit frame) => map_view.draw(edit frame, app.world, app.time, 0))

  if ui.is_pressed(:char('q'), help: "quit") { ui.quit() }
  ui.key_help()
}
