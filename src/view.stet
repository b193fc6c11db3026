// What the screen shows, and what each key does.
import extra/term_ui as ui
import extra/tui { Key }
import ./app { App }
import ./gauges
import ./map_view
import ./reign { Order }

// A day takes 43 seconds.
const beat = 60ms
const minutes_per_beat = 2

// The arrows, WASD and vi's keys all work.
const order_keys: [(Order, [Key; 3]); 4] = [
  (:steer(:north), [:up, :char('w'), :char('k')]),
  (:steer(:south), [:down, :char('s'), :char('j')]),
  (:march, [:left, :char('a'), :char('h')]),
  (:camp, [:right, :char('d'), :char('l')]),
]

pub fn show(edit app: App) {
  if ui.every("clock", beat) {
    for _ in 0..minutes_per_beat { app.game.pass_minute() }
  }

  for (order, keys) in order_keys {
    for key in keys {
      if ui.is_pressed(key) { app.game.obey(order) }
    }
  }

  if ui.is_pressed(:char(' ')) {
    app.game.obey(if app.game.realm.is_camped { :march } else { :camp })
  }

  if ui.is_pressed(:char('q')) { ui.quit() }

  gauges.calendar(app.game)
  gauges.stores_and_legs(app.game)
  ui.canvas((edit frame) => map_view.draw(edit frame, app.game))
  gauges.sun(app.game)
  gauges.herald(app.game)
  ui.label("↑↓ steer  Space camp  q quit")
}
