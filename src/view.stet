// What the screen shows, and what each key does.
import extra/term_ui as ui
import extra/tui { Key, Run, Style }
import ./app { App }
import ./chronicle_view
import ./gauges
import ./map_view
import ./reign { Order }

// A day takes 43 seconds.
const beat = 60ms
const minutes_per_beat = 2

// The arrows, WASD and vi's keys all work.
const order_keys: [(Order, [Key; 3]); 4] = [
  (:steer(:north), [:up, :char('w'), :char('k')]),
  (:steer(:south), [:down, :char('s'), :char('j')]),
  (:march, [:left, :char('a'), :char('h')]),
  (:camp, [:right, :char('d'), :char('l')]),
]

pub fn show(edit app: App) {
  match app.page {
    :map => map_page(edit app)
    :chronicle(lap) => chronicle_page(edit app, lap)
  }

  if ui.is_pressed(:char('q')) { ui.quit() }
}

fn map_page(edit app: App) {
  gauges.calendar(app.game)
  gauges.stores_and_legs(app.game)
  ui.canvas((edit frame) => map_view.draw(edit frame, app.game))
  gauges.sun(app.game)
  gauges.herald(app.game)
  key_line([("↑↓", "steer"), ("Space", "camp"), ("c", "chronicle"), ("q", "quit")])

  if ui.every("clock", beat) { app.pass_minutes(minutes_per_beat) }
  for (order, keys) in order_keys {
    for key in keys {
      if ui.is_pressed(key) { app.game.obey(order) }
    }
  }

  if ui.is_pressed(:char(' ')) {
    app.game.obey(if app.game.realm.is_camped { :march } else { :camp })
  }

  if ui.is_pressed(:char('c')) { app.open_chronicle() }
}

fn chronicle_page(edit app: App, lap: Size) {
  is_over = app.game.is_over()
  ui.label("The Chronicle of Laps", style: Style { bold: true })
  opening = if is_over { "The stores gave out after" } else { "The reign has lasted" }
  ui.label("{opening} {chronicle_view.summary(app.game)}.")
  app.page = :chronicle(chronicle_view.show(app.game, lap))

  if is_over {
    key_line([("↑↓", "choose a lap"), ("q", "quit")])
  } else {
    key_line([("↑↓", "choose a lap"), ("c", "back to the map"), ("q", "quit")])
    if ui.is_pressed(:char('c')) or ui.is_pressed(:escape) { app.page = :map }
  }
}

fn key_line(keys: [(Str, Str)]) {
  ui.row(gap: 2, () => {
    for (key, action) in keys {
      runs = [
        Run { text: key, style: Style { bold: true } },
        Run { text: " {action}", style: Style { dim: true } },
      ]
      ui.styled_text(runs, wraps: false)
    }
  })
}
