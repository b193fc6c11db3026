// The pages, and what each key does on them. The keys that leave the game are in leaving.stet.
import extra/term_ui as ui
import extra/tui { Key, Style }
import ./app { App, Bookmark }
import ./chronicle_view
import ./climate_colors { climate_style }
import ./gauges
import ./globe
import ./herald
import ./leaving
import ./map_view
import ./reign { Order, Reign }
import ./widgets { key_line }

// A day takes 43 seconds.
const beat = 60ms
const minutes_per_beat = 2

// Each page has the map and five lines of text.
const page_rows = globe.rows + 5

const not_saved = "not saved"

// The arrows, WASD and vi's keys all work.
const order_keys: [(Order, [Key; 3]); 4] = [
  (:steer(:north), [:up, :char('w'), :char('k')]),
  (:steer(:south), [:down, :char('s'), :char('j')]),
  (:march, [:left, :char('a'), :char('h')]),
  (:camp, [:right, :char('d'), :char('l')]),
]

const help_lines = [
  "Your kingdom freezes by night and scorches by day, so it walks west",
  "forever. Keep it in the rosy, dotted strip of sunrise, and feed it.",
  "",
  "Walk over fields to reap them. They take a full day to grow back.",
  "The richest lie at the equator, where the dawn outruns your legs.",
  "Near the poles a lap is short, and there is time to camp and rest.",
  "The seasons tilt the strip, and each day there are more mouths.",
  "",
  `♜Λ you   ‹ your way   /\ mountains   ~~ sea`,
  "WW 8 or 9 sacks   ww 3 to 6   '' 1 or 2   __ reaped",
  "",
]

// The terminal is behind while it has yet to take what was last drawn.
pub fn show(edit state: App, is_terminal_behind: Bool) {
  match state.page {
    :help | :map => centered(map_view.planet_width, () => map_page(edit state, is_terminal_behind))
    :chronicle(lap) => centered(chronicle_view.widest, () => chronicle_page(edit state, lap))
    :annals(bookmark) => centered(chronicle_view.widest, () => annals_page(edit state, bookmark))
    :past_chronicle(bookmark, lap) =>
      centered(chronicle_view.widest, () => { past_chronicle_page(edit state, bookmark, lap) })
  }

  if state.page is :help { help_dialog(edit state) }
  leaving.show(edit state)
}

// Keeps a page together in the middle of a large screen.
fn centered(width: Size, page: fn()) {
  ui.with_size((columns, rows) => {
    padding = (max(columns - width, 0) / 2, max(rows - page_rows, 0) / 2)
    ui.column(height: :fill, padding: padding, page)
  })
}

fn top_line(state: App, content: fn()) {
  ui.row(gap: 1, () => {
    ui.column(width: :fill, content)
    if state.last_save_failure is not none {
      ui.label(not_saved, style: climate_style(:heat, bold: true))
    }
  })
}

fn map_page(edit state: App, is_terminal_behind: Bool) {
  draw_map_page(state)
  run_clock(edit state, is_terminal_behind)
  read_map_keys(edit state)
}

fn draw_map_page(state: App) {
  top_line(state, () => gauges.calendar(state.game))
  gauges.stores_and_legs(state.game)
  ui.canvas((edit frame) => map_view.draw(edit frame, state.game))
  gauges.sun(state.game)
  if state.is_paused {
    ui.label(herald.paused_line(state.game), style: Style { bold: true })
  } else {
    herald.show(state.game)
  }

  camp = if state.game.realm.is_camped { "march" } else { "camp" }
  pace = if state.game.realm.is_forced { "ease pace" } else { "force pace" }
  key_line([
    ("↑↓", "steer"),
    ("Space", camp),
    ("f", pace),
    ("p", "pause"),
    ("c", "chronicle"),
    ("?", "help"),
    ("q", "quit"),
  ])
}

// A beat is skipped while the terminal is behind, so that the reign doesn't go on unseen.
fn run_clock(edit state: App, is_terminal_behind: Bool) {
  if state.is_running() and ui.every("clock", beat) and not is_terminal_behind {
    state.pass_minutes(minutes_per_beat)
  }
}

fn read_map_keys(edit state: App) {
  for (order, keys) in order_keys {
    for key in keys {
      if ui.is_pressed(key) { state.game.obey(order) }
    }
  }

  if ui.is_pressed(:char(' ')) {
    state.game.obey(if state.game.realm.is_camped { :march } else { :camp })
  }

  if ui.is_pressed(:char('f')) { state.game.obey(:change_pace) }
  if ui.is_pressed(:char('p')) { state.is_paused = not state.is_paused }
  if ui.is_pressed(:char('c')) { state.open_chronicle() }
  if ui.is_pressed(:char('?')) { state.page = :help }
}

fn chronicle_title(state: App, game: Reign) -> Text {
  var subject = "Planet {state.planet_number()}"
  if game.is_over() { subject += ": the stores have given out" }
  if state.is_new_best and state.page is :chronicle(_) { subject += ". A new best!" }

  // A planet's number can have 19 digits.
  room = if state.last_save_failure is none { 80 } else { 80 - 1 - not_saved.size }
  title = "The Chronicle of {subject}"
  if title.size <= room { title } else { subject }
}

// Draws all but the keys, and returns the lap that's now selected.
fn show_chronicle(state: App, game: Reign, lap: Size) -> Size {
  title = chronicle_title(state, game)
  top_line(state, () => ui.label(title, style: Style { bold: true }))
  ui.label(chronicle_view.summary(game))
  chronicle_view.show(game, lap)
}

fn chronicle_page(edit state: App, lap: Size) {
  state.page = :chronicle(show_chronicle(state, state.game, lap))
  if ui.is_pressed(:char('b')) {
    state.page = :annals(Bookmark { place: 0, present_lap: lap })
  }

  if state.game.is_over() {
    key_line([
      ("↑↓", "choose a lap"),
      ("r", "reign here again"),
      ("n", "new planet"),
      ("b", "best reigns"),
      ("q", "quit"),
    ])
    if ui.is_pressed(:char('r')) { state.begin_again() }
    if ui.is_pressed(:char('n')) { state.move_to_new_planet() }
  } else {
    key_line([
      ("↑↓", "choose a lap"),
      ("c", "back to the map"),
      ("b", "best reigns"),
      ("q", "quit"),
    ])
    if ui.is_pressed(:char('c')) or ui.is_pressed(:escape) { state.page = :map }
  }
}

fn annals_page(edit state: App, bookmark: Bookmark) {
  title = "The Annals of Planet {state.planet_number()}"
  top_line(state, () => ui.label(title, style: Style { bold: true }))
  ui.label("")

  reigns = state.kept.book.annals.reigns
  if reigns.is_empty() {
    ui.label("No reigns yet.")
    ui.spacer()
    key_line([("Esc", "back"), ("q", "quit")])
  } else {
    place = ui.list("annals", reigns.size, bookmark.place, at => {
      ui.label("{at + 1}. {chronicle_view.summary(reigns[at].value)}")
    })

    chosen = Bookmark { ..bookmark, place }
    last_lap = reigns[place].record.lap_count() - 1
    state.page = if ui.is_pressed(:enter) {
      :past_chronicle(chosen, last_lap)
    } else {
      :annals(chosen)
    }

    key_line([
      ("↑↓", "choose a reign"),
      ("Enter", "read its chronicle"),
      ("Esc", "back"),
      ("q", "quit"),
    ])
  }

  if ui.is_pressed(:escape) { state.page = :chronicle(bookmark.present_lap) }
}

fn past_chronicle_page(edit state: App, bookmark: Bookmark, lap: Size) {
  chosen = show_chronicle(state, state.kept.book.annals.reigns[bookmark.place].value, lap)
  state.page = if ui.is_pressed(:escape) {
    :annals(bookmark)
  } else {
    :past_chronicle(bookmark, chosen)
  }

  key_line([("↑↓", "choose a lap"), ("Esc", "back to the annals"), ("q", "quit")])
}

fn help_dialog(edit state: App) {
  ui.dialog("help", "The Kingdom of Dawn", width: :fixed(72), () => {
    for line in help_lines { ui.label(line) }
    key_line([("↑↓", "set the course, a row for each press"), ("Space", "camp, or march on")])
    key_line([("f", "force the pace, or ease it: quicker steps, but the legs tire fast")])
    key_line([("c then b", "read your best reigns"), ("q", "save and quit, or give up")])
    key_line([("Enter", if state.game.time == 0 { "begin the reign" } else { "go on" })])
    for key in [Key.enter, :char(' '), :escape, :char('?')] {
      if ui.is_pressed(key) { state.page = :map }
    }

    leaving.read_q(edit state)
  })
}
