// The chronicle's page: the route drawn on the whole map, beside a list of its laps.
import extra/term_ui as ui
import extra/tui { Color, Frame, Style }
import ./chronicle { Entry }
import ./climate_colors { climate_style, paper }
import ./globe { Cell, columns, rows }
import ./planet { Terrain }
import ./reign { Reign }
import ./sky { Climate }
import ./words

const list_width = 29

// With this many columns, the map is drawn twice as wide.
pub const widest = 2 * columns + 1 + list_width

// A rest that's at least this long is marked on the map.
const marked_rest = 10

const lap_columns = [
  ui.TableColumn { title: "Lap", width: :fixed(3), align: :right },
  ui.TableColumn { title: "Hours", width: :fixed(6), align: :right },
  ui.TableColumn { title: "Rest", width: :fixed(6), align: :right },
  ui.TableColumn { title: "Sacks", width: :fixed(5), align: :right },
]

// Returns the lap that's now selected.
pub fn show(game: Reign, selected: Size) -> Size {
  var lap = selected
  ui.with_size((width, _) => ui.row(height: :fill, gap: 1, () => {
    cell_width = if width >= widest { 2 } else { 1 }
    ui.canvas(width: :fixed(columns * cell_width), (edit frame) => {
      draw_map(edit frame, game, selected, cell_width)
    })

    ui.column(width: :fixed(list_width), height: :fill, () => {
      lap = ui.table_list("laps", lap_columns, game.record.lap_count(), selected, (row, column) => {
        ui.label(lap_figure(game.record.lap(row), row, column), align: :right)
      })
    })
  }))

  legend()
  ui.label(lap_story(game, selected))
  lap
}

pub fn summary(game: Reign) -> Text {
  laps = game.record.finished_laps().with_noun("lap", "laps")
  sacks = game.record.harvest().with_noun("sack", "sacks")
  "Reigned for {words.days_and_hours(game.time)}: {laps} walked, {sacks} reaped."
}

fn lap_figure(lap: [Entry], number: Size, column: Size) -> Text {
  match column {
    0 => "{number + 1}"
    1 => words.hours_and_minutes(lap.sum(entry => entry.minutes))
    2 => words.hours_and_minutes(lap.sum(entry => entry.rest_minutes))
    else => "{lap.sum(entry => entry.harvest)}"
  }
}

fn lap_story(game: Reign, number: Size) -> Text {
  lap = game.record.lap(number)
  began = game.record.entries[..number * columns].sum(entry => entry.minutes)
  frost = words.hours_and_minutes(lap.sum(entry => entry.frost_minutes))
  heat = words.hours_and_minutes(lap.sum(entry => entry.heat_minutes))
  opening = "Lap {number + 1} began on day {began / sky.day + 1}, in {sky.season(began).name}"
  "{opening}. It froze for {frost} and scorched for {heat}."
}

fn legend() {
  ui.row(gap: 2, () => {
    ui.label("─ mild", style: climate_style(:mild))
    ui.label("< frost", style: climate_style(:frost))
    ui.label("! heat", style: climate_style(:heat))
    ui.label("* harvest  o rest  ♜ the kingdom  · other laps")
  })
}

// The seam is the right edge, so each lap crosses the map once, from right to left.
fn draw_map(edit frame: Frame, game: Reign, selected: Size, cell_width: Int) {
  for row in 0..rows {
    for column in 0..columns {
      cell = Cell { column, row }
      (glyph, color) = ground(game.world.terrain(cell))
      put(edit frame, cell, cell_width, glyph.repeat(cell_width), Style { color })
    }
  }

  for entry in game.record.entries {
    put(edit frame, entry.cell, cell_width, "·", Style { color: :rgb(176, 160, 150) })
  }

  for column, entry in game.record.lap(selected) {
    next = game.record.entries.get(selected * columns + column + 1)
    style = climate_style(worst_climate(entry), bold: true)
    line = stroke(entry, next)
    put(edit frame, entry.cell, cell_width, line.repeat(cell_width - 1) + mark(entry, next), style)
  }
}

fn put(edit frame: Frame, cell: Cell, cell_width: Int, text: Str, style: Style) {
  x = (columns - 1 - cell.column) * cell_width
  frame.put(x, cell.row, text, Style { ..style, background: paper })
}

table ground(terrain: Terrain) -> (Str, Color) {
  :mountain                => ("^", :rgb(112, 106, 112))
  :sea                     => ("~", :rgb(52, 96, 160))
  :plain or :field or :ice => (" ", :usual)
}

fn worst_climate(entry: Entry) -> Climate {
  if entry.heat_minutes > entry.frost_minutes { return :heat }
  if entry.frost_minutes > 0 { :frost } else { :mild }
}

// Returns the line that leads west from a cell.
fn stroke(entry: Entry, next: Entry?) -> Str {
  to = next?.cell else return " "
  if to.row < entry.cell.row { `\` } else if to.row > entry.cell.row { "/" } else { "─" }
}

fn mark(entry: Entry, next: Entry?) -> Str {
  if next is none { return "♜" }
  if entry.harvest > 0 { return "*" }
  if entry.rest_minutes >= marked_rest { return "o" }
  match worst_climate(entry) {
    :frost => "<"
    :mild => stroke(entry, next)
    :heat => "!"
  }
}
