// These read the map as a player does, by how far each character is from the kingdom.
import extra/tui
import ./reign { Order }

type Width = Int where 20 <= it <= 120
type Orders = List<Order> where it.size <= 8

data Character { glyph: Char, style: Style }

type Picture { lines: List<List<Character>> }

fn Picture.new(game: Reign, size: (Int, Int)) -> Picture {
  var frame = Frame.new(size), lines = List<List<Character>>()
  draw(edit frame, game)
  for runs in frame.runs() {
    var line = List<Character>()
    for run in runs {
      for glyph in run.text.chars { line.push(Character { glyph, style: run.style }) }
    }

    line.grow_to(size.0, Character { glyph: ' ', style: Style {} })
    lines.push(line)
  }

  Picture { lines }
}

fn Picture.find(self, glyph: Char) -> (Int, Int) {
  for y, line in @lines {
    if line.find_where(character => character.glyph == glyph) is some(x) { return (x, y) }
  }

  panic("{glyph} isn't drawn")
}

fn nearest(amount: Int, step: Int) -> Int { (2 * amount + step).floor_div(2 * step) }

fn model_climate(place: Place, time: Int) -> Climate {
  height = sky.sun_height(place, time)
  if height < -600 { :frost } else if height > 1680 { :heat } else { :mild }
}

// Returns a cell's two characters, as the help and README.md describe them.
fn model_glyphs(game: Reign, cell: Cell, climate: Climate) -> Str {
  is_stubble = game.crops.reaped_at.get(cell) is some(reaped) and game.time - reaped < 1440
  match game.world.terrain(cell) {
    :mountain => `/\`
    :sea => "~~"
    :field if is_stubble => "__"
    :field if 8 <= cell.row <= 10 => "WW"
    :field if 5 <= cell.row <= 13 => "ww"
    :field => "''"
    :plain | :ice => match climate {
      :frost => "  "
      :mild => " ."
      :heat => "::"
    }
  }
}

// The ground has little red in the frost, some in the strip and a lot in the heat.
fn climate_of_ground(color: Color) -> Climate {
  :rgb(red, _, _) = color else panic("the ground has no color")
  if red < 80 { :frost } else if red < 200 { :mild } else { :heat }
}

// Whatever else is marked on bare ground, its characters say what its color does.
fn check_without_color(left: Character, right: Character) {
  glyphs = [left.glyph, right.glyph]
  if glyphs.any(glyph => glyph is '♜' | 'Λ' | 'λ' | '_' | '◄') { return }
  climate = climate_of_ground(left.style.background)
  if climate != climate_of_ground(right.style.background) { return }
  expect glyphs.has('.') == (climate is :mild) and glyphs.has(':') == (climate is :heat)
}

// Compares every character with the land and the sun at the place that it stands for.
fn check_map(game: Reign, size: (Int, Int)) {
  picture = Picture.new(game, size)
  (here, way) = (game.realm.place(), game.realm.way_ahead(game.world, 10))
  (kingdom_x, kingdom_y) = picture.find('♜')
  top_row = 9 - nearest(here.north, 480) - kingdom_y

  // The player sees at least as far ahead as behind.
  expect size.0 / 2 <= kingdom_x < size.0 - 2

  // No line is left blank while a row is hidden.
  expect if size.1 >= 19 { 19 - size.1 <= top_row <= 0 } else { 0 <= top_row <= 19 - size.1 }

  for y, line in picture.lines {
    row = Row.of(top_row + y) else continue
    for x, drawn in line {
      if y == kingdom_y and 0 <= x - kingdom_x <= 1 { continue }
      if x == 0 and row == game.realm.course {
        expect drawn.glyph == '◄'
        continue
      }

      // A character spans 225′, and the kingdom stands between its own two.
      west = 225 * (nearest(here.west, 225) + kingdom_x - x) + 112
      column = nearest(west, 450)
      cell = Cell { column: column.floor_mod(48), row }
      half = if west > 450 * column { 0 } else { 1 }
      climate = model_climate(Place { west, north: 480 * (9 - row) }, game.time)
      if half == 0 and way.has(cell) {
        expect drawn.glyph == '‹'
      } else {
        expect drawn.glyph == Char(model_glyphs(game, cell, climate)[half])
      }

      expect drawn.glyph == ' ' or drawn.style.color != drawn.style.background
      if game.world.is_open(cell) { expect climate_of_ground(drawn.style.background) == climate }
      if half == 1 and x > 0 and game.world.terrain(cell) is :plain | :ice {
        check_without_color(line[x - 1], drawn)
      }
    }
  }
}

test "the map shows the land and the light that are really there" (
  column: globe.Column,
  row: Row,
  time: u16,
  orders: Orders,
  width: Width,
  height: Row,
) {
  // The ice is always open.
  cell = Cell { column, row }
  start = if reign.first_planet.is_open(cell) { cell } else { Cell { column, row: 0 } }
  var game = reign.reign_at(start, Int(time))
  for order in orders {
    game.obey(order)
    for _ in 0..23 { game.pass_minute() }
  }

  check_map(game, (width, 4 + height))
}

test "the strip tilts with each day of the year, on both sides of the seam" {
  cell = each(Cell { column: 0, row: 5 }, Cell { column: 47, row: 18 })
  check_map(reign.reign_at(cell, each(0..=8) * 1440 + 100), (96, 19))
}

test "the land stays in place under the kingdom as it veers across the seam" {
  var game = reign.reign_at(Cell { column: 47, row: 5 }, 0)
  game.obey(:steer(each(:north, :south)))
  while game.realm.cell.column != 0 {
    game.pass_minute()
    check_map(game, (20, 19))
  }
}

test "a reaped field is drawn as stubble until the minute that it can be reaped again" {
  var game = reign.reign_at(Cell { column: 0, row: 5 }, 0)
  while game.record.latest().harvest == 0 { game.pass_minute() }
  (field, reaped) = (game.realm.cell, game.time)
  while game.realm.cell == field { game.pass_minute() }
  game.obey(:camp)

  (minutes, glyph) = each((60, '_'), (1439, '_'), (1440, 'w'))
  while game.time < reaped + minutes { game.pass_minute() }
  picture = Picture.new(game, (80, 19))
  (x, y) = picture.find('♜')
  expect picture.lines[y][x + 2..x + 4].map(character => character.glyph) == [glyph, glyph]
  check_map(game, (80, 19))
}

test "the kingdom is blue in the frost, white in the strip and red in the heat" {
  (hour, color) =
    each((0, Color.rgb(255, 255, 255)), (6, Color.rgb(255, 60, 40)), (18, Color.rgb(110, 220, 255)))
  picture = Picture.new(reign.reign_at(Cell { column: 0, row: 5 }, hour * 60), (80, 19))
  (x, y) = picture.find('♜')
  expect picture.lines[y][x].style.color == color and picture.lines[y][x].style.reverse
}

test "the legs are folded only while the kingdom rests" {
  var game = reign.reign_at(Cell { column: 0, row: 5 }, 0)
  order = each(Order.camp, Order.march)
  game.obey(order)
  picture = Picture.new(game, (80, 19))
  (x, y) = picture.find('♜')
  expect (picture.lines[y][x + 1].glyph == '_') == (order is :camp)
}

test "the way ahead is dotted as far as it's safe" {
  // At sunrise on the ice, the frost begins between the fourth step and the fifth.
  picture = Picture.new(reign.reign_at(Cell { column: 0, row: 0 }, 0), (80, 19))
  (x, y) = picture.find('♜')
  dots = picture.lines[y][x - 20..x].chunks(2).map(cell => cell.count(half => half.glyph == '.'))
  expect dots == [0, 0, 0, 0, 0, 0, 1, 1, 1, 1]
}

// Returns a style as a terminal with 256 colors shows it.
pub fn in_256_colors(style: Style) -> Style {
  var screen = tui.Pane.new(1, 1, 0)
  _ = screen.push(tui.format_runs([tui.Run { text: "x", style }], :ansi256))
  screen.row(0)[0].style
}

test "the whole strip is dotted on a terminal with 256 colors" {
  picture = Picture.new(reign.reign_at(Cell { column: 0, row: 5 }, 0), (80, 19))
  dots = picture.lines.join([]).filter(character => character.glyph == '.')
  shown = dots.map(dot => in_256_colors(dot.style))
  expect dots.size > 100 and shown.count(style => style.color == style.background) == 0
}

test "in 256 colors, everything shows in every light, and no two climates share a ground" {
  var climates = Map<Color, Climate>()
  look = each(Look.plain, Look.ice, Look.mountain, Look.sea, Look.crop(9), Look.stubble)
  for degrees in -90..=90 {
    shown = in_256_colors(style(look, degrees * 60))
    expect shown.color != shown.background

    // Nobody can walk on these, so their climate doesn't matter.
    if look is :mountain | :sea { continue }
    climate = sky.climate(degrees * 60)
    expect climates.get_or_insert(shown.background, climate) == climate
  }
}
