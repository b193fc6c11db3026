// The planet as the player sees it, lit by the sun.
import extra/tui { Color, Frame, Style }
import ./fields { Sacks }
import ./globe { Cell, Row, column_width }
import ./reign { Reign }
import ./sky { Climate, Height, Place, degree, frost_line, heat_line }

// A cell is two characters wide, so that it looks square.
const character_width = column_width / 2
pub const planet_width = 2 * globe.columns

// How many steps of the way ahead are marked.
const steps_shown = 10

data Rgb { red: u8, green: u8, blue: u8 }

fn rgb(red: u8, green: u8, blue: u8) -> Rgb { Rgb { red, green, blue } }

fn Rgb.color(self) -> Color { :rgb(@red, @green, @blue) }

fn Rgb.mixed(self, other: Rgb, percent: Int) -> Rgb {
  Rgb {
    red: mix(@red, other.red, percent),
    green: mix(@green, other.green, percent),
    blue: mix(@blue, other.blue, percent),
  }
}

fn mix(from: u8, to: u8, percent: Int) -> u8 { u8(from + (Int(to) - from) * percent / 100) }

// The color jumps at the frost line and the heat line, so that the safe strip has sharp edges.
fn sunlight(height: Height) -> Rgb {
  match sky.climate(height) {
    :frost => if height < frost_line - 14 * degree { rgb(8, 10, 30) } else { rgb(8, 16, 76) }
    :heat => if height > heat_line + 14 * degree { rgb(244, 226, 178) } else { rgb(240, 210, 110) }
    :mild => {
      band = (height - frost_line) * 5 / (heat_line - frost_line + 1)
      rgb(96, 44, 124).mixed(rgb(176, 84, 56), band * 25)
    }
  }
}

type Look = plain | ice | mountain | sea | crop(Sacks) | stubble

fn look_of(game: Reign, cell: Cell) -> Look {
  // A field looks like just what it would yield now.
  claim (result is :crop(_) | :stubble) == (game.world.terrain(cell) is :field)
  claim if result is :crop(sacks) { sacks == game.stock_at(cell, game.time) and sacks > 0 }
  claim if result is :stubble { game.stock_at(cell, game.time) == 0 }

  claim (result is :mountain | :sea) == not game.world.is_open(cell)

  match game.world.terrain(cell) {
    :plain => :plain
    :ice => :ice
    :mountain => :mountain
    :sea => :sea
    :field if game.crops.is_ripe(cell, game.time) => :crop(fields.full_stock(cell.row))
    :field => :stubble
  }
}

// Open ground shows its climate, so that the strip can be seen on a terminal without color.
// The dot is on the right, since the mark for the way ahead covers the left character.
// These are ASCII, since they are sliced by the byte.
table glyph(look: Look, climate: Climate) -> Str {
  :mountain    | _      => `/\`
  :sea         | _      => "~~"
  :crop(7..=9) | _      => "WW"
  :crop(3..=6) | _      => "ww"
  :crop(_)     | _      => "''"
  :stubble     | _      => "__"
  _            | :frost => "  "
  _            | :mild  => " ."
  _            | :heat  => "::"
}

fn style(look: Look, height: Height) -> Style {
  light = sunlight(height)
  climate = sky.climate(height)
  (ink, ground) = match look {
    // The strip is about as bright as gray, so gray dots would be lost in it with 256 colors.
    :plain if climate is :mild => (light.mixed(rgb(255, 255, 255), 30), light)
    :plain => (light.mixed(rgb(128, 128, 128), 45), light)
    :crop(_) => (rgb(255, 226, 90), light)
    :stubble => (rgb(170, 140, 100), light)
    :ice => (rgb(255, 255, 255), light.mixed(rgb(200, 225, 255), 25))
    :mountain => (rgb(235, 235, 240), light.mixed(rgb(48, 46, 52), 70))
    :sea => (rgb(130, 200, 255), light.mixed(rgb(10, 84, 170), 62))
  }

  lit_ink = match climate {
    :frost => ink.mixed(light, 45)
    :mild => ink
    :heat => if look is :crop(_) { rgb(150, 96, 10) } else { ink }
  }

  Style { color: lit_ink.color(), background: ground.color(), bold: climate is :mild }
}

// The camera follows the kingdom, so the seam is never at the edge of the view. The west is on the
// left.
//
// Characters are counted westward from the seam, and each cell's center lies between its two.
data Camera { left_character: Int, top_row: Int }

fn Camera.new(frame: Frame, place: Place) -> Camera {
  spare_rows = frame.rows - globe.rows
  Camera {
    left_character: nearest_character(place) + frame.columns * 9 / 16,
    top_row: if spare_rows >= 0 {
      -spare_rows / 2
    } else {
      (nearest_row(place) - frame.rows / 2).clamp(0, -spare_rows)
    },
  }
}

// Returns the left one of the two characters that are centered nearest to a place.
fn nearest_character(place: Place) -> Int {
  (place.west + character_width / 2).floor_div(character_width)
}

fn nearest_row(place: Place) -> Int {
  globe.equator - (place.north + globe.row_height / 2).floor_div(globe.row_height)
}

pub fn draw(edit frame: Frame, game: Reign) {
  place = game.realm.place()
  camera = Camera.new(frame, place)
  way = game.realm.way_ahead(game.world, steps_shown)
  for row in 0..globe.rows {
    for x in 0..frame.columns {
      draw_ground(edit frame, x, row - camera.top_row, camera.left_character - x, row, game, way)
    }
  }

  x = camera.left_character - nearest_character(place)
  frame.put(x, nearest_row(place) - camera.top_row, kingdom_glyph(game), kingdom_style(game))
  frame.put(0, game.realm.course - camera.top_row, "◄", Style { reverse: true, bold: true })
}

fn draw_ground(
  edit frame: Frame,
  x: Int,
  y: Int,
  character: Int,
  row: Row,
  game: Reign,
  way: [Cell],
) {
  cell = Cell { column: (character + 1).floor_div(2).floor_mod(globe.columns), row }
  place = Place {
    west: character * character_width + character_width / 2,
    north: globe.latitude(row),
  }

  height = sky.sun_height(place, game.time)
  look = look_of(game, cell)
  half = character.floor_mod(2)
  ground = style(look, height)
  if half == 0 and way.has(cell) {
    ink = if sky.climate(height) is :heat { rgb(0, 70, 60) } else { rgb(120, 255, 220) }
    frame.put(x, y, "‹", Style { ..ground, color: ink.color(), bold: true })
  } else {
    frame.put(x, y, glyph(look, sky.climate(height))[half..=half], ground)
  }
}

// The legs swing while it walks, and fold away while it rests.
fn kingdom_glyph(game: Reign) -> Str {
  if game.is_resting() { return "♜_" }
  if game.time / 8 % 2 == 0 { "♜Λ" } else { "♜λ" }
}

// It's reversed so that it stands out on a terminal without color.
fn kingdom_style(game: Reign) -> Style {
  banner = match sky.climate(game.sun_height()) {
    :frost => rgb(110, 220, 255)
    :mild => rgb(255, 255, 255)
    :heat => rgb(255, 60, 40)
  }

  Style { color: banner.color(), background: rgb(20, 10, 40).color(), bold: true, reverse: true }
}
