// The planet as the player sees it, lit by the sun.
import extra/tui { Color, Frame, Style }
import ./globe { Cell, column_width }
import ./planet { Planet, Terrain }
import ./sky { Climate, Height, Minute, Place, degree, frost_line, heat_line }

// A cell is two characters wide, so that it looks square.
const character_width = column_width / 2

data Rgb { red: u8, green: u8, blue: u8 }

fn rgb(red: u8, green: u8, blue: u8) -> Rgb { Rgb { red, green, blue } }

fn Rgb.color(self) -> Color { :rgb(@red, @green, @blue) }

fn Rgb.mixed(self, other: Rgb, percent: Int) -> Rgb {
  Rgb {
    red: mix(@red, other.red, percent),
    green: mix(@green, other.green, percent),
    blue: mix(@blue, other.blue, percent),
  }
}

fn mix(from: u8, to: u8, percent: Int) -> u8 { u8(from + (Int(to) - from) * percent / 100) }

// The color jumps at the frost line and the heat line, so that the safe strip has sharp edges.
fn sunlight(height: Height) -> Rgb {
  match sky.climate(height) {
    :frost => if height < frost_line - 14 * degree { rgb(8, 10, 30) } else { rgb(18, 24, 62) }
    :heat => if height > heat_line + 14 * degree { rgb(244, 226, 178) } else { rgb(240, 196, 122) }
    :mild => {
      band = (height - frost_line) * 5 / (heat_line - frost_line + 1)
      rgb(88, 52, 112).mixed(rgb(176, 84, 56), band * 25)
    }
  }
}

// Open ground shows its climate, so that the strip can be seen on a terminal without color.
table glyph(terrain: Terrain, climate: Climate) -> Str {
  :mountain | _      => `/\`
  :sea      | _      => "~~"
  :field    | _      => "ww"
  _         | :frost => "  "
  _         | :mild  => ". "
  _         | :heat  => "::"
}

fn style(terrain: Terrain, height: Height) -> Style {
  light = sunlight(height)
  (ink, ground) = match terrain {
    :plain => (light.mixed(rgb(128, 128, 128), 45), light)
    :field => (rgb(255, 226, 90), light)
    :ice => (rgb(255, 255, 255), light.mixed(rgb(200, 225, 255), 25))
    :mountain => (rgb(235, 235, 240), light.mixed(rgb(48, 46, 52), 70))
    :sea => (rgb(130, 200, 255), light.mixed(rgb(10, 84, 170), 62))
  }

  climate = sky.climate(height)
  lit_ink = match climate {
    :frost => ink.mixed(light, 45)
    :mild => ink
    :heat => if terrain is :field { rgb(150, 96, 10) } else { ink }
  }

  Style { color: lit_ink.color(), background: ground.color(), bold: climate is :mild }
}

// Draws the planet with longitude `west` in the middle, and the west on the left.
pub fn draw(edit frame: Frame, world: Planet, time: Minute, west: Int) {
  left_edge = west.floor_div(character_width) + frame.columns / 2
  for row in 0..globe.rows {
    for x in 0..frame.columns {
      // Characters count westward, and each cell's center lies between its two.
      character = left_edge - x
      cell = Cell { column: (character + 1).floor_div(2).floor_mod(globe.columns), row }
      place = Place {
        west: character * character_width + character_width / 2,
        north: globe.latitude(row),
      }

      height = sky.sun_height(place, time)
      terrain = world.terrain(cell)
      half = character.floor_mod(2)
      frame.put(x, row, glyph(terrain, sky.climate(height))[half..=half], style(terrain, height))
    }
  }
}
