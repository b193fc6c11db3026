// The colors of frost, mild and heat, which the gauges, the herald and the chronicle share.
import extra/tui { Color, Style }
import ./sky { Climate }

// The climates' colors are too pale for a white terminal, so they're always drawn on this.
pub const paper: Color = :rgb(30, 26, 34)

table climate_color(climate: Climate) -> Color {
  :frost => :rgb(110, 200, 255)
  :mild  => :rgb(255, 214, 110)
  :heat  => :rgb(255, 84, 60)
}

pub fn climate_style(climate: Climate, bold: Bool = false) -> Style {
  Style { color: climate_color(climate), background: paper, bold }
}
