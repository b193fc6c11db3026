// Draws one of the lines around the map by itself.
import extra/term_ui as ui
import extra/tui { Frame }
import ../gauges
import ../herald
import ../reign { Reign }

pub type Gauge = calendar | stores_and_legs | sun | herald

pub fn frame_of(gauge: Gauge, game: Reign) -> Frame {
  var session = ui.Session.new((80, 1))
  session.render((edit provider) => with ui.View = edit provider {
    match gauge {
      :calendar => gauges.calendar(game)
      :stores_and_legs => gauges.stores_and_legs(game)
      :sun => gauges.sun(game)
      :herald => herald.show(game)
    }
  })
}

// Returns the gauge's text, with one space between its words.
pub fn line_of(gauge: Gauge, game: Reign) -> Text {
  frame_of(gauge, game).text().words().list().join(" ")
}
