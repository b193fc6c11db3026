// A Session runs the view with no terminal.

fn render(edit session: ui.Session, edit app: App) -> Text {
  session.render((edit provider) => with ui.View = edit provider { show(edit app) }).text()
}

test "the sunrise moves as time passes" {
  var app = App.new(1), session = ui.Session.new((80, 24))
  before = render(edit session, edit app)
  session.advance(beat)
  expect before.contains("Day 1, northern spring")
  expect render(edit session, edit app) != before and app.time == 2
}
