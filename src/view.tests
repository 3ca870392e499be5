// A Session runs the view with no terminal.

test "the rides turn as time passes" {
  var app = App.new(), session = ui.Session.new((80, 24))
  before = session.render((edit provider) => with ui.View = edit provider { show(edit app) })
  session.advance(100ms)
  after = session.render((edit provider) => with ui.View = edit provider { show(edit app) })
  expect app.beat == 1 and before.text().contains("→") and after.text() != before.text()
}
