// A Session runs the view with no terminal.
type Player { app: App, session: ui.Session }

fn Player.new() -> Player {
  var player = Player { app: App.new(), session: ui.Session.new((80, 24)) }
  _ = player.screen()
  player
}

fn Player.screen(edit self) -> Text {
  @session.render((edit provider) => with ui.View = edit provider { show(edit @app) }).text()
}

fn Player.press(edit self, keys: Str) {
  @session.send_keys(keys)
  _ = @screen()
}

fn Player.wait(edit self, beats: Size) {
  for _ in 0..beats {
    @session.advance(fair.beat_length)
    _ = @screen()
  }
}

test "the rides turn as time passes" {
  var player = Player.new()
  before = player.screen()
  player.wait(1)
  expect player.app.round.beat == 1 and before.contains("→") and player.screen() != before
}

test "a key lights the next gap, and the collector steps through it" {
  var player = Player.new()
  player.press(each("\x1b[A", "w", "i"))
  expect player.screen().contains("◆")
  player.wait(100)
  expect player.app.round.spot.ring == :gondolas and not player.screen().contains("◆")
}

test "the scoreboard counts the fares and the time that's left" {
  var player = Player.new()
  expect player.screen().contains("Fares  0 of 10") and player.screen().count("$") == 10
  while player.app.round.fares() == 0 { player.wait(1) }
  expect player.screen().contains("Fares  1 of 10") and player.screen().count("$") == 9
  tenths = player.app.round.level.beats() - player.app.round.beat
  expect player.screen().contains("Organ  {tenths / 10}.{tenths % 10} s")
}
