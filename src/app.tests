import ./samples { Move }

test "taking over at any beat, and steering the same way, gives the watched round" (
  moves: List<Move>,
  hand: Hand,
  moment: u16,
) {
  var app = App.new(4, :galop, Shelf.open(:nowhere))
  for move in moves {
    app.steer(move.way)
    for _ in 0..move.beats { app.tick() }
  }

  app.set_paused(false)
  while not app.round.is_over() { app.tick() }
  var watched = if hand is :your_best { copy app.round } else { Round.new(app.round.level) }
  while not watched.is_over() { watched.follow_route() }

  app.toggle_watching(hand)
  for _ in 0..moment % watched.beat { app.tick() }
  app.take_over()
  expect app.round.beat == moment % watched.beat
  while not app.round.is_over() {
    app.steer(watched.leans[app.round.beat])
    app.tick()
  }

  expect app.round.leans == watched.leans and app.round.paid_at == watched.paid_at
  expect (app.round.beat, app.round.spot) == (watched.beat, watched.spot)
}
