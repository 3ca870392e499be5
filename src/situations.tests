// A game in each of the situations that a player can be in.
import ./app { App }
import ./designer { Tune }
import ./shelf { Shelf }

// All the games of a test share one book.
pub fn new_app(seed: u32, tune: Tune) -> App { App.new(seed, tune, Shelf.open(:file("book"))) }

pub type Situation =
  | not_begun
  | riding
  | leaning
  | paused
  | reporting
  | watching
  | studying
  | reliving
  | taking_over
  | reading

// After the start, the collector is on the second ring, which has a way in and a way out.
pub fn app_in(situation: Situation) -> App {
  var app = new_app(1, :daisy_bell)
  if situation is :not_begun { return app }
  app.steer(:inward)
  while app.round.spot.ring == :gallopers { app.tick() }
  if situation is :leaning { app.steer(:inward) }
  if situation is :paused { app.set_paused(true) }
  if situation is :reporting | :watching | :studying | :reliving | :taking_over {
    while not app.round.is_over() { app.tick() }
  }

  if situation is :watching | :studying { app.toggle_demonstration(:old_hand) }
  if situation is :reliving | :taking_over { app.toggle_demonstration(:your_best) }
  if situation is :taking_over { app.take_over() }
  if situation is :studying { app.set_paused(true) }
  if situation is :reading { app.open_book() }
  app
}
