// A game in each of the situations that a player can be in.
import ./app { App, Hand }
import ./designer { Tune }
import ./shelf { Shelf }

// All the games of a test share one book.
pub fn new_app(seed: u32, tune: Tune) -> App { App.new(seed, tune, Shelf.open(:file("book"))) }

pub type Situation =
  | not_begun
  | riding
  | leaning  // a step inward has been asked for
  | paused
  | reporting          // the round is over
  | watching_old_hand  // from its first beat, and running
  | old_hand_paused    // the same, but held by p
  | watching_best      // from its first beat, and running
  | just_taken_over    // from the best, before its first beat
  | reading_book       // in the middle of a round

// They're all at the first tune of fair 1. After the start, the collector is on the second ring,
// which has a way in and a way out.
pub fn app_in(situation: Situation) -> App {
  var app = new_app(1, :daisy_bell)
  if situation is :not_begun { return app }
  app.steer(:inward)
  while app.round.spot.ring == :gallopers { app.tick() }
  match situation {
    :not_begun | :riding => {}
    :leaning => app.steer(:inward)
    :paused => app.set_paused(true)
    :reading_book => app.open_book()
    :reporting => finish_round(edit app)
    :watching_old_hand => finish_and_watch(edit app, :old_hand)
    :watching_best => finish_and_watch(edit app, :your_best)
    :old_hand_paused => {
      finish_and_watch(edit app, :old_hand)
      app.set_paused(true)
    }
    :just_taken_over => {
      finish_and_watch(edit app, :your_best)
      app.take_over()
    }
  }

  app
}

fn finish_round(edit app: App) {
  while not app.round.is_over() { app.tick() }
}

fn finish_and_watch(edit app: App, hand: Hand) {
  finish_round(edit app)
  app.toggle_watching(hand)
}
