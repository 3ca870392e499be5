// The state of the game, and what the player can do to it. This module knows nothing about the
// screen.
import ./designer { Tune }
import ./fair { Way }
import ./round { Round }

// A round begins paused, so that the player can look the fair over.
pub type App {
  pub readonly seed: u32,
  pub readonly tune: Tune,
  pub readonly round: Round,
  pub readonly is_paused: Bool = true,
}

pub fn App.new(seed: u32, tune: Tune) -> App {
  App { seed, tune, round: Round.new(designer.design(seed, tune)) }
}

pub fn App.tick(edit self) {
  if not @is_paused { @round.tick() }
}

// Steering also starts the organ.
pub fn App.steer(edit self, way: Way?) {
  @round.lean_toward(way)
  @is_paused = false
}

pub fn App.set_paused(edit self, is_paused: Bool) { @is_paused = is_paused }

pub fn App.retry(edit self) {
  @round = Round.new(@round.level)
  @is_paused = true
}

// After the last tune, the program begins again at the next fair.
pub fn App.next_tune(edit self) {
  self = match Tune.all.get(Int(@tune) + 1) {
    some(next) => App.new(@seed, next)
    none => App.new(@seed +% 1, Tune.all[0])
  }
}
