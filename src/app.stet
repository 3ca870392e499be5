// The state of the game, and what the player can do to it. This module knows nothing about the
// screen.
import ./designer
import ./fair { Way }
import ./round { Round }

// A round begins paused, so that the player can look the fair over.
pub type App { pub readonly round: Round, pub readonly is_paused: Bool = true }

pub fn App.new() -> App { App { round: Round.new(designer.design(1, :daisy_bell)) } }

pub fn App.tick(edit self) {
  if not @is_paused { @round.tick() }
}

// Steering also starts the organ.
pub fn App.steer(edit self, way: Way?) {
  @round.lean_toward(way)
  @is_paused = false
}

pub fn App.set_paused(edit self, is_paused: Bool) { @is_paused = is_paused }

pub fn App.retry(edit self) {
  @round = Round.new(@round.level)
  @is_paused = true
}
