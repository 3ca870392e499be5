// The state of the game, and what the player can do to it. This module knows nothing about the
// screen.
import ./designer { Tune }
import ./fair { Way }
import ./round { Round }

// A round begins paused, so that the player can look the fair over. `demonstration` is the
// level's own route being played, which leaves the player's round and its report as they were.
pub type App {
  pub readonly seed: u32,
  pub readonly tune: Tune,
  pub readonly round: Round,
  pub readonly is_paused: Bool = true,
  pub readonly demonstration: Round? = none,
}

pub fn App.new(seed: u32, tune: Tune) -> App {
  App { seed, tune, round: Round.new(designer.design(seed, tune)) }
}

pub fn App.tick(edit self) {
  if edit @demonstration is some(shown) {
    shown.follow_route()
  } else if not @is_paused {
    @round.tick()
  }
}

// The round that's on the screen.
pub fn App.shown(self) -> read Round {
  if @demonstration is some(shown) { shown } else { @round }
}

// The route is only given away once the player has had their go.
pub fn App.toggle_demonstration(edit self) {
  @demonstration = if @round.is_over() and @demonstration is none {
    Round.new(@round.level)
  } else {
    none
  }
}

// Steering also starts the organ.
pub fn App.steer(edit self, way: Way?) {
  @round.lean_toward(way)
  @is_paused = false
}

pub fn App.set_paused(edit self, is_paused: Bool) { @is_paused = is_paused }

pub fn App.retry(edit self) {
  @round = Round.new(@round.level)
  @is_paused = true
  @demonstration = none
}

// After the last tune, the program begins again at the next fair.
pub fn App.next_tune(edit self) {
  self = match Tune.all.get(Int(@tune) + 1) {
    some(next) => App.new(@seed, next)
    none => App.new(@seed +% 1, Tune.all[0])
  }
}
