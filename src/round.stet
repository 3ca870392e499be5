// One go at the fair, a beat at a time.
import ./fair { Fair, Gap, Spot, Way }

// `lean` is the way that the player has asked to step. It's kept until a gap comes, so that a step
// doesn't depend on hitting one beat.
pub type Round {
  pub readonly fair: Fair,
  pub readonly beat: Size = 0,
  pub readonly spot: Spot,
  pub readonly lean: Way? = none,
}

pub fn Round.new(take grounds: Fair, start: Spot) -> Round { Round { fair: grounds, spot: start } }

// Asks to step at the next gap, or with none, to stay on this ring. There's no stepping off the
// fair, so leaning toward its edge or its middle is the same as staying.
pub fn Round.lean_toward(edit self, way: Way?) {
  @lean = if way is some(wanted) and @fair.next_gap(@spot, wanted) is not none { way } else { none }
}

// The gap that the collector is going to step through.
pub fn Round.awaited_gap(self) -> Gap? { @fair.next_gap(@spot, try @lean) }

pub fn Round.tick(edit self) {
  claim @spot == @fair.next_spot(old @spot, old @lean)

  next = @fair.next_spot(@spot, @lean)
  if next.ring != @spot.ring { @lean = none }
  @spot = next
  @beat += 1
}
