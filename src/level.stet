// A level: a fair, a tune's worth of time, and riders who can all be reached in that time.
import ./fair { Fair, Seat, Spot, Way }

// How long before a step a player may press its key.
const notice_beats = 5

// `route` has a lean for each beat of the tune. It's the evidence that the level can be won.
pub type Level {
  pub readonly fair: Fair,
  pub readonly start: Spot,
  pub readonly route: List<Way?>,
  pub readonly riders: List<Seat>,
}
  // The collector can reach every rider from the start before the tune ends.
  claim every rider in @riders { is_met(@fair, @start, @route, rider) }

  // No place is listed twice, so nobody can count as two fares.
  claim every rider in @riders { @riders.count_of(rider) == 1 }

// Where the collector is after following a route for this many beats.
pub spec fn spot_after(grounds: Fair, start: Spot, route: [Way?], beats: Int) -> Spot {
  if beats <= 0 or beats > route.size { return start }
  grounds.next_spot(spot_after(grounds, start, route, beats - 1), route[beats - 1])
}

pub spec fn is_met(grounds: Fair, start: Spot, route: [Way?], rider: Seat) -> Bool {
  any index in 0..route.size {
    grounds.is_alongside(spot_after(grounds, start, route, index + 1), rider, index + 1)
  }
}

// Whether a person could copy a route. The key for each step can be pressed up to half a second
// early, which is 5 beats, and the collector still rides as the route does until that very step.
pub spec fn can_be_copied(grounds: Fair, start: Spot, route: [Way?]) -> Bool {
  every step in 0..route.size {
    ring = spot_after(grounds, start, route, step).ring
    if spot_after(grounds, start, route, step + 1).ring != ring {
      step >= 5 and every early in step - 5..step {
        spot = spot_after(grounds, start, route, early)
        spot.ring == ring
          and grounds.next_spot(spot, route[step]) == spot_after(grounds, start, route, early + 1)
      }
    }
  }
}

// Riding on at the end of a route takes no keys.
pub proof fn riding_on_can_be_copied(grounds: Fair, start: Spot, route: [Way?], ride: [Way?]) {
  require can_be_copied(grounds, start, route)
  require every lean in ride { lean is none }

  claim can_be_copied(grounds, start, route + ride)
}

// Makes a level of those candidates whom the route passes, once each, and leaves the others out.
pub fn Level.new(
  take grounds: Fair,
  start: Spot,
  take route: List<Way?>,
  candidates: [Seat],
) -> Level {
  claim result.fair == grounds and result.start == start and result.route == route
  claim every rider in result.riders { candidates.has(rider) }
  claim every rider in candidates {
    if is_met(grounds, start, route, rider) { result.riders.has(rider) }
  }

  trail = trail_of(grounds, start, route)
  var riders = List<Seat>()
  for rider in candidates {
    if not riders.has(rider) and passes(grounds, trail, rider) { riders.push(rider) }
  }

  Level { fair: grounds, start, route, riders }
}

// How long the tune is.
pub fn Level.beats(self) -> Size { @route.size }

// Two gaps can be so close that a key for the second would take the collector through the first.
pub fn leaves_time_for_keys(grounds: Fair, start: Spot, route: [Way?]) -> Bool {
  claim result == can_be_copied(grounds, start, route)

  spots = [start] + trail_of(grounds, start, route)
  for step, lean in route {
    ring = spots[step].ring
    if spots[step + 1].ring != ring and lean is some(way) {
      if step < notice_beats { return false }
      for spot in spots[step - notice_beats..step] {
        if spot.ring != ring or grounds.gap_beside(spot, way) is not none { return false }
      }
    }
  }

  true
}

// Where the collector is at the end of each beat.
fn trail_of(grounds: Fair, start: Spot, route: [Way?]) -> List<Spot> {
  claim result.size == route.size
  claim every index, spot in result { spot == spot_after(grounds, start, route, index + 1) }

  var trail = List<Spot>(), spot = start
  for beat, lean in route {
    invariant trail.size == beat and spot == spot_after(grounds, start, route, beat)

    spot = grounds.next_spot(spot, lean)
    trail.push(spot)
  }

  trail
}

fn passes(grounds: Fair, trail: [Spot], rider: Seat) -> Bool {
  claim result == any index, spot in trail { grounds.is_alongside(spot, rider, index + 1) }

  for index, spot in trail {
    if grounds.is_alongside(spot, rider, index + 1) { return true }
  }

  false
}
