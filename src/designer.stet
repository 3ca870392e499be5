// Makes up levels. It only proposes a route and some riders, and `Level.new` decides who is seated,
// so nothing here can put a rider out of reach.
import random { Rng }
import ./fair { Fair, Gap, Railing, Ring, Seat, Speed, Spot, Way }
import ./level { Level }
import ./round { Round }

// The organ's program for an evening, with a level for each tune. `crowd` is how many riders come,
// and the tune lasts for `spare_beats` more than the quickest route that was found.
pub table Tune | title: Str                | crowd: Size | gaps_per_railing: Size | spare_beats: Size {
  daisy_bell   | "Daisy Bell"              | 10          | 4                      | 300
  seaside      | "Beside the Seaside"      | 14          | 4                      | 150
  waves        | "Over the Waves"          | 18          | 3                      | 80
  skaters      | "The Skaters' Waltz"      | 22          | 3                      | 40
  gladiators   | "Entry of the Gladiators" | 26          | 2                      | 20
  galop        | "Galop Infernal"          | 32          | 3                      | 10
}

// The more routes are tried, the quicker the best one is, and the harder it is to match.
const routes_to_try = 600

// How many beats a route may last. A few fairs can't be toured in a minute, so a longer limit is
// tried if no route met the whole crowd.
const route_limits = [600, 1200, 2400]

// A route rides for this many beats after a step before it leans again. The least is enough for a
// person to press a key.
const shortest_rest = 8
const longest_rest = 110

// How often a route carries on the way that it was going.
const persistence = 0.8

// Each ring has a speed of its own.
pub spec fn has_six_speeds(grounds: Fair) -> Bool {
  every outer in 0..6 {
    every inner in 0..outer { grounds.speeds[inner] != grounds.speeds[outer] }
  }
}

// The same seed and tune always give the same level.
pub fn design(seed: u32, tune: Tune) -> Level {
  // Fares are taken at the end of a beat, so a rider who began alongside could pass without paying.
  claim every rider in result.riders { not result.fair.is_alongside(result.start, rider, 0) }
  claim result.start == Spot { ring: :gallopers, bearing: 0 }
  claim has_six_speeds(result.fair)
  claim level.can_be_copied(result.fair, result.start, result.route)
  claim terminates

  var rng = random.stream(seed, Int(tune))
  grounds = random_fair(edit rng, tune.gaps_per_railing)
  start = Spot { ring: :gallopers, bearing: 0 }
  crowd = random_crowd(edit rng, grounds, start, tune.crowd)

  var best = List<Way?>(), best_fares = 0
  for longest_route in route_limits {
    invariant level.can_be_copied(grounds, start, best)

    for _ in 0..routes_to_try {
      // Once a route has met everyone, only a quicker one is any use.
      beats = if best_fares == crowd.size { best.size } else { longest_route }
      route = random_route(edit rng, grounds, start, beats)
      trial = rehearse(Level.new(copy grounds, start, route, crowd))
      played = trial.level.route[..trial.beat]
      is_better = (trial.fares(), -trial.beat) > (best_fares, -best.size)
      if is_better and level.leaves_time_for_keys(grounds, start, played) {
        best = played
        best_fares = trial.fares()
      }
    }

    if best_fares == crowd.size { break }
  }

  spare: List<Way?> = List.filled(tune.spare_beats, none)
  proof level.riding_on_can_be_copied(grounds, start, best, spare)
  Level.new(grounds, start, best + spare, crowd)
}

// Plays a level's route as far as its last fare.
fn rehearse(take chosen: Level) -> Round {
  var trial = Round.new(chosen)
  while not trial.is_over() { trial.follow_route() }
  trial
}

fn random_fair(edit rng: Rng, gaps_per_railing: Size) -> Fair {
  claim has_six_speeds(result)

  var speeds: [Speed; 6] = [5, 6, 7, 8, 9, 10]
  rng.shuffle(edit speeds)

  // Gaps are spread around the railing, and then each may slip by an hour.
  var gaps = List<Gap>()
  for railing in Railing.all {
    first = rng.below(12)
    for index in 0..gaps_per_railing {
      hours = first + index * 12 / gaps_per_railing + rng.below(2)
      gaps.push(Gap { railing, hour: hours % 12 + 1 })
    }
  }

  Fair { speeds, is_middle_clockwise: rng.chance(0.5), gaps }
}

// Every ring gets a rider, and the rest sit anywhere. Nobody starts alongside the collector, since
// they'd be gone before the first beat.
fn random_crowd(edit rng: Rng, grounds: Fair, start: Spot, size: Size) -> List<Seat> {
  claim every rider in result { not grounds.is_alongside(start, rider, 0) }

  var crowd = List<Seat>(), spare = List<Seat>()
  for ring in Ring.all {
    var seats = List.filled_by(ring.places, place => Seat { ring, place })
    seats.retain(seat => not grounds.is_alongside(start, seat, 0))
    crowd.push(seats.swap_remove(rng.below(seats.size)))
    spare.append(seats)
  }

  crowd + rng.sample(spare, size - crowd.size)
}

// A wander that a person could usually copy. It never starts to lean while it's in a gap, so each
// step is at the first beat of a gap, though that may come too soon after the gap before.
fn random_route(edit rng: Rng, grounds: Fair, start: Spot, beats: Size) -> List<Way?> {
  var route = List<Way?>(), spot = start, lean: Way? = none
  var way = Way.inward, rest = rng.between(shortest_rest, longest_rest)
  for _ in 0..beats {
    if rest > 0 { rest -= 1 } else if grounds.gap_beside(spot, way) is none { lean = way }

    route.push(lean)
    next = grounds.next_spot(spot, lean)
    if next.ring != spot.ring {
      lean = none
      rest = rng.between(shortest_rest, longest_rest)
      if next.ring.neighbor(way) is none or not rng.chance(persistence) { way = way.opposite() }
    }

    spot = next
  }

  route
}
