test "a seed repeats its level, and another seed gives another" {
  expect design(7, :waves) == design(7, :waves) and design(7, :waves) != design(8, :waves)
}

test "every ring has its own speed, and every railing has its gaps" (seed: u32, tune: Tune) {
  var rng = random.new(seed)
  grounds = random_fair(edit rng, tune.gaps_per_railing)
  expect grounds.speeds.sorted() == [5, 6, 7, 8, 9, 10]
  for railing in Railing.all {
    hours = grounds.gaps.filter(gap => gap.railing == railing).map(gap => gap.hour)
    expect Set.of(hours).size == tune.gaps_per_railing
  }
}

// Plays a level's route as a person would, with each key pressed this long before its step.
fn play_by_hand(chosen: Level, beats_early: Size) -> Round {
  var presses = Map<Int, Way?>(), rehearsal = Round.new(chosen)
  while not rehearsal.is_over() {
    (beat, ring) = (rehearsal.beat, rehearsal.spot.ring)
    rehearsal.follow_route()
    if rehearsal.spot.ring != ring { presses[beat - beats_early] = chosen.route[beat] }
  }

  var played = Round.new(chosen)
  while not played.is_over() {
    if presses.get(played.beat) is some(way) { played.lean_toward(way) }
    played.tick()
  }

  played
}

// What the README and the notes promise of a tune: its crowd, and its seconds to spare.
table promise_of(tune: Tune) -> (Size, Size) {
  :daisy_bell => (10, 30)
  :seaside    => (14, 15)
  :waves      => (18, 8)
  :skaters    => (22, 4)
  :gladiators => (26, 2)
  :galop      => (32, 1)
}

fn expect_good_level(seed: u32, tune: Tune) {
  chosen = design(seed, tune)
  (crowd, spare_seconds) = promise_of(tune)
  expect chosen.riders.size == crowd
  expect chosen.beats() == rehearse(chosen).beat + 10 * spare_seconds
  expect Set.of(chosen.riders).size == chosen.riders.size
  expect Ring.all.all(ring => chosen.riders.any(rider => rider.ring == ring))
  expect chosen.start == Spot { ring: :gallopers, bearing: 0 }
  expect not chosen.riders.any(rider => chosen.fair.is_alongside(chosen.start, rider, 0))

  // Keys that are up to half a second early take every fare, at the same beats as the old hand.
  old_hand = rehearse(chosen)
  for beats_early in 0..=5 {
    played = play_by_hand(chosen, beats_early)
    expect played.has_every_fare()
    expect played.paid_at == old_hand.paid_at and played.spot == old_hand.spot
  }

  var idle = Round.new(chosen)
  while not idle.is_over() { idle.tick() }
  expect not idle.has_every_fare()
}

test "a level seats its whole crowd, and a person can win it but not by standing still" {
  expect_good_level(each(0, 1, 2, 3, u32.max_value()), each(Tune.all))
}

test "so does a level at a fair where none of the one-minute routes meets everyone" {
  expect_good_level(each(769, 4923, 146_420_119, 1_701_520_792), :gladiators)
}

test "so does a level whose quickest route leans between two gaps that are close together" {
  (seed, tune) = each((23, Tune.seaside), (81, Tune.daisy_bell), (329, Tune.seaside))
  expect_good_level(u32(seed), tune)
}

test "so does a level at any fair" (seed: u32, tune: Tune) {
  set_time_limit(120s)
  expect_good_level(seed, tune)
}

// Players pass these numbers on, so a change that gives other levels should be a deliberate one.
test "fair 42 has the levels that it has always had" {
  expect Tune.all.map(tune => design(42, tune).beats()) == [651, 429, 496, 396, 469, 364]
}
