test "a seed repeats its level, and another seed gives another" {
  expect design(7, :waves) == design(7, :waves) and design(7, :waves) != design(8, :waves)
}

test "every ring has its own speed, and every railing has its gaps" (seed: u32, tune: Tune) {
  var rng = random.new(seed)
  grounds = random_fair(edit rng, tune.gaps_per_railing)
  expect grounds.speeds.sorted() == [5, 6, 7, 8, 9, 10]
  for railing in Railing.all {
    hours = grounds.gaps.filter(gap => gap.railing == railing).map(gap => gap.hour)
    expect Set.of(hours).size == tune.gaps_per_railing
  }
}

// Plays a level's route as a person would, with each key pressed half a second before its step.
fn play_by_hand(chosen: Level) -> Round {
  var presses = Map<Int, Way?>(), rehearsal = Round.new(chosen)
  while not rehearsal.is_over() {
    (beat, ring) = (rehearsal.beat, rehearsal.spot.ring)
    rehearsal.follow_route()
    if rehearsal.spot.ring != ring { presses[beat - 5] = chosen.route[beat] }
  }

  var played = Round.new(chosen)
  while not played.is_over() {
    if presses.get(played.beat) is some(way) { played.lean_toward(way) }
    played.tick()
  }

  played
}

test "a level seats its whole crowd, and a person can win it but not by standing still" {
  tune = each(Tune.all)
  chosen = design(each(0, 1, 2, 3, u32.max_value()), tune)
  expect chosen.riders.size == tune.crowd
  expect chosen.beats() == rehearse(chosen).beat + tune.spare_beats
  expect Set.of(chosen.riders).size == chosen.riders.size
  expect not chosen.riders.any(rider => chosen.fair.is_alongside(chosen.start, rider, 0))
  expect play_by_hand(chosen).has_every_fare()

  var idle = Round.new(chosen)
  while not idle.is_over() { idle.tick() }
  expect not idle.has_every_fare()
}
