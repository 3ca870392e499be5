// One go at a level, a beat at a time.
import ./fair { Gap, Ring, Seat, Spot, Way }
import ./level { Level }
import ./waits { Beat, Waits }

// `lean` is the way that the player has asked to step. It's kept until a gap comes, so that a step
// doesn't depend on hitting one beat, and `leaned` is how many beats ago they asked. `paid_at` has
// the beat at which each of the level's riders paid, if they have. `leans` has the lean that each
// beat so far was played with, and `asked_at` the beats that began with a fresh one.
pub type Round {
  pub readonly level: Level,
  pub readonly beat: Size = 0,
  pub readonly spot: Spot,
  pub readonly lean: Way? = none,
  pub readonly leaned: Size = 0,
  pub readonly paid_at: List<Size?>,
  pub readonly waits: Waits = Waits.new(),
  pub readonly leans: List<Way?> = [],
  pub readonly asked_at: List<Size> = [],
}
  claim @paid_at.size == @level.riders.size
  claim @beat <= @level.beats()
  claim if @lean is none { @leaned == 0 }
  claim if @lean is some(way) { @spot.ring.neighbor(way) is not none }
  claim if @beat < @level.beats() { @leaned <= waits.ride_after(@waits.history) }

  // The leans alone say where the collector is, and who has paid when.
  claim @leans.size == @beat and can_be_played(@level, @leans)
  claim @spot == spot_by(@level, @leans)
  claim every index, rider in @level.riders { @paid_at[index] == payment_by(@level, @leans, rider) }

  // These hold for whatever is done to a round, including by methods that are added later.
  claim every pub method { @level == old @level }
  claim every pub method {
    if (old self).is_over() { identical(self, old self) }
  }
  claim every pub method {
    every index, before in old @paid_at { before is none or @paid_at[index] == before }
  }

  // Whoever is collecting, the player or the old hand, only a rider who is alongside pays.
  claim every pub method {
    every index, rider in @level.riders {
      @paid_at[index] == (old @paid_at)[index]
        or (@paid_at[index] == @beat and @level.fair.is_alongside(@spot, rider, @beat))
    }
  }

  claim every pub method except [tick, follow_route] {
    identical(self, Round { ..old self, lean: @lean, leaned: @leaned })
  }

// Where a beat for each of these leans leaves the collector.
pub spec fn spot_by(chosen: Level, leans: [Way?]) -> Spot {
  if leans.size == 0 { return chosen.start }
  chosen.fair.next_spot(spot_by(chosen, leans[..leans.size - 1]), leans[leans.size - 1])
}

// The beat at which these leans first bring the collector alongside a rider.
pub spec fn payment_by(chosen: Level, leans: [Way?], rider: Seat) -> Size? {
  if leans.size == 0 or leans.size > chosen.route.size { return none }
  if payment_by(chosen, leans[..leans.size - 1], rider) is some(beat) { return beat }
  is_met = chosen.fair.is_alongside(spot_by(chosen, leans), rider, leans.size)
  if is_met { some(leans.size) } else { none }
}

// Whether each of these leans is toward a ring, and comes while someone has still to pay.
pub spec fn can_be_played(chosen: Level, leans: [Way?]) -> Bool {
  if leans.size == 0 { return true }
  earlier = leans[..leans.size - 1]
  can_be_played(chosen, earlier)
    and (leans[leans.size - 1] is not some(way)
      or spot_by(chosen, earlier).ring.neighbor(way) is not none)
    and any rider in chosen.riders { payment_by(chosen, earlier, rider) is none }
}

pub proof fn start_can_be_played(chosen: Level, leans: [Way?], beats: Int) {
  require can_be_played(chosen, leans) and 0 <= beats <= leans.size

  claim can_be_played(chosen, leans[..beats])

  if beats < leans.size { start_can_be_played(chosen, leans[..leans.size - 1], beats) }
}

// It makes no difference who steered which beats, so a round can be taken over at any of them.
pub proof fn same_leans_give_same_round(watched: Round, played: Round) {
  require played.level == watched.level and played.leans == watched.leans

  claim played.spot == watched.spot and played.paid_at == watched.paid_at
  claim played.beat == watched.beat and played.is_over() == watched.is_over()
}

pub fn Round.new(take chosen: Level) -> Round {
  claim result.level == chosen and result.spot == chosen.start and result.beat == 0
  claim result.fares() == 0 and result.lean is none and result.waits.history.is_empty()

  paid_at: List<Size?> = List.filled(chosen.riders.size, none)
  Round { spot: chosen.start, paid_at, level: chosen }
}

// This counts riders and not payments, so that nobody can be counted twice.
pub fn Round.fares(self) -> Size {
  claim result == @level.riders.size - @paid_at.count(beat => beat is none)

  @paid_at.count(beat => beat is not none)
}

pub fn Round.unpaid_on(self, ring: Ring) -> Int {
  claim result == range_list(0, @paid_at.size).count(index => {
    @level.riders[index].ring == ring and @paid_at[index] is none
  })

  var unpaid = 0
  for index, rider in @level.riders {
    if rider.ring == ring and @paid_at[index] is none { unpaid += 1 }
  }

  unpaid
}

pub fn Round.has_every_fare(self) -> Bool {
  claim result == every beat in @paid_at { beat is not none }

  not @paid_at.has(none)
}

// How much of the tune has still to be played.
pub fn Round.beats_left(self) -> Size { @level.beats() - @beat }

pub fn Round.is_over(self) -> Bool {
  // Nobody is stopped while there's music left and a fare to take.
  claim result == not (@beat < @level.route.size and @paid_at.has(none))

  @beat == @level.beats() or @has_every_fare()
}

// Asks to step at the next gap, or with none, to stay on this ring. There's no stepping off the
// fair, so leaning toward its edge or its middle is the same as staying.
pub fn Round.lean_toward(edit self, way: Way?) {
  claim if not (old self).is_over() {
    @lean
      == if way is some(wanted) and 0 <= Int(@spot.ring) + wanted.rings < 6 { way } else { none }
  }

  // Asking again, as a held key does, changes nothing. Anything else withdraws the earlier asking.
  claim @leaned == if @lean == old @lean { old @leaned } else { 0 }

  if @is_over() { return }
  has_ring = way is some(wanted) and @spot.ring.neighbor(wanted) is not none
  lean = if has_ring { way } else { none }
  if lean != @lean { @leaned = 0 }
  @lean = lean
}

// The gap that the collector is going to step through.
pub fn Round.awaited_gap(self) -> Gap? {
  claim result == if @lean is some(way) { @level.fair.next_gap(@spot, way) } else { none }

  @level.fair.next_gap(@spot, try @lean)
}

// Plays one beat, unless the round is over.
pub fn Round.tick(edit self) {
  claim if not (old self).is_over() {
    @beat == old @beat + 1 and @spot == @level.fair.next_spot(old @spot, old @lean)
  }

  claim if not (old self).is_over() { @leans == old @leans + [old @lean] }

  // Nobody who has paid pays again, and the others pay exactly when they're alongside.
  claim every index, rider in @level.riders {
    before = (old @paid_at)[index]
    if before is none and @beat > old @beat and @level.fair.is_alongside(@spot, rider, @beat) {
      @paid_at[index] == @beat
    } else {
      @paid_at[index] == before
    }
  }

  // The waits are told what really happened. If the tune ends on a lean, they're told as much as
  // if the collector had gone on to step through that gap.
  claim if not (old self).is_over() {
    crossing = if old @lean is some(way) { @level.fair.gap_beside(old @spot, way) } else { none }
    has_fare = @paid_at != old @paid_at
    played = old @waits.history + [Beat { crossing, has_fare, leaned: old @leaned }]
    (crossing is not none) == (@spot.ring != old @spot.ring)
      and if @beat == @level.beats() and @awaited_gap() is some(gap) {
        @waits.history == played + [Beat { crossing: gap, has_fare: false, leaned: @leaned }]
      } else {
        @waits.history == played
      }
  }

  // A lean is kept until its step, and is good for only the one.
  claim @lean == if @spot.ring == old @spot.ring { old @lean } else { none }
  claim @leaned == if @lean is none { 0 } else { old @leaned + @beat - old @beat }

  // All the time spent leaning for a step is charged to its crossing, fares or not.
  claim if @spot.ring != old @spot.ring {
    old @lean is some(way)
      and @level.fair.gap_beside(old @spot, way) is some(gap)
      and (@waits.lost.get(gap) else 0) >= ((old @waits).lost.get(gap) else 0) + old @leaned
  }

  if @is_over() { return }
  crossing = if @lean is some(way) { @level.fair.gap_beside(@spot, way) } else { none }
  @spot = @level.fair.next_spot(@spot, @lean)
  @leans.push(@lean)
  if @lean is not none and @leaned == 0 { @asked_at.push(@beat) }
  @beat += 1
  if crossing is not none { @lean = none }

  var has_fare = false
  for index, rider in @level.riders {
    invariant has_fare == (@paid_at != old @paid_at)

    if @paid_at[index] is none and @level.fair.is_alongside(@spot, rider, @beat) {
      @paid_at[index] = @beat
      has_fare = true
    }
  }

  @waits.record(Beat { crossing, has_fare, leaned: @leaned })
  @leaned = if @lean is none { 0 } else { @leaned + 1 }

  // A wait that the end of the tune cuts short was lost too.
  if @beat == @level.beats() and @awaited_gap() is some(gap) {
    @waits.record(Beat { crossing: gap, has_fare: false, leaned: @leaned })
  }
}

// Whether the collector is where the level's route goes, with the fare of everyone that it has met.
pub spec fn is_on_route(round: Round) -> Bool {
  chosen = round.level
  round.spot == level.spot_after(chosen.fair, chosen.start, chosen.route, round.beat)
    and every index, rider in chosen.riders {
      every past in 0..round.beat {
        spot = level.spot_after(chosen.fair, chosen.start, chosen.route, past + 1)
        if chosen.fair.is_alongside(spot, rider, past + 1) { round.paid_at[index] is not none }
      }
    }
}

// Plays one beat as the level's own route does.
pub fn Round.follow_route(edit self) {
  claim (old self).is_over() or @beat == old @beat + 1
  claim if is_on_route(old self) { is_on_route(self) and (@has_every_fare() or not @is_over()) }

  if @is_over() { return }
  @lean_toward(@level.route[@beat])
  @tick()
}

// The level's promise holds in real play, and not only by the level's own reckoning.
pub fn can_be_won(chosen: Level) -> Bool {
  claim result

  var round = Round.new(chosen)
  while not round.is_over() {
    invariant round.level == chosen and is_on_route(round)

    round.follow_route()
  }

  round.has_every_fare()
}
