import random { Rng }
import ./fair { Fair, Railing, Seat, Speed }
import ./designer { Tune }
import ./samples { Move, far_rider, near_rider, outer_gap }
import ./waits { Delay }

fn new_round(riders: [Seat] = [far_rider], beats: Size = 300) -> Round {
  Round.new(samples.level_of(riders, beats))
}

fn Round.ride(edit self, beats: Size) {
  for _ in 0..beats { @tick() }
}

test "a lean waits for the gap, and is good for one step" {
  var round = new_round()
  round.lean_toward(:inward)
  round.ride(66)
  expect round.spot == Spot { ring: :gallopers, bearing: 1110 } and round.awaited_gap() == outer_gap
  round.tick()
  expect round.spot == Spot { ring: :gondolas, bearing: 1110 }
  round.ride(100)
  expect round.spot.ring == :gondolas
}

test "a lean is taken back by staying, or by leaning where there's no ring" {
  var round = new_round()
  round.lean_toward(:inward)
  round.lean_toward(each(none, some(Way.outward)))
  round.ride(100)
  expect round.spot.ring == :gallopers and round.lean is none
}

test "a rider pays on coming alongside, and not on coming around again" {
  var round = new_round([near_rider, far_rider])
  round.ride(42)
  expect round.fares() == 0
  round.tick()
  expect round.fares() == 1
  round.ride(257)
  expect round.fares() == 1 and round.paid_at[0] == 43
}

test "a lap takes every fare on the next ring, and none from farther in or along your own" {
  var riders = [Seat { ring: :gallopers, place: 1 }] + List<Seat>()
  for place in 0..30 { riders.push(Seat { ring: :gondolas, place }) }
  for place in 0..24 { riders.push(Seat { ring: :dragons, place }) }

  // The level's route waits a lap before it steps in, so that it passes all of them.
  var round = Round.new(samples.level_of(riders, 600, step_beat: 66 + 288))
  round.ride(300)
  expect round.level.riders == riders
  for index, rider in riders {
    expect (round.paid_at[index] is not none) == (rider.ring == :gondolas)
  }
}

test "the tune's last beat counts, and the next one doesn't" {
  var in_time = new_round([near_rider], 43)
  in_time.ride(100)
  expect in_time.fares() == 1

  // Stepping in at the gap's last beat, and not its first, brings this rider alongside later.
  var early = new_round()
  while not early.is_over() { early.follow_route() }
  var late = new_round([far_rider], early.beat)
  late.ride(78)
  late.lean_toward(:inward)
  late.ride(300)
  expect late.spot.ring == :gondolas and late.beat == early.beat
  expect late.level.riders == [far_rider] and late.fares() == 0
}

test "the last fare ends the round" {
  var round = new_round([near_rider])
  round.ride(100)
  expect round.is_over() and round.beat == 43
}

test "a lean changes nothing once the round is over" {
  var round = new_round([near_rider])
  round.ride(100)
  round.lean_toward(:inward)
  expect round.is_over() and round.lean is none
}

test "a level's own route wins it" {
  expect can_be_won(samples.level_of([near_rider, far_rider], each(0, 43, 300)))
}

test "a wait runs from the key or the last fare, whichever is earlier, to the step" {
  (asked, began) = each((0, 0), (42, 42), (43, 43), (50, 43), (66, 43))
  var round = new_round([near_rider, far_rider])
  round.ride(asked)
  round.lean_toward(:inward)
  round.ride(100)
  expect round.waits.worst() == Delay { gap: outer_gap, beats: 66 - began }
}

test "asking is withdrawn even if it's renewed within the beat" {
  var round = new_round([near_rider, far_rider])
  round.lean_toward(:inward)
  round.ride(30)
  round.lean_toward(each(none, some(Way.outward)))
  round.lean_toward(:inward)
  round.ride(100)
  expect round.waits.worst() == Delay { gap: outer_gap, beats: 66 - 30 }
}

test "a pending lean costs nothing if the last fare comes before the tune's last beat" {
  (beats, cost) = each((44, none), (43, some(43)))
  var round = new_round([near_rider], beats)
  round.lean_toward(:inward)
  round.ride(100)
  expect round.has_every_fare() and round.waits.worst()?.beats == cost
}

test "a wait that the tune cuts short counts, if the collector meant to cross" {
  var round = new_round()
  is_leaning = each(true, false)
  round.ride(100)
  if is_leaning { round.lean_toward(:inward) }
  round.ride(1000)
  expect round.waits.worst() == if is_leaning { Delay { gap: outer_gap, beats: 300 } } else { none }
}

// A round that was played to its end, where the collector was at each beat, the way that they were
// still hoping to step, and the beats at which they changed their mind.
type Record { round: Round, trail: List<Spot>, lean: Way?, asked_at: List<Int> = [] }

fn record_of(chosen: Level, moves: [Move]) -> Record {
  var record = Record { round: Round.new(chosen), trail: [chosen.start], lean: none }
  for move in moves {
    if record.round.is_over() { break }
    record.round.lean_toward(move.way)
    if move.way != record.lean { record.asked_at.push(record.round.beat) }
    record.lean = move.way
    record.ride(move.beats)
  }

  record.ride(chosen.beats())
  record
}

fn Record.ride(edit self, beats: Size) {
  for _ in 0..beats {
    if @round.is_over() { return }
    ring = @round.spot.ring
    @round.tick()
    @trail.push(@round.spot)
    if @round.spot.ring != ring { @lean = none }
  }
}

// The first gap that a ride brings the collector to, on the way from `from` to the ring numbered
// `to`.
fn model_gap(chosen: Level, from: Spot, to: Int) -> Gap? {
  gaps = chosen.fair.gaps.filter(gap => Int(gap.railing) == min(Int(from.ring), to))
  for beats in 0..1440 {
    bearing = from.bearing + beats * chosen.fair.velocity(from.ring)
    for gap in gaps {
      offset = (gap.hour * 120 - bearing + 720).floor_mod(1440) - 720
      if offset.abs() <= gap.railing.half_gap { return gap }
    }
  }

  none
}

// A wait begins at the asking, or at the last fare or step if that's earlier.
fn Record.model_wait(self, last_event: Int, end: Int) -> Int {
  asked = @asked_at.last_where(beat => beat <= end) else panic("nobody steps without asking")
  end - min(asked, last_event)
}

// The model reads the waits back from the record. The list is in order of the first wait at each
// gap.
fn Record.model_delays(self) -> List<Delay> {
  chosen = @round.level
  var waits = List<(Gap?, Int)>(), last_event = 0
  for beat in 1..@trail.size {
    (from, to) = (@trail[beat - 1], @trail[beat])
    if from.ring != to.ring {
      waits.push((model_gap(chosen, from, Int(to.ring)), @model_wait(last_event, beat - 1)))
    }

    if from.ring != to.ring or @round.paid_at.has(beat) { last_event = beat }
  }

  if @lean is some(way) and @round.beat == chosen.beats() {
    to = Int(@round.spot.ring) + way.rings
    waits.push((model_gap(chosen, @round.spot, to), @model_wait(last_event, @round.beat)))
  }

  var lost = Map<Gap, Size>()
  for (crossing, beats) in waits {
    if crossing is some(gap) and beats > 0 { lost.get_or_insert(gap, 0) += beats }
  }

  lost.map((gap, beats) => Delay { gap, beats })
}

fn expect_model_waits(chosen: Level, moves: [Move]) {
  record = record_of(chosen, moves)
  (round, delays) = (record.round, record.model_delays())
  expect round.is_over() and round.waits.lost.map((gap, beats) => Delay { gap, beats }) == delays
  expect delays.sum(delay => delay.beats) <= round.beat
  expect round.waits.worst() == delays.sorted_by(delay => -delay.beats).first()
}

const busy_level = designer.design(5, Tune.waves)

test "any play loses the time that its record shows" (moves: List<Move>) {
  expect_model_waits(busy_level, moves)
}

fn random_lean(edit rng: Rng) -> Way? { [none, some(Way.inward), some(Way.outward)][rng.below(3)] }

// Unlike a designed level, this may have gaps that overlap, a railing with none, or a tune so short
// that its last beat often has a step or a fare.
fn rough_level(edit rng: Rng) -> Level {
  var speeds: [Speed; 6] = [5, 6, 7, 8, 9, 10]
  rng.shuffle(edit speeds)
  gaps = List.filled_by(rng.below(30), _ => {
    Gap { railing: Railing.all[rng.below(5)], hour: rng.between(1, 12) }
  })

  seats = List.filled_by(40, _ => {
    ring = Ring.all[rng.below(6)]
    Seat { ring, place: rng.below(ring.places) }
  })

  start = Spot { ring: Ring.all[rng.below(6)], bearing: rng.below(1440) }
  route = List.filled_by(rng.between(1, 400), _ => random_lean(edit rng))
  Level.new(Fair { speeds, is_middle_clockwise: rng.chance(0.5), gaps }, start, route, seats)
}

test "so does busy play of any level, up to its last beat" (seed: u64) {
  var rng = random.new(seed)
  chosen = rough_level(edit rng)
  moves = List.filled_by(40, _ => {
    Move { way: random_lean(edit rng), beats: u8(rng.below(40)) }
  })

  expect_model_waits(chosen, moves)
}
