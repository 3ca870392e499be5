import ./fair { Seat }
import ./designer { Tune }
import ./samples { far_rider, near_rider, outer_gap }
import ./waits { Delay }

fn new_round(riders: [Seat] = [far_rider], beats: Size = 300) -> Round {
  Round.new(samples.level_of(riders, beats))
}

fn Round.ride(edit self, beats: Size) {
  for _ in 0..beats { @tick() }
}

test "a lean waits for the gap, and is good for one step" {
  var round = new_round()
  round.lean_toward(:inward)
  round.ride(66)
  expect round.spot == Spot { ring: :gallopers, bearing: 1110 } and round.awaited_gap() == outer_gap
  round.tick()
  expect round.spot == Spot { ring: :gondolas, bearing: 1110 }
  round.ride(100)
  expect round.spot.ring == :gondolas
}

test "a lean is taken back by staying, or by leaning where there's no ring" {
  var round = new_round()
  round.lean_toward(:inward)
  round.lean_toward(each(none, some(Way.outward)))
  round.ride(100)
  expect round.spot.ring == :gallopers and round.lean is none
}

test "a rider pays on coming alongside, and not on coming around again" {
  var round = new_round([near_rider, far_rider])
  round.ride(42)
  expect round.fares() == 0
  round.tick()
  expect round.fares() == 1
  round.ride(257)
  expect round.fares() == 1 and round.paid_at[0] == 43
}

test "a lap takes every fare on the next ring, and none from farther in or along your own" {
  var riders = [Seat { ring: :gallopers, place: 1 }] + List<Seat>()
  for place in 0..30 { riders.push(Seat { ring: :gondolas, place }) }
  for place in 0..24 { riders.push(Seat { ring: :dragons, place }) }

  // The level's route waits a lap before it steps in, so that it passes all of them.
  var round = Round.new(samples.level_of(riders, 600, step_beat: 66 + 288))
  round.ride(300)
  expect round.level.riders == riders
  for index, rider in riders {
    expect (round.paid_at[index] is not none) == (rider.ring == :gondolas)
  }
}

test "the tune's last beat counts, and the next one doesn't" {
  var in_time = new_round([near_rider], 43)
  in_time.ride(100)
  expect in_time.fares() == 1

  // Stepping in at the gap's last beat, and not its first, brings this rider alongside later.
  var early = new_round()
  while not early.is_over() { early.follow_route() }
  var late = new_round([far_rider], early.beat)
  late.ride(78)
  late.lean_toward(:inward)
  late.ride(300)
  expect late.spot.ring == :gondolas and late.beat == early.beat
  expect late.level.riders == [far_rider] and late.fares() == 0
}

test "the last fare ends the round" {
  var round = new_round([near_rider])
  round.ride(100)
  expect round.is_over() and round.beat == 43
}

test "a level's own route wins it" {
  expect can_be_won(samples.level_of([near_rider, far_rider], each(0, 43, 300)))
}

test "a wait runs from the last fare to the step, however late the key is pressed" {
  var round = new_round([near_rider, far_rider])
  round.ride(each(0, 50, 66))
  round.lean_toward(:inward)
  round.ride(100)
  expect round.waits.worst() == Delay { gap: outer_gap, beats: 66 - 43 }
}

test "a wait that the tune cuts short counts, if the collector meant to cross" {
  var round = new_round()
  is_leaning = each(true, false)
  round.ride(100)
  if is_leaning { round.lean_toward(:inward) }
  round.ride(1000)
  expect round.waits.worst() == if is_leaning { Delay { gap: outer_gap, beats: 300 } } else { none }
}

const busy_level = designer.design(5, Tune.waves)

type Command { lean: Way?, beats: u8 }

// The model reads the waits back from a record of where the collector was, and who paid when.
test "any play loses the time that its record shows" (commands: List<Command>) {
  var round = Round.new(busy_level), trail = [round.spot] + List<Spot>()
  for command in commands {
    round.lean_toward(command.lean)
    for _ in 0..command.beats {
      // The last beat has a rule of its own, which is tested above.
      if round.is_over() or round.beat == busy_level.beats() - 1 { break }
      round.tick()
      trail.push(round.spot)
    }
  }

  var lost = Map<Gap, Size>(), last_event = 0
  for beat in 1..trail.size {
    (from, to) = (trail[beat - 1], trail[beat])
    if from.ring != to.ring {
      railing = fair.Railing.all[min(Int(from.ring), Int(to.ring))]
      gaps = busy_level.fair.gaps.filter(gap => gap.railing == railing)
      nearest = gaps.min_by(gap => ((gap.hour * 120 - to.bearing + 2160) % 1440 - 720).abs())
      waited = beat - 1 - last_event
      if waited > 0 {
        lost.get_or_insert(nearest else panic("no gap"), 0) += waited
      }
    }

    if from.ring != to.ring or round.paid_at.has(beat) { last_event = beat }
  }

  expect round.waits.lost == lost and lost.values().sum() <= round.beat
}
