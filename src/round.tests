import ./fair { Fair, Seat }

// The collector starts at the top of the gallopers, which turn counterclockwise by 5 a beat. So the
// gap at 9 o'clock, which begins at bearing 1114, is beside them from beat 66.
const outer_gap = Gap { railing: :fifth, hour: 9 }
const inner_gap = Gap { railing: :fourth, hour: 12 }

// This rider is too far in to be reached by accident, and so keeps a round going.
const far_rider = Seat { ring: :teacups, place: 0 }

fn new_round(take riders: List<Seat> = [far_rider], beats: Size = 300) -> Round {
  grounds = Fair {
    speeds: [10, 9, 8, 7, 6, 5],
    is_middle_clockwise: true,
    gaps: [outer_gap, inner_gap],
  }

  Round.new(Level { fair: grounds, start: Spot { ring: :gallopers, bearing: 0 }, riders, beats })
}

fn Round.ride(edit self, beats: Size) {
  for _ in 0..beats { @tick() }
}

test "a lean waits for the gap, and is good for one step" {
  var round = new_round()
  round.lean_toward(:inward)
  round.ride(66)
  expect round.spot == Spot { ring: :gallopers, bearing: 1110 } and round.awaited_gap() == outer_gap
  round.tick()
  expect round.spot == Spot { ring: :gondolas, bearing: 1110 }
  round.ride(100)
  expect round.spot.ring == :gondolas
}

test "a lean is taken back by staying, or by leaning where there's no ring" {
  var round = new_round()
  round.lean_toward(:inward)
  round.lean_toward(each(none, some(Way.outward)))
  round.ride(100)
  expect round.spot.ring == :gallopers and round.lean is none
}

// This rider starts 480 behind the top, and closes on the collector by 11 a beat.
const near_rider = Seat { ring: :gondolas, place: 20 }

test "a rider pays on coming alongside, and not on coming around again" {
  var round = new_round([near_rider, far_rider])
  round.ride(42)
  expect round.fares() == 0
  round.tick()
  expect round.fares() == 1
  round.ride(257)
  expect round.fares() == 1 and round.paid_at[0] == 43
}

test "a lap takes every fare on the next ring, and none from farther in or along your own" {
  var riders = [Seat { ring: :gallopers, place: 1 }] + List<Seat>()
  for place in 0..30 { riders.push(Seat { ring: :gondolas, place }) }
  for place in 0..24 { riders.push(Seat { ring: :dragons, place }) }

  var round = new_round(riders)
  round.ride(300)
  for index, rider in riders {
    expect (round.paid_at[index] is not none) == (rider.ring == :gondolas)
  }
}

test "the tune's last beat counts, and the next one doesn't" {
  var in_time = new_round([near_rider], 43), too_late = new_round([near_rider], 42)
  in_time.ride(100)
  too_late.ride(100)
  expect in_time.fares() == 1 and too_late.fares() == 0 and too_late.is_over()
}

test "the last fare ends the round" {
  var round = new_round([near_rider])
  round.ride(100)
  expect round.is_over() and round.beat == 43
}
