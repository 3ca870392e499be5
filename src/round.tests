// The collector starts at the top of the gallopers, which turn counterclockwise by 5 a beat. So the
// gap at 9 o'clock, which begins at bearing 1114, is beside them from beat 66.
const outer_gap = Gap { railing: :fifth, hour: 9 }
const inner_gap = Gap { railing: :fourth, hour: 12 }

fn new_round() -> Round {
  grounds = Fair {
    speeds: [10, 9, 8, 7, 6, 5],
    is_middle_clockwise: true,
    gaps: [outer_gap, inner_gap],
  }

  Round.new(grounds, Spot { ring: :gallopers, bearing: 0 })
}

fn Round.ride(edit self, beats: Size) {
  for _ in 0..beats { @tick() }
}

test "a lean waits for the gap, and is good for one step" {
  var round = new_round()
  round.lean_toward(:inward)
  round.ride(66)
  expect round.spot == Spot { ring: :gallopers, bearing: 1110 } and round.awaited_gap() == outer_gap
  round.tick()
  expect round.spot == Spot { ring: :gondolas, bearing: 1110 }
  round.ride(100)
  expect round.spot.ring == :gondolas
}

test "a lean is taken back by staying, or by leaning where there's no ring" {
  var round = new_round()
  round.lean_toward(:inward)
  round.lean_toward(each(none, some(Way.outward)))
  round.ride(100)
  expect round.spot.ring == :gallopers and round.lean is none
}
