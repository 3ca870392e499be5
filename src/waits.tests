import ./samples { inner_gap, outer_gap }

fn waits_of(crossings: [(Gap, Size)]) -> Waits {
  var waits = Waits.new()
  for (gap, beats) in crossings {
    for _ in 0..beats {
      waits.record(Beat { crossing: none, has_fare: false, leaned: 0 })
    }

    waits.record(Beat { crossing: gap, has_fare: false, leaned: 0 })
  }

  waits
}

test "two short waits at one gap can outweigh a long one at another" {
  waits = waits_of([(inner_gap, 5), (outer_gap, 3), (outer_gap, 3)])
  expect waits.worst() == Delay { gap: outer_gap, beats: 6 }
}

test "a tie goes to the earlier crossing" {
  expect waits_of([(inner_gap, 4), (outer_gap, 4)]).worst() == Delay { gap: inner_gap, beats: 4 }
}

test "a crossing with no wait isn't blamed" { expect waits_of([(inner_gap, 0)]).worst() is none }
