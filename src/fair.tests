const sample = Fair { speeds: [10, 9, 8, 7, 6, 5], is_middle_clockwise: true }

test "each ring is larger than the one inside it" {
  for index in 1..6 { expect Ring.all[index].places > Ring.all[index - 1].places }
}

test "each ring turns at its own speed, and against its neighbors" {
  expect Ring.all.map(ring => sample.velocity(ring)) == [10, -9, 8, -7, 6, -5]
}

test "a seat goes around and comes back" {
  seat = Seat { ring: :gallopers, place: 1 }
  expect [0, 1, 8, 9, 288].map(beat => sample.bearing_of(seat, beat)) == [40, 35, 0, 1435, 40]
}

test "riders are still in order after a century" {
  beat = 100 * 365 * 24 * 36_000 + 7
  first = sample.bearing_of(Seat { ring: :teacups, place: 0 }, beat)
  for place in 0..6 {
    bearing = sample.bearing_of(Seat { ring: :teacups, place }, beat)
    expect clockwise_from(first, bearing) == place * 240
  }
}
