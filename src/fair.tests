const top_gap = Gap { railing: :fifth, hour: 12 }
const right_gap = Gap { railing: :fifth, hour: 3 }

const sample = Fair {
  speeds: [10, 9, 8, 7, 6, 5],
  is_middle_clockwise: true,
  gaps: [top_gap, right_gap],
}

test "each ring is larger than the one inside it" {
  for index in 1..6 { expect Ring.all[index].places > Ring.all[index - 1].places }
}

test "each ring turns at its own speed, and against its neighbors" {
  expect Ring.all.map(ring => sample.velocity(ring)) == [10, -9, 8, -7, 6, -5]
}

test "a seat goes around and comes back" {
  seat = Seat { ring: :gallopers, place: 1 }
  expect [0, 1, 8, 9, 288].map(beat => sample.bearing_of(seat, beat)) == [40, 35, 0, 1435, 40]
}

test "riders are still in order after a century" {
  beat = 100 * 365 * 24 * 36_000 + 7
  first = sample.bearing_of(Seat { ring: :teacups, place: 0 }, beat)
  for place in 0..6 {
    bearing = sample.bearing_of(Seat { ring: :teacups, place }, beat)
    expect clockwise_from(first, bearing) == place * 240
  }
}

fn ring_after(ring: Ring, bearing: Bearing, way: Way) -> Ring {
  sample.next_spot(Spot { ring, bearing }, way).ring
}

test "a gap at the top is open on both sides of bearing 0, and from both rings" {
  bearing: Bearing = each(1406, 1439, 0, 34)
  expect ring_after(:gallopers, bearing, :inward) == :gondolas
  expect ring_after(:gondolas, bearing, :outward) == :gallopers
}

test "a railing can't be crossed just beside a gap, or by another railing's gap" {
  expect ring_after(:gallopers, each(1405, 35), :inward) == :gallopers
  expect ring_after(:gondolas, 0, :inward) == :gondolas
  expect ring_after(:gallopers, 0, :outward) == :gallopers
}

test "the next gap is the one that the ride is turning toward" {
  expect sample.next_gap(Spot { ring: :gallopers, bearing: 300 }, :inward) == top_gap
  expect sample.next_gap(Spot { ring: :gondolas, bearing: 60 }, :outward) == right_gap
  expect sample.next_gap(Spot { ring: :gallopers, bearing: 300 }, :outward) is none
}

test "each railing is between its own two rings, and its gaps are as wide as they should be" {
  (index, half_width) = each((0, 100), (1, 64), (2, 48), (3, 40), (4, 34))
  (inner, outer) = (Ring.all[index], Ring.all[index + 1])
  grounds = Fair { ..sample, gaps: [Gap { railing: Railing.all[index], hour: 3 }] }
  for bearing in 0..full_turn {
    is_open = 360 - half_width <= bearing <= 360 + half_width
    for ring in Ring.all {
      spot = Spot { ring, bearing }
      expect grounds.next_spot(spot, :inward).ring
        == if is_open and ring == outer { inner } else { ring }
      expect grounds.next_spot(spot, :outward).ring
        == if is_open and ring == inner { outer } else { ring }
    }
  }
}

test "alongside is within 10 to either side, and at most one ring away" {
  rider = Seat { ring: :dragons, place: 0 }
  for ring in Ring.all {
    bearings = List
      .filled_by(full_turn, bearing => bearing)
      .filter(bearing => sample.is_alongside(Spot { ring, bearing }, rider, 0))
    if ring is :cockerels | :dragons | :gondolas {
      expect bearings.size == 21 and bearings.all(bearing => bearing <= 10 or bearing >= 1430)
    } else {
      expect bearings.is_empty()
    }
  }
}

test "the whole fair can turn the other way" {
  grounds = Fair { ..sample, is_middle_clockwise: false }
  expect Ring.all.map(ring => grounds.velocity(ring)) == [-10, 9, -8, 7, -6, 5]
}
