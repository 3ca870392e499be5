import ./samples { far_rider, level_of, near_rider }

test "a rider is left out if the tune ends one beat too soon" {
  expect level_of([near_rider], 43).riders == [near_rider]
  expect level_of([near_rider], 42).riders.is_empty()
  expect level_of([near_rider], 0).riders.is_empty()
}

test "a rider is left out if the route never comes within a ring of them" {
  walled_in = Seat { ring: :cockerels, place: 0 }
  expect level_of([near_rider, walled_in, far_rider]).riders == [near_rider, far_rider]
}

test "a rider who is proposed twice is seated once" {
  expect level_of([near_rider, far_rider, near_rider]).riders == [near_rider, far_rider]
}
