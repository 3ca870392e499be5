// The fairground: six carousels, one inside another, and how they turn.
//
// Time is counted in beats and angles in whole numbers, so nothing drifts however long a ride runs.

pub const beat_length = 100ms
pub const full_turn = 1440

// An angle, clockwise from the top of the screen.
pub type Bearing = Int where 0 <= it < full_turn

// How far a carousel turns in a beat.
pub type Speed = Int where 5 <= it <= 10

// The carousels, from the middle outward.
pub table Ring | title: Str  | places: Int {
  teacups      | "Teacups"   | 6
  swans        | "Swans"     | 12
  cockerels    | "Cockerels" | 18
  dragons      | "Dragons"   | 24
  gondolas     | "Gondolas"  | 30
  gallopers    | "Gallopers" | 36
}

// One place on one carousel.
pub data Seat { ring: Ring, place: Size } where place < ring.places

pub data Fair { speeds: [Speed; 6], is_middle_clockwise: Bool }

// How far it is from one bearing to another, going clockwise.
pub fn clockwise_from(from: Bearing, to: Bearing) -> Bearing {
  if to >= from { to - from } else { to - from + full_turn }
}

// How far a ring turns clockwise in a beat. It's negative if the ring turns the other way.
pub fn Fair.velocity(self, ring: Ring) -> Int {
  speed = @speeds[Int(ring)]
  if (Int(ring) % 2 == 0) == @is_middle_clockwise { speed } else { -speed }
}

pub proof fn neighbors_turn_opposite_ways(fair: Fair, inner: Ring, outer: Ring) {
  require Int(outer) == Int(inner) + 1

  claim fair.velocity(inner) * fair.velocity(outer) < 0
}

// Where a ring takes whatever stands at `from`, in this many beats.
pub fn Fair.carry(self, ring: Ring, from: Bearing, beats: Size) -> Bearing {
  (from + @velocity(ring) * beats).floor_mod(full_turn)
}

pub fn Fair.bearing_of(self, seat: Seat, beat: Size) -> Bearing {
  @carry(seat.ring, seat.place * (full_turn / seat.ring.places), beat)
}

// At every beat, the places of a ring share its whole circle evenly, in the order of their numbers.
pub proof fn riders_keep_their_order(fair: Fair, first: Seat, second: Seat, beat: Size) {
  require first.ring == second.ring and first.place <= second.place

  claim clockwise_from(fair.bearing_of(first, beat), fair.bearing_of(second, beat))
      * first.ring.places
    == (second.place - first.place) * full_turn
}
