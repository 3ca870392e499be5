// The fairground: six carousels, one inside another, and how the collector gets about on them.
//
// Time is counted in beats and angles in whole numbers, so nothing drifts however long a ride runs.

pub const beat_length = 100ms
pub const full_turn = 1440

// An angle, clockwise from the top of the screen.
pub type Bearing = Int where 0 <= it < full_turn

// How far a carousel turns in a beat.
pub type Speed = Int where 5 <= it <= 10

// How far to each side the collector can reach for a fare.
const reach = 10

// The carousels, from the middle outward.
pub table Ring | title: Str  | places: Int {
  teacups      | "Teacups"   | 6
  swans        | "Swans"     | 12
  cockerels    | "Cockerels" | 18
  dragons      | "Dragons"   | 24
  gondolas     | "Gondolas"  | 30
  gallopers    | "Gallopers" | 36
}

// One place on one carousel.
pub data Seat { ring: Ring, place: Size } where place < ring.places

// The railings stand still, between the rings. A gap reaches `half_gap` to each side of its middle,
// which is a wider angle in a smaller railing so that it can still be seen.
pub table Railing | inner: Ring | outer: Ring | half_gap: Int {
  first           | :teacups    | :swans      | 100
  second          | :swans      | :cockerels  | 64
  third           | :cockerels  | :dragons    | 48
  fourth          | :dragons    | :gondolas   | 40
  fifth           | :gondolas   | :gallopers  | 34
}

// Gaps are placed like the hours on a clock, which gives each one a name.
pub type Hour = Int where 1 <= it <= 12
pub data Gap { railing: Railing, hour: Hour }

pub data Fair { speeds: [Speed; 6], is_middle_clockwise: Bool, gaps: List<Gap> }

// Where the collector stands. The places are for riders, so this can be anywhere on a ring.
pub data Spot { ring: Ring, bearing: Bearing }

pub table Way | rings: Int {
  inward      | -1
  outward     | 1
}

pub fn Way.opposite(self) -> Way {
  if self is :inward { :outward } else { :inward }
}

pub fn Ring.neighbor(self, way: Way) -> Ring? { Ring.all.get(Int(self) + way.rings) }

// How far it is from one bearing to another, going clockwise.
pub fn clockwise_from(from: Bearing, to: Bearing) -> Bearing {
  if to >= from { to - from } else { to - from + full_turn }
}

// The angle between two bearings, the short way around.
pub fn angle_between(a: Bearing, b: Bearing) -> Int {
  claim result == min((a - b).abs(), full_turn - (a - b).abs())

  min(clockwise_from(a, b), clockwise_from(b, a))
}

// How far a ring turns clockwise in a beat. It's negative if the ring turns the other way.
pub fn Fair.velocity(self, ring: Ring) -> Int {
  claim result.abs() == @speeds[Int(ring)]

  speed = @speeds[Int(ring)]
  if (Int(ring) % 2 == 0) == @is_middle_clockwise { speed } else { -speed }
}

pub proof fn neighbors_turn_opposite_ways(fair: Fair, inner: Ring, outer: Ring) {
  require Int(outer) == Int(inner) + 1

  claim fair.velocity(inner) * fair.velocity(outer) < 0
}

// Where a ring takes whatever stands at `from`, in this many beats.
pub fn Fair.carry(self, ring: Ring, from: Bearing, beats: Size) -> Bearing {
  (from + @velocity(ring) * beats).floor_mod(full_turn)
}

pub fn Fair.bearing_of(self, seat: Seat, beat: Size) -> Bearing {
  @carry(seat.ring, seat.place * (full_turn / seat.ring.places), beat)
}

// At every beat, the places of a ring share its whole circle evenly, in the order of their numbers.
pub proof fn riders_keep_their_order(fair: Fair, first: Seat, second: Seat, beat: Size) {
  require first.ring == second.ring and first.place <= second.place

  claim clockwise_from(fair.bearing_of(first, beat), fair.bearing_of(second, beat))
      * first.ring.places
    == (second.place - first.place) * full_turn
}

pub fn Gap.bearing(self) -> Bearing { @hour % 12 * (full_turn / 12) }

pub fn Gap.spans(self, bearing: Bearing) -> Bool {
  angle_between(@bearing(), bearing) <= @railing.half_gap
}

pub fn Gap.is_beside(self, spot: Spot, way: Way) -> Bool {
  near_side = if way is :inward { @railing.outer } else { @railing.inner }
  spot.ring == near_side and @spans(spot.bearing)
}

// The gap that the collector could step through right now.
pub fn Fair.gap_beside(self, spot: Spot, way: Way) -> Gap? {
  // It's one of the fair's gaps, it's where they stand, and it leads the way that they asked.
  claim if result is some(gap) {
    rings = (Int(spot.ring), Int(spot.ring) + way.rings)
    @gaps.has(gap)
      and gap.spans(spot.bearing)
      and Int(gap.railing.inner) == min(rings.0, rings.1)
      and Int(gap.railing.outer) == max(rings.0, rings.1)
  }

  @gaps.first_where(gap => gap.is_beside(spot, way))
}

// Whether the collector at `from` is in a gap of the railing between that ring and `to`.
pub spec fn is_open_between(fair: Fair, from: Spot, to: Ring) -> Bool {
  any gap in fair.gaps {
    sides = (gap.railing.inner, gap.railing.outer)
    (sides == (from.ring, to) or sides == (to, from.ring)) and gap.spans(from.bearing)
  }
}

// Where the collector is one beat later. `lean` is the way that they want to step, if any.
pub fn Fair.next_spot(self, spot: Spot, lean: Way?) -> Spot {
  // Either the ride carries them, or they step where they meant to, straight through a gap.
  claim if result.ring == spot.ring {
    result.bearing == @carry(spot.ring, spot.bearing, 1)
  } else {
    result.bearing == spot.bearing
      and is_open_between(self, spot, result.ring)
      and lean is some(way)
      and Int(result.ring) == Int(spot.ring) + way.rings
  }

  // An open gap always lets them through.
  claim if lean is some(way) {
    every ring in Ring.all {
      if Int(ring) == Int(spot.ring) + way.rings and is_open_between(self, spot, ring) {
        result.ring == ring
      }
    }
  }

  if lean is some(way) and @gap_beside(spot, way) is some(gap) {
    ring = if way is :inward { gap.railing.inner } else { gap.railing.outer }
    return Spot { ring, bearing: spot.bearing }
  }

  Spot { ring: spot.ring, bearing: @carry(spot.ring, spot.bearing, 1) }
}

// The gap that would be beside the collector if they stayed on their ring for this many beats.
pub spec fn gap_after(fair: Fair, spot: Spot, way: Way, beats: Size) -> Gap? {
  fair.gap_beside(
    Spot { ring: spot.ring, bearing: fair.carry(spot.ring, spot.bearing, beats) },
    way,
  )
}

// The first gap on that side that the ride will bring the collector to, if there's any.
pub fn Fair.next_gap(self, spot: Spot, way: Way) -> Gap? {
  claim if result is some(gap) {
    any wait in 0..full_turn {
      gap_after(self, spot, way, wait) == gap
        and every sooner in 0..wait { gap_after(self, spot, way, sooner) is none }
    }
  }

  // Every ring is back where it began after this many beats, so waiting longer is no use.
  claim if result is none {
    every wait in 0..full_turn { gap_after(self, spot, way, wait) is none }
  }

  var ahead = spot
  for wait in 0..full_turn {
    invariant ahead.ring == spot.ring and ahead.bearing == @carry(spot.ring, spot.bearing, wait)
    invariant every sooner in 0..wait { gap_after(self, spot, way, sooner) is none }

    if @gap_beside(ahead, way) is some(gap) { return gap }
    ahead = @next_spot(ahead, none)
  }

  none
}

// Whether a rider is level with the collector, on the same ring or one next to it.
pub fn Fair.is_alongside(self, spot: Spot, rider: Seat, beat: Size) -> Bool {
  (Int(rider.ring) - Int(spot.ring)).abs() <= 1
    and angle_between(spot.bearing, @bearing_of(rider, beat)) <= reach
}

// If a rider on the next ring goes by during a beat, they're alongside at its start or its end.
pub proof fn nobody_slips_past(fair: Fair, spot: Spot, rider: Seat, beat: u32) {
  require (Int(rider.ring) - Int(spot.ring)).abs() == 1
  require (if fair.velocity(spot.ring) > 0 {
    clockwise_from(spot.bearing, fair.bearing_of(rider, beat))
  } else {
    clockwise_from(fair.bearing_of(rider, beat), spot.bearing)
  }) <= fair.speeds[Int(spot.ring)] + fair.speeds[Int(rider.ring)]

  claim fair.is_alongside(spot, rider, beat)
    or fair.is_alongside(fair.next_spot(spot, none), rider, Int(beat) + 1)
}

// Nor during a step, when the collector stands still and a rider goes by. That covers the riders
// who are on or next to either ring.
pub proof fn nobody_slips_past_a_step(fair: Fair, from: Spot, to: Ring, rider: Seat, beat: u32) {
  require (Int(to) - Int(from.ring)).abs() == 1
  require min((Int(rider.ring) - Int(from.ring)).abs(), (Int(rider.ring) - Int(to)).abs()) <= 1
  require (if fair.velocity(rider.ring) > 0 {
    clockwise_from(fair.bearing_of(rider, beat), from.bearing)
  } else {
    clockwise_from(from.bearing, fair.bearing_of(rider, beat))
  }) <= fair.speeds[Int(rider.ring)]

  claim fair.is_alongside(from, rider, beat)
    or fair.is_alongside(Spot { ring: to, bearing: from.bearing }, rider, Int(beat) + 1)
}
