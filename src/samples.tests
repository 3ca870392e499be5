// A small fair for tests, whose timings can be worked out by hand.
import ./fair { Fair, Gap, Seat, Spot, Way }
import ./level { Level }
import ./round { Round }
import ./takings { Takings }

// The collector starts at the top of the gallopers, which turn counterclockwise by 5 a beat. So the
// gap at 9 o'clock, which begins at bearing 1114, is beside them from beat 66.
pub const start = Spot { ring: :gallopers, bearing: 0 }
pub const outer_gap = Gap { railing: :fifth, hour: 9 }
pub const inner_gap = Gap { railing: :fourth, hour: 12 }

pub const grounds = Fair {
  speeds: [10, 9, 8, 7, 6, 5],
  is_middle_clockwise: true,
  gaps: [outer_gap, inner_gap],
}

// This rider starts 480 behind the top, and closes on the collector by 11 a beat.
pub const near_rider = Seat { ring: :gondolas, place: 20 }

// This one can't be reached without a step, and so keeps an idle round going.
pub const far_rider = Seat { ring: :dragons, place: 0 }

// A level whose route steps in at `step_beat`, and stays there.
pub fn level_of(candidates: [Seat], beats: Size = 300, step_beat: Size = 66) -> Level {
  route: List<Way?> =
    List.filled_by(beats, beat => if beat == step_beat { some(Way.inward) } else { none })
  Level.new(grounds, start, route, candidates)
}

// A key, and then a ride of this many beats.
pub data Move { way: Way?, beats: u8 }

// Makes these moves, and then lets the round end.
pub fn finished_round(chosen: Level, moves: [Move]) -> Round {
  var played = Round.new(chosen)
  for move in moves {
    played.lean_toward(move.way)
    for _ in 0..move.beats { played.tick() }
  }

  while not played.is_over() { played.tick() }
  played
}

// A round of the small fair with no step, which takes one fare of two.
pub fn lost_round() -> Takings {
  Takings.of(finished_round(level_of([near_rider, far_rider]), []))
}

// A win, which has more time to spare the longer its tune is.
pub fn won_round(beats: Size = 300, asked_at: u8 = 0) -> Takings {
  moves = [Move { way: none, beats: asked_at }, Move { way: :inward, beats: 0 }]
  Takings.of(finished_round(level_of([near_rider, far_rider], beats), moves))
}
