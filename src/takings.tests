import ./designer
import ./samples { Move, finished_round }

const levels = [designer.design(4, :daisy_bell), designer.design(226, :galop)]

// Checks the replay against the round after every beat, and not just at its end.
fn expect_same_replay(take played: Round, moves: [Move]) {
  takings = Takings.of(finished_round(played.level, moves))
  var shown = Round.new(played.level)
  for move in moves {
    played.lean_toward(move.way)
    for _ in 0..move.beats {
      played.tick()
      takings.replay_beat(edit shown)
      expect (shown.beat, shown.spot, shown.lean) == (played.beat, played.spot, played.lean)
      expect shown.leaned == played.leaned
    }
  }

  while not played.is_over() { played.tick() }
  while not shown.is_over() { takings.replay_beat(edit shown) }
  expect shown.leans == played.leans and shown.paid_at == played.paid_at
  expect shown.waits.lost.entry_list() == played.waits.lost.entry_list()
  expect (shown.fares(), shown.level.beats() - shown.beat) == (takings.fares, takings.spare_beats)
}

test "a replay has the round's steps, fares, waits and time to spare" (moves: List<Move>) {
  for chosen in levels { expect_same_replay(Round.new(chosen), moves) }

  // This level is often won.
  expect_same_replay(Round.new(samples.level_of([samples.near_rider, samples.far_rider])), moves)
}

test "a replay withdraws an asking that was renewed within the beat" {
  moves = [
    Move { way: :inward, beats: 30 },
    Move { way: none, beats: 0 },
    Move { way: :inward, beats: 0 },
  ]

  expect_same_replay(Round.new(samples.level_of([samples.near_rider, samples.far_rider])), moves)
}

test "a held key is kept only once" {
  held = List.filled(30, Move { way: :inward, beats: 1 })
  takings = Takings.of(finished_round(samples.level_of([samples.far_rider]), held))
  expect takings.changes
    == [LeanChange { beat: 0, lean: :inward }, LeanChange { beat: 67, lean: none }]
}
