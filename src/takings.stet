// What the book keeps of a finished round: its score, and enough to play it again.
import bytes { Bytes }
import ./fair { Way }
import ./round { Round }

// `spare_beats` is how much of the tune was left. `changes` is far shorter than a lean for each
// beat, which keeps a large book quick to read and save.
pub type Takings {
  pub readonly fares: Size,
  pub readonly riders: Size,
  pub readonly spare_beats: Size,
  changes: List<LeanChange>,
}

pub Takings is Bytes

// The collector leaned this way from this beat until the next change. A change to the same way is
// an asking that was withdrawn and renewed between two beats, which matters only to the waits.
data LeanChange { beat: Size, lean: Way? }

fn lean_at(changes: [LeanChange], beat: Size) -> Way? {
  change = try changes.last_where(each => each.beat <= beat)
  change.lean
}

pub fn Takings.of(played: Round) -> Takings {
  // An abandoned round has no takings.
  proved require played.is_over()

  claim result.fares == played.fares() and result.riders == played.level.riders.size
  claim result.spare_beats == played.level.beats() - played.beat
  claim result.is_won() == played.has_every_fare()
  claim every beat, lean in played.leans { lean_at(result.changes, beat) == lean }

  var changes = List<LeanChange>()
  for beat, lean in played.leans {
    if lean != lean_at(changes, beat) or played.asked_at.has(beat) {
      changes.push(LeanChange { beat, lean })
    }
  }

  Takings {
    fares: played.fares(),
    riders: played.level.riders.size,
    spare_beats: played.beats_left(),
    changes,
  }
}

pub fn Takings.is_won(self) -> Bool { @fares == @riders }

pub fn Takings.is_better_than(self, other: Takings) -> Bool {
  // More fares is better, then more time to spare.
  claim result
    == (@fares > other.fares or (@fares == other.fares and @spare_beats > other.spare_beats))

  (@fares, @spare_beats) > (other.fares, other.spare_beats)
}

// Plays one beat of `shown` as the player did.
pub fn Takings.replay_beat(self, edit shown: Round) {
  if @changes.any(change => change.beat == shown.beat) { shown.lean_toward(none) }
  shown.lean_toward(lean_at(@changes, shown.beat))
  shown.tick()
}

// Whatever the round, playing its takings again gives the same steps, fares and time to spare.
pub fn replayed(played: Round) -> Round {
  require played.is_over()

  claim result.leans == played.leans and result.spot == played.spot
  claim result.paid_at == played.paid_at and result.beat == played.beat

  kept = Takings.of(played)
  var shown = Round.new(played.level)
  while not shown.is_over() {
    invariant shown.level == played.level and shown.beat <= played.beat
    invariant shown.leans == played.leans[..shown.beat]

    prove shown.beat < played.beat
    proof round.start_can_be_played(played.level, played.leans, shown.beat + 1)
    kept.replay_beat(edit shown)
  }

  proof round.start_can_be_played(played.level, played.leans, min(shown.beat + 1, played.beat))
  shown
}
