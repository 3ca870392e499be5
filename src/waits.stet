// The time that the collector loses at each crossing.
import ./fair { Gap }

// What happened in one beat: the gap that the collector stepped through, and whether anyone paid.
// `leaned` is how many beats they had already been leaning for when it began.
pub data Beat { crossing: Gap?, has_fare: Bool, leaned: Size }

// `idle` is how many beats have gone by since the last fare or step. It isn't known which crossing
// they were spent on until the collector takes one.
pub type Waits {
  pub readonly lost: Map<Gap, Size> = Map(),
  pub readonly idle: Size = 0,
  pub readonly history: ProofOnly<List<Beat>> = proof_only([]),
}
  // The totals are those of the whole history, in the order that their gaps were first waited for.
  claim @idle == idle_after(@history)
  claim every gap: Gap { (@lost.get(gap) else 0) == time_lost(@history, gap) }
  claim @lost.keys() == gaps_waited_for(@history)
  claim every _, beats in @lost { beats > 0 }

  // No beat is blamed on two crossings, and none in which the collector stepped.
  claim @idle <= ride_after(@history)
  claim @lost.values().sum() + ride_after(@history) <= @history.count(beat => beat.crossing is none)

pub data Delay { gap: Gap, beats: Size }

pub spec fn is_idle(beat: Beat) -> Bool { beat.crossing is none and not beat.has_fare }

// How many beats there have been since the last fare or step, or else since the start.
pub spec fn idle_after(history: [Beat]) -> Int {
  claim 0 <= result <= history.size

  last = history.last() else return 0
  if is_idle(last) { idle_after(history[..history.size - 1]) + 1 } else { 0 }
}

// How many beats there have been since the last step, or else since the start.
pub spec fn ride_after(history: [Beat]) -> Int {
  claim result >= 0

  last = history.last() else return 0
  if last.crossing is none { ride_after(history[..history.size - 1]) + 1 } else { 0 }
}

// A wait begins when the step was asked for, or at the last fare or step if that's earlier.
pub spec fn wait_before(step: Beat, earlier: [Beat]) -> Int {
  max(step.leaned, idle_after(earlier))
}

// The waits before each step through this gap, added up.
pub spec fn time_lost(history: [Beat], gap: Gap) -> Int {
  last = history.last() else return 0
  earlier = history[..history.size - 1]
  time_lost(earlier, gap) + if last.crossing == gap { wait_before(last, earlier) } else { 0 }
}

// The gaps that cost any time, in the order of their first waits.
pub spec fn gaps_waited_for(history: [Beat]) -> [Gap] {
  last = history.last() else return []
  earlier = history[..history.size - 1]
  gaps = gaps_waited_for(earlier)
  if last.crossing is some(gap) and wait_before(last, earlier) > 0 and not gaps.has(gap) {
    gaps + [gap]
  } else {
    gaps
  }
}

pub fn Waits.new() -> Waits {
  claim result.history.is_empty()

  Waits {}
}

// A step shows that the ride until now was a wait for its gap, and a fare that the ride wasn't
// lost, unless the collector was leaning.
pub fn Waits.record(edit self, beat: Beat) {
  // A lean is good for only one step, so no wait reaches back into the one before.
  proved require beat.leaned <= ride_after(@history)

  claim @history == old @history + [beat]

  wait = max(beat.leaned, @idle)
  if beat.crossing is some(gap) and wait > 0 { @lost.get_or_insert(gap, 0) += wait }
  @idle = if beat.crossing is none and not beat.has_fare { @idle + 1 } else { 0 }
  @history = proof_only(@history + [beat])
}

// The crossing that has cost the most. In a tie, it's the one that was waited for first.
pub fn Waits.worst(self) -> Delay? {
  claim (result is none) == @lost.is_empty()
  claim if result is some(delay) {
    @lost.get(delay.gap) == delay.beats and every _, beats in @lost { beats <= delay.beats }
  }

  // The same holds of what really happened, and not just of the totals.
  claim every gap: Gap { time_lost(@history, gap) <= (result?.beats else 0) }
  claim if result is some(delay) {
    delay.beats > 0
      and time_lost(@history, delay.gap) == delay.beats
      and gaps_waited_for(@history).first_where(gap => time_lost(@history, gap) == delay.beats)
        == delay.gap
  }

  var worst: Delay? = none
  for gap, beats in @lost {
    if worst is some(known) and known.beats >= beats { continue }
    worst = Delay { gap, beats }
  }

  worst
}
