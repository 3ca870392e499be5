// The time that the collector loses at each crossing.
import ./fair { Gap }

// `idle` is how many beats have gone by since the last fare or step. It isn't known which crossing
// they were spent on until the collector takes one.
pub type Waits { pub readonly lost: Map<Gap, Size> = Map(), pub readonly idle: Size = 0 }

pub data Delay { gap: Gap, beats: Size }

pub fn Waits.new() -> Waits { Waits {} }

// A beat in which the collector only rode.
pub fn Waits.ride(edit self) { @idle += 1 }

// The ride until now earned a fare, so it wasn't lost.
pub fn Waits.take_fare(edit self) { @idle = 0 }

// The ride until now was a wait for this gap.
pub fn Waits.charge_to(edit self, gap: Gap) {
  if @idle > 0 { @lost.get_or_insert(gap, 0) += @idle }
  @idle = 0
}

// The crossing that has cost the most. In a tie, it's the one that was waited for first.
pub fn Waits.worst(self) -> Delay? {
  claim (result is none) == @lost.is_empty()
  claim if result is some(delay) {
    @lost.get(delay.gap) == delay.beats and every _, beats in @lost { beats <= delay.beats }
  }

  var worst: Delay? = none
  for gap, beats in @lost {
    if worst is some(known) and known.beats >= beats { continue }
    worst = Delay { gap, beats }
  }

  worst
}
