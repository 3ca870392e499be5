// The state of the game. This module knows nothing about the screen.
import ./fair { Fair, Gap, Railing, Ring, Seat, Spot, Way }
import ./level { Level }
import ./round { Round }

pub type App { pub round: Round }

pub fn App.new() -> App {
  gaps = Railing.all.flat_map(railing => {
    hour = Int(railing) + 1
    List<Gap>() + [Gap { railing, hour }, Gap { railing, hour: hour + 6 }]
  })

  grounds = Fair { speeds: [10, 9, 8, 7, 6, 5], is_middle_clockwise: true, gaps }
  candidates = Ring.all.map(ring => Seat { ring, place: 4 })
  route: List<Way?> =
    List.filled_by(600, beat => some(if beat < 400 { Way.inward } else { Way.outward }))
  start = Spot { ring: :gallopers, bearing: 0 }
  App { round: Round.new(Level.new(grounds, start, route, candidates)) }
}
