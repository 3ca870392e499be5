// These tests read a picture back as a player does, and work out where things belong without any
// of the picture's own geometry.
import random
import ./designer { Tune }
import ./fair { Way }
import ./level { Level }
import ./samples

// A position in cells, with the fraction of one.
data Point { x: F64, y: F64 }

type Sheet { columns: Int, rows: Int, cells: List<List<Char>> }

fn Sheet.of(size: (Int, Int), shown: Round, mark: Mark? = none) -> Sheet {
  var frame = Frame.new(size)
  draw(edit frame, shown, mark)
  cells = frame.text().lines().map(line => line.char_list())
  Sheet { columns: size.0, rows: size.1, cells }
}

// The fair is a clock face in the middle of the sheet, a little over 6 decks in radius.
fn Sheet.point(self, decks: F64, bearing: Int) -> Point {
  rows = decks / 6.02 * min(F64(@rows) / 2.0, F64(@columns) / 4.0)
  angle = (F64(bearing) / 4.0).to_radians()
  Point {
    x: F64(@columns) / 2.0 + 2.0 * rows * angle.sin(),
    y: F64(@rows) / 2.0 - rows * angle.cos(),
  }
}

fn Sheet.on_deck(self, ring: Ring, bearing: Int) -> Point { @point(F64(Int(ring)) + 0.75, bearing) }

fn Sheet.on_railing(self, railing: Railing, bearing: Int) -> Point {
  @point(F64(Int(railing)) + 1.25, bearing)
}

// The middle of each cell that has one of these glyphs.
fn Sheet.find(self, glyphs: Str) -> List<Point> {
  var found = List<Point>(), wanted = glyphs.char_list()
  for row, line in @cells {
    for column, glyph in line {
      if wanted.has(glyph) {
        found.push(Point { x: F64(column) + 0.5, y: F64(row) + 0.5 })
      }
    }
  }

  found
}

// A point on the very edge of a cell may be drawn on either side of it.
fn is_in(point: Point, cell: Point) -> Bool {
  (point.x - cell.x).abs() < 0.501 and (point.y - cell.y).abs() < 0.501
}

// Each point has one of `glyphs` or else is hidden by one of `covers`, and there are no others.
fn Sheet.expect_marks(self, glyphs: Str, points: [Point], covers: Str = "") {
  expect @find(glyphs).all(cell => points.any(point => is_in(point, cell)))
  cells = @find(glyphs + covers)
  expect points.all(point => cells.any(cell => is_in(point, cell)))
}

// The picture's share of the smallest window and of the usual one.
const smallest = (45, 22)
const usual = (49, 24)

// Those two sizes, a wide one and a tall one.
fn each_size() -> (Int, Int) { each(smallest, usual, (129, 41), (60, 55)) }

test "the collector, the riders and the gaps are drawn where they are, all through a round" {
  size = each_size()
  var round = Round.new(designer.design(3, Tune.galop))
  (grounds, riders) = (round.level.fair, round.level.riders)
  while not round.is_over() {
    for _ in 0..7 { round.follow_route() }
    sheet = Sheet.of(size, round)
    var unpaid = List<Point>(), just_paid = List<Point>(), paid = List<Point>()
    for index, rider in riders {
      point = sheet.on_deck(rider.ring, grounds.bearing_of(rider, round.beat))
      match round.paid_at[index] {
        none => unpaid.push(point)
        some(beat) if round.beat < beat + 6 => just_paid.push(point)
        some(_) => paid.push(point)
      }
    }

    sheet.expect_marks("@&", [sheet.on_deck(round.spot.ring, round.spot.bearing)])
    sheet.expect_marks("$&", unpaid)
    sheet.expect_marks("*", just_paid, covers: "@")
    sheet.expect_marks("o", paid, covers: "@")
    gaps = grounds.gaps.map(gap => sheet.on_railing(gap.railing, gap.hour * 120))
    sheet.expect_marks("◇", gaps, covers: "@&$*o")
  }
}

fn every_seat() -> List<Seat> {
  Ring.all.flat_map(ring => List.filled_by(ring.places, place => Seat { ring, place }))
}

// Each unpaid rider has a mark of their own, unless the report's mark is in their cell.
fn expect_unpaid_in_sight(size: (Int, Int), round: Round, mark: Mark) {
  sheet = Sheet.of(size, round, mark)
  var unpaid = List<Point>()
  for index, rider in round.level.riders {
    if round.paid_at[index] is none {
      unpaid.push(sheet.on_deck(rider.ring, round.level.fair.bearing_of(rider, round.beat)))
    }
  }

  covers = if mark.reason is :reported { "◆" } else { "" }
  sheet.expect_marks("$&", unpaid, covers)
  sheet.expect_marks("@&", [sheet.on_deck(round.spot.ring, round.spot.bearing)], covers)
  expect mark.reason is :reported or sheet.find("$&").size == unpaid.size
}

// How much larger than the smallest a picture is.
type Margin = Int where 0 <= it <= 40

test "every unpaid rider can be seen, in any play at any size" (
  seed: u32,
  wider: Margin,
  taller: Margin,
) {
  var rng = random.new(seed)
  chosen = designer.design(seed, Tune.daisy_bell)
  var round = Round.new(Level.new(chosen.fair, chosen.start, chosen.route, every_seat()))
  size = (smallest.0 + wider, smallest.1 + taller)
  while not round.is_over() {
    round.lean_toward(if rng.chance(0.7) { Way.inward } else { Way.outward })
    for _ in 0..rng.between(1, 150) { round.tick() }
    gap = rng.choice(chosen.fair.gaps) else panic("every railing has a gap")
    expect_unpaid_in_sight(size, round, Mark { gap, reason: :awaited })
    if round.is_over() {
      expect_unpaid_in_sight(size, round, Mark { gap, reason: :reported })
    }
  }
}

// The smallest picture is the most crowded.
test "lighting a gap to head for hides nobody, wherever the rides stopped" (seed: u32, extra: u8) {
  chosen = designer.design(seed, Tune.daisy_bell)
  route = chosen.route + List.filled(extra, none)
  round = samples.finished_round(Level.new(chosen.fair, chosen.start, route, every_seat()), [])
  people = Sheet.of(smallest, round).find("@&$*o")
  for gap in chosen.fair.gaps {
    expect Sheet.of(smallest, round, Mark { gap, reason: :awaited }).find("@&$*o") == people
  }
}

test "the collector rides from the top toward 9 o'clock, and meets that gap on the left" {
  var round = Round.new(samples.level_of([samples.far_rider]))
  expect Sheet.of((49, 25), round).find("@") == [Point { x: 24.5, y: 0.5 }]
  for _ in 0..72 { round.tick() }
  sheet = Sheet.of((49, 25), round, Mark { gap: samples.outer_gap, reason: :awaited })
  expect sheet.find("@") == [Point { x: 1.5, y: 12.5 }]
  expect sheet.find("◆") == [Point { x: 3.5, y: 12.5 }]
}

// Which way an arrow points, to the right and downward.
const headings = [
  ("→", 1.0, 0.0),
  ("↘", 0.71, 0.71),
  ("↓", 0.0, 1.0),
  ("↙", -0.71, 0.71),
  ("←", -1.0, 0.0),
  ("↖", -0.71, -0.71),
  ("↑", 0.0, -1.0),
  ("↗", 0.71, -0.71),
]

test "an arrow points the way that its deck is about to carry it" {
  grounds = Fair { ..samples.grounds, is_middle_clockwise: each(true, false) }
  route: List<Way?> = List.filled(300, none)
  var round = Round.new(Level.new(grounds, samples.start, route, [samples.near_rider]))
  for _ in 0..each(0, 11, 23) { round.tick() }
  sheet = Sheet.of((129, 41), round)
  var seats = List<Seat>()
  for ring in Ring.all {
    for place in 0..ring.places by 3 { seats.push(Seat { ring, place }) }
  }

  for seat in seats {
    now = sheet.on_deck(seat.ring, grounds.bearing_of(seat, round.beat))
    next = sheet.on_deck(seat.ring, grounds.bearing_of(seat, round.beat + 1))
    (right, down) = ((next.x - now.x) / 2.0, next.y - now.y)

    // The nearest of eight arrows is within 22.5°, and a beat turns a deck by up to 2.5° more.
    least = F64(25).to_radians().cos() * (right * right + down * down).sqrt()
    fitting =
      headings.filter(((_, x, y)) => x * right + y * down >= least).map(((arrow, _, _)) => arrow)
    expect sheet.find(fitting.join("") + "@").any(cell => is_in(now, cell))
  }
}

test "a railing is drawn all the way around, except where it can be crossed" {
  round = Round.new(designer.design(3, Tune.galop))
  sheet = Sheet.of((400, 200), round)
  dotted =
    sheet.find(List.filled_by(255, dots => "{Char.of(u32(0x2801 + dots)) else ' '}").join(""))
  for railing in Railing.all {
    for bearing in 0..full_turn by 10 {
      gaps = round.level.fair.gaps.filter(gap => gap.railing == railing)
      depth = gaps
          .map(gap => railing.half_gap - fair.angle_between(gap.hour % 12 * 120, bearing))
          .max()
        else panic("every railing has a gap")

      // A cell at the very end of a gap has some of each.
      if depth.abs() < 15 { continue }
      point = sheet.on_railing(railing, bearing)
      expect dotted.any(cell => is_in(point, cell)) == (depth < 0)
    }
  }
}

test "the gap that a report points out can be seen, wherever the rides stopped" {
  size = each_size()
  crowd = every_seat()
  chosen = designer.design(5, Tune.galop)
  for extra_beats in 0..20 {
    route = chosen.route + List.filled(extra_beats, none)
    var round = Round.new(Level.new(chosen.fair, chosen.start, route, crowd))
    while not round.is_over() { round.tick() }
    for gap in chosen.fair.gaps {
      sheet = Sheet.of(size, round, Mark { gap, reason: :reported })
      sheet.expect_marks("◆", [sheet.on_railing(gap.railing, gap.hour * 120)])
    }
  }
}

// The style of the cell that has this point.
fn style_at(frame: Frame, point: Point) -> Style {
  var column = 0
  for run in frame.runs()[point.y.to_int_clamped(0, frame.rows - 1)] {
    column += run.text.char_count()
    if point.x < F64(column) { return run.style }
  }

  panic("the row ends before that point")
}

test "each place keeps its stripe as it rides, and the collector and the fares stand out" {
  var round = Round.new(designer.design(3, Tune.daisy_bell))
  for _ in 0..each(0, 5, 13) { round.tick() }
  var frame = Frame.new((129, 41))
  draw(edit frame, round, none)
  sheet = Sheet.of((129, 41), round)

  // Reversed cells show even on a terminal with no colors.
  for cell in sheet.find("@$") { expect style_at(frame, cell).reverse }
  for cell in sheet.find("$") { expect style_at(frame, cell).color == gold }
  for ring in Ring.all {
    for place in 0..ring.places {
      point = sheet.on_deck(ring, round.level.fair.bearing_of(Seat { ring, place }, round.beat))
      if sheet.find("@$").any(cell => is_in(point, cell)) { continue }
      expect style_at(frame, point).background == paint_of(ring).stripes[place % 2]
    }
  }
}
