// Draws the fairground from above, as large as its frame allows.
import math { tau }
import extra/tui { Color, Frame, Style }
import ./fair { Bearing, Fair, Gap, Railing, Ring, Seat, Spot, full_turn }
import ./round { Round }

// The picture brings its own background, so that it looks the same on a light terminal.
pub const night: Color = :numbered(16)

pub const gold: Color = :numbered(226)

// These are reversed, and not just colored, so that they still stand out with no colors.
pub const collector_style = Style {
  color: :numbered(231),
  background: night,
  bold: true,
  reverse: true,
}

pub const rider_style = Style { ..collector_style, color: gold }
const lit_gap_style = Style { ..collector_style, color: :numbered(51) }

pub const gap_style = Style { ..lit_gap_style, reverse: false }
const railing_color: Color = :numbered(245)

// How many beats a rider sparkles for after paying.
const sparkle_beats = 6

// A deck is painted in two alternating stripes, and its arrows and name in `bright`.
pub data Paint { bright: Color, stripes: [Color; 2] }

pub table paint_of(ring: Ring) -> Paint {
  :teacups   => Paint { bright: :numbered(218), stripes: [:numbered(89), :numbered(53)] }
  :swans     => Paint { bright: :numbered(123), stripes: [:numbered(30), :numbered(23)] }
  :cockerels => Paint { bright: :numbered(215), stripes: [:numbered(94), :numbered(58)] }
  :dragons   => Paint { bright: :numbered(120), stripes: [:numbered(28), :numbered(22)] }
  :gondolas  => Paint { bright: :numbered(111), stripes: [:numbered(19), :numbered(17)] }
  :gallopers => Paint { bright: :numbered(210), stripes: [:numbered(88), :numbered(52)] }
}

// The arrow for clockwise travel in each eighth of the circle, starting at the top.
const arrows = ["→", "↘", "↓", "↙", "←", "↖", "↑", "↗"]

// A braille character is a grid of dots, 2 across and 4 down. These are their bits.
const braille_dots: [[u32; 2]; 4] = [[1, 8], [2, 16], [4, 32], [64, 128]]
const blank_braille: u32 = 0x2800

// Positions on the ground are measured in decks: the middle of the innermost deck is at radius
// 0.75, and each one after it is 1 farther out. The ground is a hair over 6, or the tips of
// the circles would poke into the next row of dots.
const ground_radius = 6.02

fn radius_of(ring: Ring) -> F64 { F64(Int(ring)) + 0.75 }

fn railing_radius(railing: Railing) -> F64 { radius_of(railing.inner) + 0.5 }

// How the ground maps to a frame: the cell in the middle, and the size of a deck in cells.
data Scale { middle: (F64, F64), columns_per_deck: F64, rows_per_deck: F64 }

// A cell is about twice as tall as it's wide.
fn Scale.of(frame: Frame) -> Scale {
  (columns, rows) = (F64(frame.columns), F64(frame.rows))
  rows_per_deck = min(rows, columns / 2.0) / (2.0 * ground_radius)
  Scale {
    middle: (columns / 2.0, rows / 2.0),
    columns_per_deck: 2.0 * rows_per_deck,
    rows_per_deck,
  }
}

// The column and row of a point on the ground, with the fraction of a cell.
fn Scale.point_at(self, radius: F64, bearing: Bearing) -> (F64, F64) {
  angle = F64(bearing) / F64(full_turn) * tau
  x = @middle.0 + radius * angle.sin() * @columns_per_deck
  y = @middle.1 - radius * angle.cos() * @rows_per_deck
  (x, y)
}

fn Scale.cell_at(self, radius: F64, bearing: Bearing) -> (Int, Int) {
  (x, y) = @point_at(radius, bearing)
  (whole(x), whole(y))
}

fn whole(x: F64) -> Int {
  x.floor().to_int() else panic("a position on the screen is finite")
}

// The radius and bearing of the middle of a cell.
fn Scale.ground_at(self, column: Int, row: Int) -> (F64, Bearing) {
  east = (F64(column) + 0.5 - @middle.0) / @columns_per_deck
  north = (@middle.1 - F64(row) - 0.5) / @rows_per_deck
  bearing = whole(east.atan2(north) / tau * F64(full_turn)).floor_mod(full_turn)
  ((east * east + north * north).sqrt(), bearing)
}

// The fairground at one beat, laid out for one frame.
type Scene { fair: read Fair, beat: Size, scale: Scale }

fn Scene.ground_color(self, column: Int, row: Int) -> Color {
  (radius, bearing) = @scale.ground_at(column, row)
  ring = Ring.all.first_where(each => (radius_of(each) - radius).abs() < 0.27) else return night
  @stripe_at(ring, bearing)
}

// Each place on a deck is one stripe.
fn Scene.stripe_at(self, ring: Ring, bearing: Bearing) -> Color {
  from_first = fair.clockwise_from(@fair.bearing_of(Seat { ring, place: 0 }, @beat), bearing)
  nearest_place = (from_first * ring.places + full_turn / 2) / full_turn
  paint_of(ring).stripes[nearest_place % 2]
}

fn Scene.spot_of(self, seat: Seat) -> Spot {
  Spot { ring: seat.ring, bearing: @fair.bearing_of(seat, @beat) }
}

fn Scene.cell_of(self, spot: Spot) -> (Int, Int) {
  @scale.cell_at(radius_of(spot.ring), spot.bearing)
}

fn Scene.put_on_deck(self, edit frame: Frame, spot: Spot, glyph: Str, style: Style) {
  (column, row) = @cell_of(spot)
  frame.put(column, row, glyph, style)
}

fn Scene.draw_decks(self, edit frame: Frame) {
  for row in 0..frame.rows {
    for column in 0..frame.columns {
      frame.put(column, row, " ", Style { background: @ground_color(column, row) })
    }
  }
}

// The railings are drawn in braille dots, which are fine enough to make round circles.
fn Scene.draw_railings(self, edit frame: Frame) {
  var cells = Map<(Int, Int), u32>()
  for railing in Railing.all {
    for bearing in 0..full_turn {
      if @fair.gaps.any(gap => gap.railing == railing and gap.spans(bearing)) { continue }
      (x, y) = @scale.point_at(railing_radius(railing), bearing)
      dot = braille_dots[whole(y * 4.0).floor_mod(4)][whole(x * 2.0).floor_mod(2)]
      cells.get_or_insert((whole(x), whole(y)), blank_braille) |= dot
    }
  }

  for (column, row), dots in cells {
    glyph = Char.of(dots) else panic("every pattern of dots is a character")
    style = Style { color: railing_color, background: @ground_color(column, row) }
    frame.put(column, row, "{glyph}", style)
  }
}

fn Scene.draw_gap(self, edit frame: Frame, gap: Gap, is_lit: Bool) {
  (column, row) = @scale.cell_at(railing_radius(gap.railing), gap.bearing())
  (glyph, style) = if is_lit { ("◆", lit_gap_style) } else { ("◇", gap_style) }
  frame.put(column, row, glyph, style)
}

fn Scene.draw_arrows(self, edit frame: Frame) {
  for ring in Ring.all {
    for place in 0..ring.places by 3 {
      bearing = @fair.bearing_of(Seat { ring, place }, @beat)
      eighth = (bearing * 8 + full_turn / 2) / full_turn
      arrow = arrows[(eighth + if @fair.velocity(ring) > 0 { 0 } else { 4 }) % 8]
      style = Style { color: paint_of(ring).bright, background: @stripe_at(ring, bearing) }
      @put_on_deck(edit frame, Spot { ring, bearing }, arrow, style)
    }
  }
}

fn Scene.draw_riders(self, edit frame: Frame, riders: [Seat], paid_at: [Size?]) {
  for index, rider in riders {
    spot = @spot_of(rider)
    background = @stripe_at(spot.ring, spot.bearing)
    (glyph, style) = match paid_at[index] {
      none => ("$", rider_style)
      some(beat) if @beat - beat < sparkle_beats =>
        ("*", Style { color: gold, background, bold: true })
      some(_) => ("o", Style { color: paint_of(rider.ring).bright, background })
    }

    @put_on_deck(edit frame, spot, glyph, style)
  }
}

// A cell can be wider than the collector's reach, so they may share one with an unpaid rider.
fn Scene.draw_collector(self, edit frame: Frame, shown: Round) {
  var glyph: Str = "@"
  for index, rider in shown.level.riders {
    if shown.paid_at[index] is none and @cell_of(@spot_of(rider)) == @cell_of(shown.spot) {
      glyph = "&"
    }
  }

  @put_on_deck(edit frame, shown.spot, glyph, collector_style)
}

// A gap to point out: the one that the collector is heading for, or the one that the report blames.
pub data Mark { gap: Gap, reason: MarkReason }
pub type MarkReason = awaited | reported

pub fn draw(edit frame: Frame, shown: Round, mark: Mark?) {
  scene = Scene { fair: shown.level.fair, beat: shown.beat, scale: Scale.of(frame) }
  scene.draw_decks(edit frame)
  scene.draw_railings(edit frame)
  scene.draw_arrows(edit frame)
  for gap in shown.level.fair.gaps { scene.draw_gap(edit frame, gap, gap == mark?.gap) }
  scene.draw_riders(edit frame, shown.level.riders, shown.paid_at)
  scene.draw_collector(edit frame, shown)

  // In a small window, someone can share the gap's cell, and the report points to it in words.
  if mark is some(Mark { gap, reason: :reported }) { scene.draw_gap(edit frame, gap, is_lit: true) }
}
