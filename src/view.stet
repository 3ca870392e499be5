// What the screen shows, and what each key does.
import extra/term_ui as ui
import extra/tui { Color, Key, Style }
import ./app { App }
import ./fair
import ./picture
import ./round { Round }

const text_width = 28
const sidebar_width = text_width + 2
const closing_beats = 50

const plain = Style { color: :numbered(252), background: picture.night }
const heading = Style { color: picture.gold, bold: true }

// This runs again after every key or timer, so the state only changes inside a handler.
pub fn show(edit app: App) {
  if ui.every("beat", fair.beat_length) { app.round.tick() }
  if is_any_pressed([:up, :char('w'), :char('i')]) { app.round.lean_toward(:inward) }
  if is_any_pressed([:down, :char('s'), :char('o')]) { app.round.lean_toward(:outward) }
  if ui.is_pressed(:char(' ')) { app.round.lean_toward(none) }
  if ui.is_pressed(:char('q')) { ui.quit() }

  ui.row(height: :fill, gap: 1, style: plain, () => {
    ui.canvas((edit frame) => picture.draw(edit frame, app.round, app.round.awaited_gap()))
    ui.column(width: :fixed(sidebar_width), padding: (1, 0), () => scoreboard(app.round))
  })
}

fn scoreboard(shown: Round) {
  beats_left = shown.level.beats() - shown.beat
  ui.label("Fares  {shown.fares()} of {shown.level.riders.size}", style: heading)
  ui.label("Organ  {seconds(beats_left)}")
  organ_roll(beats_left, shown.level.beats())
}

// A bar that shrinks as the tune plays, and turns red near its end.
fn organ_roll(beats_left: Int, beats: Size) {
  lit = (beats_left * text_width).ceil_div(beats)
  color: Color = if beats_left <= closing_beats { :numbered(203) } else { :numbered(120) }
  ui.label("♪".repeat(lit) + "·".repeat(text_width - lit), style: Style { color })
}

fn seconds(beats: Int) -> Text { "{(fair.beat_length * beats).float_seconds().to_fixed(1)} s" }

fn is_any_pressed(keys: [Key]) -> Bool { keys.any(key => ui.is_pressed(key)) }
