// What the screen shows, and what each key does.
import extra/term_ui as ui
import extra/tui { Key }
import ./app { App }
import ./fair
import ./picture

// This runs again after every key or timer, so the state only changes inside a handler.
pub fn show(edit app: App) {
  if ui.every("beat", fair.beat_length) { app.round.tick() }
  if is_any_pressed([:up, :char('w'), :char('i')]) { app.round.lean_toward(:inward) }
  if is_any_pressed([:down, :char('s'), :char('o')]) { app.round.lean_toward(:outward) }
  if ui.is_pressed(:char(' ')) { app.round.lean_toward(none) }
  if ui.is_pressed(:char('q')) { ui.quit() }
  ui.canvas((edit frame) => picture.draw(edit frame, app.round, app.round.awaited_gap()))
}

fn is_any_pressed(keys: [Key]) -> Bool { keys.any(key => ui.is_pressed(key)) }
