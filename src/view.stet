// What the screen shows, and what each key does.
import extra/term_ui as ui
import ./app { App }
import ./fair
import ./picture

// This runs again after every key or timer, so the state only changes inside a handler.
pub fn show(edit app: App) {
  if ui.every("beat", fair.beat_length) { app.tick() }
  if ui.is_pressed(:char('q')) { ui.quit() }
  ui.canvas((edit frame) => picture.draw(edit frame, app.fair, app.beat))
}
