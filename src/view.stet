// The layout of the screen, and what each key does.
import extra/term_ui as ui
import extra/tui { Key, Style }
import ./app { App }
import ./designer { Tune }
import ./fair
import ./page
import ./picture { Mark }
import ./sidebar

// On a smaller screen, the rings would run into each other.
const min_columns = 76
const min_rows = 22

const plain = Style { color: :numbered(252), background: picture.night }

// This runs again after every key or timer, so the state only changes inside a handler.
pub fn show(edit app: App) {
  if is_pressed(:char('q')) { ui.quit() }

  // The key is passed on, for term_ui to suspend the game.
  ui.intercept_keys(event => {
    if event is :key(:char('z'), :ctrl) { app.set_paused(true) }
    false
  })

  ui.with_size((columns, rows) => {
    is_beat = ui.every("beat", fair.beat_length)
    if columns < min_columns or rows < min_rows {
      // The tune mustn't run out while the player can't see.
      if is_beat { app.set_paused(true) }
      ui.text(
        "The fair needs a window of {min_columns} by {min_rows}. Enlarge it, or press q to quit."
      )
    } else {
      if is_beat { app.tick() }
      if app.page is none { handle_keys(edit app) } else { handle_page_keys(edit app) }
      if app.page is some(seed) { draw_page(app, seed) } else { draw(app) }
    }
  })
}

fn handle_keys(edit app: App) {
  if is_any_pressed([:up, :char('w'), :char('i')]) { app.steer(:inward) }
  if is_any_pressed([:down, :char('s'), :char('o')]) { app.steer(:outward) }
  if is_pressed(:char(' ')) { app.steer(none) }
  if is_pressed(:char('p')) { app.set_paused(not app.is_paused) }
  if is_pressed(:char('r')) { app.retry() }
  if is_pressed(:char('v')) { app.toggle_watching(:old_hand) }
  if is_pressed(:char('y')) { app.toggle_watching(:your_best) }
  if is_pressed(:char('t')) { app.take_over() }
  if is_any_pressed([:char('n'), :enter]) { app.next_tune() }
  if is_pressed(:char('b')) { app.open_book() }
}

fn handle_page_keys(edit app: App) {
  if is_pressed(:left) { app.turn_page(:lower) }
  if is_pressed(:right) { app.turn_page(:higher) }
  if is_pressed(:char('b')) { app.close_book() }
  for index, tune in Tune.all {
    if is_pressed(:char(Char(u8('1' + index)))) { app.choose_tune(tune) }
  }
}

// A capital counts as its small letter, so that Caps Lock makes no difference.
fn is_pressed(key: Key) -> Bool {
  ui.is_pressed(key) or (key is :char(letter) and ui.is_pressed(:char(letter.upper_ascii())))
}

fn is_any_pressed(keys: [Key]) -> Bool { keys.any(key => is_pressed(key)) }

fn draw(app: App) {
  ui.row(height: :fill, gap: 1, style: plain, () => {
    ui.canvas((edit frame) => picture.draw(edit frame, app.shown(), mark_of(app)))
    ui.column(width: :fixed(sidebar.width + 2), padding: (1, 0), () => sidebar.show(app))
  })
}

fn draw_page(app: App, seed: u32) {
  ui.row(height: :fill, style: plain, () => {
    ui.spacer()
    ui.column(width: :fixed(page.width), padding: (0, 1), () => page.show(app.shelf.book, seed))
    ui.spacer()
  })
}

// It's the costliest gap in the report, and otherwise the one that the collector is waiting for.
fn mark_of(app: App) -> Mark? {
  if app.round.is_over() and app.watching is none {
    Mark { gap: try app.round.waits.worst()?.gap, reason: :reported }
  } else {
    Mark { gap: try app.shown().awaited_gap(), reason: :awaited }
  }
}
