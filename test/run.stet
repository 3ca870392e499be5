// Types into the built program, and checks what it draws.
//
// Keep this to starting, a key or two and quitting. Test whole screens with a ui.Session.
import ./built_game { Game, up }

fn main() {
  // No round ends, so nothing is written there.
  var game = Game.start("/nonexistent")
  game.wait_for("start the organ")
  game.press(up)
  game.wait_for("Riding the Gondolas")
  game.quit()
}
