// The state of the game. This module knows nothing about the screen.
import ./fair { Fair }

pub type App { pub readonly fair: Fair, pub readonly beat: Size = 0 }

pub fn App.new() -> App {
  App { fair: Fair { speeds: [10, 9, 8, 7, 6, 5], is_middle_clockwise: true } }
}

pub fn App.tick(edit self) { @beat += 1 }
