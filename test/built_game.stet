// Plays the built program, PROGRAM, on a terminal of its own. game.py does the same for Python.
import exec
import net
import settings
import system
import tasks
import extra/tui

pub const up = "\x1b[A"
pub const left = "\x1b[D"

const columns = 80
const rows = 24

// `screen` is a terminal emulator, which the program's output is played on.
pub type Game { child: exec.Child, terminal: net.ConnId, screen: tui.Pane }

// The game keeps its book under `state_folder`, and so leaves the user's own alone.
pub fn Game.start(state_folder: Path) -> Game {
  program = settings.program("PROGRAM") else panic("PROGRAM isn't set")
  options = exec.Start {
    input: :terminal,
    output: :terminal,
    rows,
    columns,
    input_permit: exec.any_input(),
    settings: [
      exec.EnvVar { name: "XDG_STATE_HOME", value: system.any_setting(state_folder.display()) },
    ],
  }

  :started(child) = exec.start(program, options) else panic("it didn't start")
  terminal = Exec.stream(child, :input) else panic("it has no terminal")
  Game { child, terminal, screen: tui.Pane.new(columns, rows, 0) }
}

pub fn Game.press(self, keys: Str) { @terminal.add(keys.bytes) }

pub fn Game.wait_for(edit self, text: Str) {
  while not @screen.frame(0).text().contains(text) {
    output = tasks.limit_waits(10s, () => @terminal.next()) catch _ { none }
    _ = @screen.push(output else panic("it didn't show {text}, but {@screen.frame(0).text()}"))
  }
}

pub fn Game.quit(take self) {
  @press("q")

  // Read to the end, since it can't end while the terminal's buffer is full.
  while tasks.limit_waits(10s, () => @terminal.next()) is not none {}
  if not exec.wait_for_end(@child) is :exited(0) { panic("it didn't end cleanly") }
}
