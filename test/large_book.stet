// Checks that a book of 1,000 full fairs is quick to save, and for the built program to show.
import bytes
import crc
import exec
import io
import net
import settings
import system
import tasks
import extra/tui
import /src/book { Book }
import /src/designer { Tune }
import /src/round { Round }
import /src/shelf { Shelf }
import /src/takings { Takings }

// Each job takes some tens of milliseconds, so this leaves room for a busy machine.
const time_limit = 2s

fn expect_quick<E>(job: Str, work: fn() fails E) {
  began = Clock.monotonic()
  work()
  taken = Clock.monotonic() - began
  Console.print("{job}: {taken}")
  if taken > time_limit { panic("{job} took {taken}") }
}

fn win(tune: Tune) -> Takings {
  var played = Round.new(designer.design(4, tune))
  while not played.is_over() { played.follow_route() }
  Takings.of(played)
}

// Designing 6,000 levels would take minutes, so every fair gets the same six wins.
fn write_book(path: Path) {
  wins = Tune.all.map(tune => win(tune))
  var full = Book.new()
  for seed in 0..1000 {
    for index, tune in Tune.all { _ = full.enter(u32(seed), tune, wins[index]) }
  }

  body = bytes.encode(full)
  io.save(path, concat([crc.crc32(0, body).be_bytes(), body]))
  var kept = Shelf.open(:file(path))
  expect_quick("a save", () => {
    if not kept.enter(1000, :daisy_bell, wins[0]).is_saved { panic("it wasn't saved") }
  })
}

fn wait_for(terminal: net.Conn, edit screen: tui.Pane, text: Str) {
  while not screen.frame(0).text().contains(text) {
    output = tasks.limit_waits(10s, () => terminal.next()) catch _ { none }
    _ = screen.push(output else panic("it didn't show {text}, but {screen.frame(0).text()}"))
  }
}

fn browse(state_folder: Path) {
  program = settings.program("PROGRAM") else panic("PROGRAM isn't set")
  options = exec.Start {
    input: :terminal,
    output: :terminal,
    rows: 24,
    columns: 80,
    input_permit: exec.any_input(),
    settings: [
      exec.EnvVar { name: "XDG_STATE_HOME", value: system.any_setting(state_folder.display()) },
    ],
  }

  :started(child) = exec.start(program, options) else panic("it didn't start")
  terminal = Exec.stream(child, :input) else panic("it has no terminal")
  var screen = tui.Pane.new(80, 24, 0)
  expect_quick("the start", () => wait_for(terminal, edit screen, "Fair 1000, tune 2"))
  expect_quick("ten pages", () => {
    terminal.add("b{"\x1b[D".repeat(10)}".bytes)
    wait_for(terminal, edit screen, "Fair 990")
  })

  wait_for(terminal, edit screen, "Evening: 122 fares, 60.0 s to spare")
  _ = take child  // This ends the game.
}

fn main() {
  io.with_temp_folder(folder => {
    io.make_folders("{folder}/carousel")
    write_book("{folder}/carousel/book")
    browse(folder)
  })
}
