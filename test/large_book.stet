// Checks that a book of 1,000 full fairs is quick to save, and for the built program to show.
import bytes
import crc
import io
import /src/book { Book }
import /src/designer { Tune }
import /src/round { Round }
import /src/shelf { Shelf }
import /src/takings { Takings }
import ./built_game { Game, left }

// Each job takes some tens of milliseconds, so this leaves room for a busy machine.
const time_limit = 2s

fn expect_quick<E>(job: Str, work: fn() fails E) {
  began = Clock.monotonic()
  work()
  taken = Clock.monotonic() - began
  Console.print("{job}: {taken}")
  if taken > time_limit { panic("{job} took {taken}") }
}

fn win(tune: Tune) -> Takings {
  var played = Round.new(designer.design(4, tune))
  while not played.is_over() { played.follow_route() }
  Takings.of(played)
}

// Designing 6,000 levels would take minutes, so every fair gets the same six wins.
fn write_book(path: Path) {
  wins = Tune.all.map(tune => win(tune))
  var full = Book.new()
  for seed in 0..1000 {
    for index, tune in Tune.all { _ = full.enter(u32(seed), tune, wins[index]) }
  }

  body = bytes.encode(full)
  io.save(path, concat([crc.crc32(0, body).be_bytes(), body]))
  var kept = Shelf.open(:file(path))
  expect_quick("a save", () => {
    if not kept.enter(1000, :daisy_bell, wins[0]).is_saved { panic("it wasn't saved") }
  })
}

fn browse(state_folder: Path) {
  var game = Game.start(state_folder)
  expect_quick("the start", () => game.wait_for("Fair 1000, tune 2"))
  expect_quick("ten pages", () => {
    game.press("b" + left.repeat(10))
    game.wait_for("Fair 990")
  })

  game.wait_for("Evening: 122 fares, 60.0 s to spare")
  game.quit()
}

fn main() {
  io.with_temp_folder(folder => {
    io.make_folders("{folder}/carousel")
    write_book("{folder}/carousel/book")
    browse(folder)
  })
}
