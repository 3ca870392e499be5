import sim
import system { FakeDisk }
import tasks
import ./samples { lost_round, won_round }

with Fs, Disk, FileInfo, FileControl = FakeDisk.new()

fn new_game() -> Shelf { Shelf.open(:file("book")) }

const saved_best = Entry { is_new_best: true, is_saved: true }
const saved_other = Entry { is_new_best: false, is_saved: true }
const unsaved_best = Entry { is_new_best: true, is_saved: false }
const unsaved_other = Entry { is_new_best: false, is_saved: false }

test "a missing book is empty, and its folder is made by the first round" {
  var game = Shelf.open(:own_folder("state/carousel"))
  expect game.book.bests.is_empty() and not Fs.is_folder("state")
  expect game.enter(4, :galop, won_round()) == saved_best
  expect read_book(:file("state/carousel/book")) == game.book.value
}

test "a book that's cut short, added to or changed in any byte is damaged" {
  var game = new_game()
  _ = game.enter(4, :galop, won_round())
  whole = io.read("book")
  expect decode(whole) is not none and decode(whole + [0]) is none
  for at in 0..whole.size {
    var changed = copy whole
    changed[at] ^= 1
    expect decode(whole[..at]) is none and decode(changed) is none
  }
}

test "a book that's damaged during a game isn't overwritten" {
  var game = new_game()
  _ = game.enter(4, :galop, won_round())
  whole = io.read("book")
  damage = each("hello", "")
  io.save("book", damage)
  expect game.enter(4, :galop, lost_round()) == unsaved_other
  expect game.enter(4, :waves, lost_round()) == unsaved_best
  expect game.enter(4, :galop, none) == unsaved_other
  expect io.read_text("book") == damage
  expect new_game() fails Damaged { path: "book" }

  io.save("book", whole)
  expect game.enter(4, :galop, lost_round()) == saved_other and new_game().book.bests.size == 2
}

test "a book that has become unreadable isn't overwritten" {
  var game = new_game()
  _ = game.enter(4, :galop, lost_round())
  Fs.denied = ["book"]
  expect game.enter(4, :galop, won_round()) == unsaved_best
  Fs.denied = []
  expect new_game().book.best(4, :galop) == lost_round()
}

test "unsaved bests are saved with the next round, unless another game has done better" {
  var first = new_game(), second = new_game()
  Fs.free_bytes = 0
  for seed in [u32(4), 5, 6] {
    expect first.enter(seed, :galop, won_round(300)) == unsaved_best
  }

  Fs.free_bytes = 1_000_000
  expect second.enter(5, :galop, won_round(301)) == saved_best
  expect first.enter(4, :galop, lost_round()) == saved_other

  saved = read_book(:file("book"))
  expect saved.best(4, :galop) == won_round(300) and saved.best(6, :galop) == won_round(300)
  expect saved.best(5, :galop) == won_round(301) and saved.last_fair == 4
  expect first.book.value == saved
}

test "a round is compared with another game's best, even if it can't be saved" {
  var first = new_game(), second = new_game()
  _ = first.enter(4, :galop, won_round())
  Fs.free_bytes = 0
  expect not second.enter(4, :galop, lost_round()).is_new_best
  expect second.book.best(4, :galop) == won_round()
}

test "a book that's deleted during a game starts afresh" {
  var game = new_game()
  _ = game.enter(4, :galop, won_round())
  io.remove("book")
  expect game.enter(4, :galop, lost_round()) == saved_best
}

test "a helped round saves its fair and any unsaved bests, sees another game's, and adds none" {
  var first = new_game(), second = new_game()
  Fs.free_bytes = 0
  expect first.enter(4, :galop, won_round()) == unsaved_best
  expect first.enter(6, :galop, none) == unsaved_other

  Fs.free_bytes = 1_000_000
  _ = second.enter(5, :galop, lost_round())
  expect first.enter(7, :galop, none) == saved_other
  saved = read_book(:file("book"))
  expect saved.best(4, :galop) == won_round() and saved.best(5, :galop) == lost_round()
  expect saved.bests.size == 2 and saved.last_fair == 7 and first.book.value == saved
}

test "a power cut during a save leaves the old best or the new one" {
  var game = new_game()
  _ = game.enter(4, :galop, lost_round())
  Disk.power_loss_after = each(0..12)
  entry = game.enter(4, :galop, won_round())
  Disk.restart(each(0..6))
  best = copy new_game().book.best(4, :galop)
  expect best == won_round() or (best == lost_round() and not entry.is_saved)
}

test "games that save at the same time, on a failing disk, lose no saved best" {
  lengths: List<Size> = [301, 303, 302]
  were_saved = simulate(() => tasks.map(lengths, beats => {
    var game = new_game() catch _ { return false }
    _ = game.enter(u32(beats), :waves, lost_round())
    if beats == 302 { _ = game.enter(4, :galop, none) }
    game.enter(4, :galop, won_round(beats)).is_saved
  }))

  saved = read_book(:file("book"))
  for index, beats in lengths {
    if not were_saved[index] { continue }
    expect saved.best(u32(beats), :waves) == lost_round()
    expect saved.best(4, :galop) is some(best) and not won_round(beats).is_better_than(best)
  }
}

test "the last try saves the last fair too, even if its round was no best" {
  var game = new_game()
  _ = game.enter(5, :galop, won_round())
  Fs.free_bytes = 0
  expect game.enter(4, :galop, won_round()) == unsaved_best
  expect game.enter(5, :galop, lost_round()) == unsaved_other
  Fs.free_bytes = 1_000_000
  game.save_bests()
  saved = read_book(:file("book"))
  expect saved.best(4, :galop) == won_round() and saved.last_fair == 5
}

test "games that leave at the same time save all their bests, and spoil nobody's" {
  Fs.free_bytes = 0
  games = [301, 303, 302].map(beats => {
    var game = new_game()
    _ = game.enter(4, :galop, won_round(beats))
    _ = game.enter(u32(beats), :waves, lost_round())
    game
  })

  Fs.free_bytes = 1_000_000
  were_saved = simulate(only: [], () => tasks.map(games, game => {
    var leaving = copy game
    leaving.save_bests()
    not leaving.has_unsaved_bests()
  }))

  expect were_saved == [true, true, true]
  saved = read_book(:file("book"))
  expect saved.bests.size == 4 and saved.best(4, :galop) == won_round(303)
}
