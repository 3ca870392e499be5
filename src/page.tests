import system { FakeDisk }
import ./player { Player, down, left, right, smallest_window, up }

with Fs, Disk, FileInfo, FileControl = FakeDisk.new()

// Wins the first tune of fair 4, and takes 14 fares at its last.
fn begin_evening() {
  var player = Player.new(4, :galop)
  player.play(up)
  player.press("b1")
  player.play_inward_at([550, 450, 350, 300, 200])
}

test "the page gives a fair's bests and their total, and holds the round" {
  begin_evening()
  var player = Player.new(4, :seaside)
  expect player.app.shelf.book.level_to_resume() == (u32(4), Tune.seaside)
  player.press(up)
  player.press_at(400, "b")
  expect player.words().contains(
    "Fair 4 1 Daisy Bell all, 14.1 s to spare 2 Beside the Seaside none yet"
      + " 3 Over the Waves none yet 4 The Skaters' Waltz none yet"
      + " 5 Entry of the Gladiators none yet 6 Galop Infernal 14 of 32 Evening: 24 fares ←"
  )

  player.press("r" + down)
  player.wait(3)
  player.press("b")
  player.wait(3)
  expect player.words().contains("Organ 40.0 s") and player.words().contains("Paused.")
  player.press("p")
  player.wait_for_end()
  report = player.screen()
  player.press("b")
  expect report.contains("Fares  10 of 14") and player.words().contains("Evening: 34 fares")
  player.press("b")
  expect player.screen() == report
}

test "the pages are those of the book's fairs and the present one" {
  begin_evening()
  var player = Player.new(226, :galop)
  changes = Fs.changes_tried
  player.press(up)
  player.press_at(300, "b")
  expect player.words().contains("Fair 226 1") and player.words().contains("Evening: 0 fares")
  for (key, seed) in [(right, 226), (left, 4), (left, 4), (right, 226), (left, 4)] {
    player.press(key)
    expect player.words().contains("Fair {seed} 1")
  }

  player.press("6")
  expect player.words().contains("Fair 4, tune 6") and player.words().contains("start the organ")
  player.expect_best("14 of 32", is_new: false)
  player.press("b" + right)
  expect player.words().contains("Fair 4 1") and Fs.changes_tried == changes
}

test "the evening has its time to spare once all six tunes are won" {
  var player = Player.new(4, :galop)
  player.play(" ")
  player.press("b")
  for number in 1..=6 {
    expect player.words().contains(" fares ←")
    player.press("{number}")
    player.copy_old_hand()
    player.press("b")
  }

  expect player.words().contains("Evening: 122 fares, 60.0 s to spare")
}

test "fair 0 comes after the highest fair, and the book has a page for each" {
  var player = Player.new(4294967295, :galop, smallest_window)
  player.play(" ")
  expect player.words().contains("You collected 8 fares.")
  player.press("n")
  player.wait(2)
  expect player.words().contains("Fair 0, tune 1 of 6") and player.words().contains("Organ 59.4 s")
  player.press(" ")
  player.wait_for_end()
  expect player.words().contains("You collected 1 fare.")
  player.expect_best("1 of 10", is_new: true)
  player.press("b")
  expect player.words().contains("Fair 0 1") and player.words().contains("Evening: 1 fare ←")
  player.press(right)
  expect player.words().contains("Fair 4294967295 1")
  expect player.words().contains("Evening: 8 fares")
}
