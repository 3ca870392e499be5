// Which rounds become bests, as the player sees it.
import system { FakeDisk }
import ./player { Player, up }

with Fs, Disk, FileInfo, FileControl = FakeDisk.new()

test "a round with more fares is a new best, and a tie isn't" {
  var player = Player.new(4, :galop)
  player.expect_best("none yet", is_new: false)
  player.play(" ")
  player.expect_best("7 of 32", is_new: true)
  player.play(up)
  player.expect_best("14 of 32", is_new: true)
  player.play(up)
  player.expect_best("14 of 32", is_new: false)
  player.play(" ")
  player.expect_best("14 of 32", is_new: false)
  expect player.words().contains("You collected 7 fares.")
}

test "of two wins, the best has more time to spare" {
  var player = Player.new(4, :daisy_bell)
  player.play_inward_at([550, 500, 400, 200, 150])
  player.expect_best("all, 12.9 s to spare", is_new: true)
  player.play_inward_at([550, 350, 300, 250, 100])
  expect player.words().contains("Organ 7.6 s") and player.words().contains("Every fare!")
  player.expect_best("all, 12.9 s to spare", is_new: false)
  player.play_inward_at([550, 450, 350, 300, 200])
  player.expect_best("all, 14.1 s to spare", is_new: true)
}

test "an abandoned round isn't entered, even on its last beat" {
  var player = Player.new(4, :galop)
  player.press(up)
  player.press_at(1, "r")
  player.wait(2)
  player.expect_best("none yet", is_new: false)
  expect Fs.files.is_empty()
}

test "a best that can't be saved still counts, and is saved with the next round" {
  var player = Player.new(4, :galop)
  Fs.free_bytes = 0
  player.play(up)
  expect player.words().contains("You collected 14 fares. A new best! The book couldn't be saved.")
  Fs.free_bytes = 1_000_000
  player.play(" ")
  expect player.words().contains("You collected 7 fares. No time was lost")
  player = Player.new(4, :galop)
  player.expect_best("14 of 32", is_new: false)
}
