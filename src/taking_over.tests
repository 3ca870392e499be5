// Taking over a watched round with t, and the helped rounds that can come of it.
import io
import system { FakeDisk }
import ./fair { Gap }
import ./picture { Mark }
import ./player { Player, down, smallest_window, up }

with Fs, Disk, FileInfo, FileControl = FakeDisk.new()

fn after_slow_win() -> Player {
  var player = Player.new(4, :daisy_bell)
  player.play_inward_at([550, 500, 400, 200, 150])
  player.expect_best("all, 12.9 s to spare", is_new: true)
  player
}

test "t is listed, and works, only while a watched round is on the screen and hasn't ended" {
  var player = Player.new(4, :galop, smallest_window)
  for key in [" ", "p", "p"] {
    player.expect_no_taking_over()
    player.press(key)
    player.wait(2)
  }

  player.wait_for_end()
  player.expect_no_taking_over()
  player.press(each("v", "y"))
  screen = player.screen()
  expect screen.contains("t take over") and screen.contains("q quit") and not screen.contains("…")
  player.press("b")
  player.expect_no_taking_over()
  player.press("b")
  expect player.app.watching is not none and player.screen().contains("Paused.")
  player.press("p")
  player.watch_to_end()
  player.expect_no_taking_over()
}

test "t takes over a paused best, and the report covers the whole tune" {
  var player = Player.new(4, :galop)
  player.play(up)
  player.press("y")
  player.press_at(310, "p")
  seen = (player.picture(), copy player.sidebar()[..15])
  player.press("t")
  player.wait(5)
  expect (player.picture(), copy player.sidebar()[..15]) == seen
  expect player.words().contains("Organ 31.0 s") and player.sidebar()[15] == "Your turn."
  player.expect_standing("Gondolas", 4)
  player.press("p")
  player.press_at(200, "p")
  expect player.sidebar()[15] == "Paused."
  player.press("p")
  player.expect_report("1.0 s at the 1 o'clock")
  expect player.words().contains("You collected 14 fares.")
  player.expect_best("14 of 32", is_new: false)
}

test "a best that's taken over and bettered is a new best, which plays from the top" {
  var player = after_slow_win()
  player.press("y")
  player.press_at(320, "T")
  player.expect_standing("Cockerels", 8)
  player.press("p")
  player.press_at(300, up)
  player.press_at(200, up)
  player.wait_for_end()
  expect player.words().contains(
    "You collected 10 fares. A new best! Most time lost waiting"
      + " 3.9 s at the 8 o'clock gap between the Teacups and the Swans"
  )

  player.expect_best("all, 17.3 s to spare", is_new: true)

  player = Player.new(4, :daisy_bell)
  player.play(" ")
  player.press("y")
  expect player.words().contains("Organ 59.0 s")
  player.watch_to_end()
  expect player.words().contains("Your best took every fare, with 17.3 s to spare.")
}

test "a step that was asked for before taking over stands, and can be withdrawn" {
  var player = after_slow_win()
  for (key, ride, fares) in [("p", "Cockerels", 9), (" ", "Dragons", 7)] {
    player.press("y")
    player.press_at(390, "t")
    player.expect_standing("Dragons", 7)
    gap = Gap { railing: :third, hour: 8 }
    player.expect_picture(copy player.app.round, Mark { gap, reason: :awaited })
    player.press(key)
    player.wait_for_end()
    expect player.app.round.spot.ring.title == ride
    expect player.words().contains("You collected {fares} fares.")
    player.expect_best("all, 12.9 s to spare", is_new: false)
  }
}

test "it stays your turn through the book, idle keys and a small window, and r restarts" {
  var player = after_slow_win()
  changes = Fs.changes_tried
  player.press("y")
  player.press_at(320, "T")
  held = player.screen()
  expect held.contains("Organ  32.0 s") and held.contains("Your turn.")
  for keys in ["bb", "v", "y", "n", "t"] {
    player.press(keys)
    player.wait(2)
    expect player.screen() == held
  }

  player.session.resize((75, 24))
  player.wait(2)
  player.session.resize((80, 24))
  expect player.screen() == held

  player.press("r")
  player.wait(2)
  expect player.words().contains("Fares 0 of 10 Organ 59.0 s")
  expect player.words().contains("start the organ") and Fs.changes_tried == changes
  player.expect_best("all, 12.9 s to spare", is_new: false)
}

test "it's your turn only until p or a steering key first lets the round go on" {
  var player = Player.at(:just_taken_over)
  expect player.sidebar()[15] == "Your turn."
  player.press(each("p", " ", up, down))
  player.wait(1)
  player.press("p")
  expect player.app.round.beat == 1 and player.sidebar()[15] == "Paused."
}

test "t takes over from the old hand, which steers no more" {
  var player = after_slow_win()
  player.press("v")
  player.press_at(400, "t")
  player.expect_standing("Cockerels", 7)
  player.press(" ")
  player.wait_for_end()
  expect player.words().contains(
    "You collected 9 fares. Most time lost waiting"
      + " 4.1 s at the 5 o'clock gap between the Cockerels and the Dragons"
  )

  player.expect_best("all, 12.9 s to spare", is_new: false)
}

test "a round isn't a best if the old hand played any beat of it" {
  var player = Player.new(4, :galop)
  player.play(" ")

  // The old hand's last fare comes with its 340th beat.
  player.finish_for_old_hand(each(1, 339))
  expect player.words().contains("You collected 32 fares. Helped, so it isn't a best. Most time")
  player.expect_best("7 of 32", is_new: false)
  var later = Player.new(4, :galop)
  later.expect_best("7 of 32", is_new: false)
}

test "after a helped round, one that's all your own can be a best" {
  var player = Player.new(4, :galop)
  player.play(" ")
  player.finish_for_old_hand(100)
  player.press(each("r", "yt", "vt", "b6"))
  player.copy_old_hand()
  player.expect_best("all, 1.0 s to spare", is_new: true)
  expect not player.words().contains("Helped")
}

test "if the book is deleted during a helped round, there's no best to watch" {
  var player = Player.new(4, :galop)
  player.play(" ")
  io.remove("book")
  player.finish_for_old_hand(100)
  player.expect_best("none yet", is_new: false)
  report = player.screen()
  player.press("y")
  player.wait(2)
  expect player.screen() == report and not report.contains("y watch")
}
