// Watching the old hand, or the player's best.
import system { FakeDisk }
import ./player { Player, down, up }
import ./round { Round }
import ./situations { Situation }

with Fs, Disk, FileInfo, FileControl = FakeDisk.new()

test "v shows the level being won, but only afterward, and leaves the report alone" {
  var player = Player.new()
  player.press("vi")
  expect player.app.watching is none
  player.wait_for_end()
  report = player.screen()
  player.press("v")
  expect player.words().contains("Fares 0 of 10")
  while not player.app.shown().is_over() { player.app.tick() }
  expect player.words().contains("Fares 10 of 10") and player.words().contains("30.0 s to spare")
  player.press("v")
  expect player.screen() == report
}

test "the screen follows the old hand while the player watches" {
  var player = Player.at(:watching_old_hand)
  var expected = Round.new(player.app.round.level)
  while not expected.is_over() {
    if expected.beat % 5 == 0 {
      player.expect_live(expected)
      expect player.words().contains("Watch the old hand.")
    }

    player.wait(1)
    expected.follow_route()
  }

  expect player.words().contains("The old hand took every fare, with 30.0 s to spare.")
}

test "p holds the old hand, and another p or any steering key lets it go on" {
  var player = Player.new(4, :galop)
  player.press_at(350, " ")
  player.wait_for_end()
  report = player.screen()
  player.press("pv")
  player.wait(20)
  expect player.words().contains("Organ 33.0 s") and player.words().contains("Watch the old hand.")
  player.press("p")
  held = player.screen()
  player.wait(20)
  expect player.screen() == held and held.contains("Organ  33.0 s") and held.contains("Paused.")
  expect not held.contains("Watch the old hand.")
  player.press(each(down, up, " ", "p"))
  expect player.words().contains("Watch the old hand.")
  player.watch_to_end()
  expect player.words().contains("The old hand took every fare, with 1.0 s to spare.")
  player.press("v")
  expect player.screen() == report
}

test "a watching starts from the beginning and running, even if the last one was left paused" {
  var player = Player.at(:watching_old_hand)
  beginning = player.screen()
  player.wait(3)
  player.press("pvv")
  expect player.screen() == beginning
  player.wait(1)
  expect player.app.shown().beat == 1
}

test "the old hand's closing line stays, whatever p does" {
  var player = Player.at(:watching_old_hand)
  player.watch_to_end()
  ending = player.screen()
  player.press(each("p", "pp"))
  expect player.screen() == ending and player.words().contains("The old hand took every fare")
}

test "y plays the best, with pauses, and watching changes neither the report nor the book" {
  var player = Player.new(4, :galop)
  player.play(up)
  player.play(" ")
  (report, changes) = (player.screen(), Fs.changes_tried)
  player.press("y")
  player.wait(1)
  expect player.words().contains("Watch your best.") and player.screen().contains("◆")
  player.press_at(310, "p")
  held = player.screen()
  player.wait(5)
  expect player.screen() == held and held.contains("Fares  4 of 32") and held.contains("Paused.")
  player.press(down)
  player.watch_to_end()
  expect player.words().contains("Your best took 14 fares.")
  player.press("v")
  expect player.screen() == report and report.contains("You collected 7 fares.")
  player.press("v")
  player.watch_to_end()
  player.press("y")
  expect player.screen() == report and Fs.changes_tried == changes
  player = Player.new(4, :galop)
  player.expect_best("14 of 32", is_new: false)
}

test "a win from an earlier game is played again with its steps and its time to spare" {
  var earlier = Player.new(4, :daisy_bell)
  earlier.play_inward_at([550, 500, 400, 200, 150])
  var player = Player.new(4, :daisy_bell)
  player.play(" ")
  player.press("y")
  player.watch_to_end()
  expect player.words().contains("Your best took every fare, with 12.9 s to spare.")
  expect player.app.shown().leans == earlier.app.round.leans
}

test "the book pauses whatever is being watched" {
  var player = Player.at(each(Situation.watching_old_hand, Situation.watching_best))
  player.wait(2)
  for _ in 0..2 {
    player.press("b")
    player.wait(2)
  }

  expect player.app.shown().beat == 2 and player.words().contains("Paused.")
}
