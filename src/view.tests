import system { FakeDisk }
import ./player { Player, smallest_window }

with Fs, Disk, FileInfo, FileControl = FakeDisk.new()

test "a window that's too small pauses the game, and can still be quit" {
  var player = Player.new()
  player.press(" ")
  player.session.resize(each((75, 24), (80, 21), (1, 1)))
  _ = player.screen()
  player.wait(3)
  expect player.app.round.beat == 0 and player.app.is_paused
  player.press(each("q", "Q"))
  expect player.session.has_quit()
}

test "nothing in the sidebar is cut off in the smallest window" {
  var player = Player.new(u32.max_value(), :gladiators, smallest_window)
  expect player.screen().contains("@ you  $ fare  & both  ◇ gap")
  expect not player.screen().contains("…") and player.screen().contains("q quit")
  player.press("i")
  player.wait_for_end()
  expect not player.screen().contains("…") and player.screen().contains("q quit")
  player.press("v")
  player.watch_to_end()
  expect not player.screen().contains("…") and player.screen().contains("q quit")
}

test "the game needs 76 by 22, and stays paused when the window grows back" {
  var player = Player.new(window: (76, 22))
  player.press(" ")
  player.wait(2)
  player.session.resize(each((75, 22), (76, 21)))
  expect player.screen().contains("needs a window of 76 by 22")
  player.press("i")
  player.wait(2)
  player.session.resize((76, 22))
  player.wait(2)
  expect player.app.round.beat == 2 and player.app.round.lean is none
  expect player.screen().contains("Paused.")
}

test "a window that's too small pauses the old hand" {
  var player = Player.at(:watching_old_hand, window: (75, 24))
  player.wait(2)
  player.session.resize((80, 24))
  player.wait(2)
  expect player.app.shown().beat == 0 and player.words().contains("Paused.")
}

test "the longest report, a best's closing line and the page fit the smallest window" {
  var player = Player.new(u32.max_value(), each(Tune.all), smallest_window)
  Fs.free_bytes = 0
  player.copy_old_hand()
  for (key, text) in [("", "couldn't be saved."), ("y", "Your best took"), ("b", "s to spare")] {
    player.press(key)
    player.watch_to_end()
    screen = player.screen()
    expect screen.contains(text) and screen.contains("q quit") and not screen.contains("…")
  }
}

test "a helped round's longest report fits the smallest window" {
  var player = Player.new(u32.max_value(), :gladiators, smallest_window)
  Fs.free_bytes = 0
  player.play(" ")
  player.finish_for_old_hand(100)
  screen = player.screen()
  expect screen.contains("Helped, so it isn't a best.") and screen.contains("couldn't be saved.")
  expect screen.contains("q quit") and not screen.contains("…")
}
