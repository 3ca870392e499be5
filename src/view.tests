// The size of the window.
import system { FakeDisk }
import ./player { Player, smallest_window, up }

with Fs, Disk, FileInfo, FileControl = FakeDisk.new()

test "a window that's too small pauses the game, and can still be quit" {
  var player = Player.new()
  player.press(" ")
  player.session.resize(each((75, 24), (80, 21), (1, 1)))
  _ = player.screen()
  player.wait(3)
  expect player.app.round.beat == 0 and player.app.is_paused
  player.press(each("q", "Q"))
  expect player.session.has_quit()
}

test "the game needs 76 by 22, and stays paused when the window grows back" {
  var player = Player.new(window: (76, 22))
  player.press(" ")
  player.wait(2)
  player.session.resize(each((75, 22), (76, 21)))
  expect player.screen().contains("needs a window of 76 by 22")
  player.press("i")
  player.wait(2)
  player.session.resize((76, 22))
  player.wait(2)
  expect player.app.round.beat == 2 and player.app.round.lean is none
  expect player.screen().contains("Paused.")
}

test "a window that's too small pauses the old hand" {
  var player = Player.at(:watching_old_hand, window: (75, 24))
  player.wait(2)
  player.session.resize((80, 24))
  player.wait(2)
  expect player.app.shown().beat == 0 and player.words().contains("Paused.")
}

// A line that's too long would end in "…", and a screen that's too tall would lose its last keys.
fn expect_uncut(screen: Str, texts: [Str]) {
  for text in texts { expect screen.contains(text) }
  expect screen.contains("q quit") and not screen.contains("…")
}

test "nothing is cut off in the smallest window" {
  var player = Player.new(u32.max_value(), each(Tune.all), smallest_window)
  expect_uncut(player.screen(), ["@ you  $ fare  & both  ◇ gap"])
  player.play(up)
  expect_uncut(player.screen(), ["A new best!"])

  // A report is longest when the book can't be saved.
  Fs.denied = ["book"]
  player.finish_for_old_hand(100)
  expect_uncut(player.screen(), ["Helped, so it isn't a best.", "couldn't be saved."])
  player.press("r")
  player.copy_old_hand()
  expect_uncut(player.screen(), ["A new best!", "couldn't be saved."])

  for (key, closing_line) in [("v", "The old hand took"), ("y", "Your best took")] {
    player.press(key)
    expect_uncut(player.screen(), ["t take over"])
    player.watch_to_end()
    expect_uncut(player.screen(), [closing_line])
    player.press(key)
  }

  player.press("b")
  expect_uncut(player.screen(), ["THE TAKINGS BOOK", "s to spare"])
}
