import io
import system { FakeDisk }
import ./app { Hand }
import ./fair { Gap }
import ./player { Player, down, smallest_window, up }
import ./round { Round }
import ./samples { Move }
import ./shelf { Shelf }

with Fs, Disk, FileInfo, FileControl = FakeDisk.new()

test "a window that's too small pauses the game, and can still be quit" {
  var player = Player.new()
  player.press(" ")
  player.session.resize(each((75, 24), (80, 21), (1, 1)))
  _ = player.screen()
  player.wait(3)
  expect player.app.round.beat == 0 and player.app.is_paused
  player.press(each("q", "Q"))
  expect player.session.has_quit()
}

test "nothing in the sidebar is cut off in the smallest window" {
  var player = Player.new(u32.max_value(), :gladiators, smallest_window)
  expect player.screen().contains("@ you  $ fare  & both  ◇ gap")
  expect not player.screen().contains("…") and player.screen().contains("q quit")
  player.press("i")
  player.wait_for_end()
  expect not player.screen().contains("…") and player.screen().contains("q quit")
  player.press("v")
  player.watch_to_end()
  expect not player.screen().contains("…") and player.screen().contains("q quit")
}

test "the game needs 76 by 22, and stays paused when the window grows back" {
  var player = Player.new(window: (76, 22))
  player.press(" ")
  player.wait(2)
  player.session.resize(each((75, 22), (76, 21)))
  expect player.screen().contains("needs a window of 76 by 22")
  player.press("i")
  player.wait(2)
  player.session.resize((76, 22))
  player.wait(2)
  expect player.app.round.beat == 2 and player.app.round.lean is none
  expect player.screen().contains("Paused.")
}

test "a window that's too small pauses the old hand" {
  var player = Player.at(:watching_old_hand, window: (75, 24))
  player.wait(2)
  player.session.resize((80, 24))
  player.wait(2)
  expect player.app.shown().beat == 0 and player.words().contains("Paused.")
}

test "the longest report, a best's closing line and the page fit the smallest window" {
  var player = Player.new(u32.max_value(), each(Tune.all), smallest_window)
  Fs.free_bytes = 0
  player.copy_old_hand()
  for (key, text) in [("", "couldn't be saved."), ("y", "Your best took"), ("b", "s to spare")] {
    player.press(key)
    player.watch_to_end()
    screen = player.screen()
    expect screen.contains(text) and screen.contains("q quit") and not screen.contains("…")
  }
}

fn after_slow_win() -> Player {
  var player = Player.new(4, :daisy_bell)
  player.play_inward_at([550, 500, 400, 200, 150])
  player.expect_best("all, 12.9 s to spare", is_new: true)
  player
}

test "t takes over a paused best, and the report covers the whole tune" {
  var player = Player.new(4, :galop)
  player.play(up)
  player.press("y")
  player.press_at(310, "p")
  seen = (player.picture(), copy player.sidebar()[..15])
  player.press("t")
  player.wait(5)
  expect (player.picture(), copy player.sidebar()[..15]) == seen
  expect player.words().contains("Organ 31.0 s") and player.sidebar()[15] == "Your turn."
  player.expect_standing("Gondolas", 4)
  player.press("p")
  player.press_at(200, "p")
  expect player.sidebar()[15] == "Paused."
  player.press("p")
  player.expect_report("1.0 s at the 1 o'clock")
  expect player.words().contains("You collected 14 fares.")
  player.expect_best("14 of 32", is_new: false)
}

test "a best that's taken over and bettered is a new best, which plays from the top" {
  var player = after_slow_win()
  player.press("y")
  player.press_at(320, "T")
  player.expect_standing("Cockerels", 8)
  player.press("p")
  player.press_at(300, up)
  player.press_at(200, up)
  player.wait_for_end()
  expect player.words().contains(
    "You collected 10 fares. A new best! Most time lost waiting"
      + " 3.9 s at the 8 o'clock gap between the Teacups and the Swans"
  )

  player.expect_best("all, 17.3 s to spare", is_new: true)

  player = Player.new(4, :daisy_bell)
  player.play(" ")
  player.press("y")
  expect player.words().contains("Organ 59.0 s")
  player.watch_to_end()
  expect player.words().contains("Your best took every fare, with 17.3 s to spare.")
}

test "a step that was asked for before taking over stands, and can be withdrawn" {
  var player = after_slow_win()
  for (key, ride, fares) in [("p", "Cockerels", 9), (" ", "Dragons", 7)] {
    player.press("y")
    player.press_at(390, "t")
    player.expect_standing("Dragons", 7)
    gap = Gap { railing: :third, hour: 8 }
    player.expect_picture(copy player.app.round, Mark { gap, reason: :awaited })
    player.press(key)
    player.wait_for_end()
    expect player.app.round.spot.ring.title == ride
    expect player.words().contains("You collected {fares} fares.")
    player.expect_best("all, 12.9 s to spare", is_new: false)
  }
}

test "it stays your turn through the book, idle keys and a small window, and r restarts" {
  var player = after_slow_win()
  changes = Fs.changes_tried
  player.press("y")
  player.press_at(320, "T")
  held = player.screen()
  expect held.contains("Organ  32.0 s") and held.contains("Your turn.")
  for keys in ["bb", "v", "y", "n", "t"] {
    player.press(keys)
    player.wait(2)
    expect player.screen() == held
  }

  player.session.resize((75, 24))
  player.wait(2)
  player.session.resize((80, 24))
  expect player.screen() == held

  player.press("r")
  player.wait(2)
  expect player.words().contains("Fares 0 of 10 Organ 59.0 s")
  expect player.words().contains("start the organ") and Fs.changes_tried == changes
  player.expect_best("all, 12.9 s to spare", is_new: false)
}

test "it's your turn only until p or a steering key first lets the round go on" {
  var player = Player.at(:just_taken_over)
  expect player.sidebar()[15] == "Your turn."
  player.press(each("p", " ", up, down))
  player.wait(1)
  player.press("p")
  expect player.app.round.beat == 1 and player.sidebar()[15] == "Paused."
}

test "t takes over from the old hand, which steers no more" {
  var player = after_slow_win()
  player.press("v")
  player.press_at(400, "t")
  player.expect_standing("Cockerels", 7)
  player.press(" ")
  player.wait_for_end()
  expect player.words().contains(
    "You collected 9 fares. Most time lost waiting"
      + " 4.1 s at the 5 o'clock gap between the Cockerels and the Dragons"
  )

  player.expect_best("all, 12.9 s to spare", is_new: false)
}

test "t is listed, and works, only while a watched round is on the screen and hasn't ended" {
  var player = Player.new(4, :galop, smallest_window)
  for key in [" ", "p", "p"] {
    player.expect_no_taking_over()
    player.press(key)
    player.wait(2)
  }

  player.wait_for_end()
  player.expect_no_taking_over()
  player.press(each("v", "y"))
  screen = player.screen()
  expect screen.contains("t take over") and screen.contains("q quit") and not screen.contains("…")
  player.press("b")
  player.expect_no_taking_over()
  player.press("b")
  expect player.app.demonstration is not none and player.screen().contains("Paused.")
  player.press("p")
  player.watch_to_end()
  player.expect_no_taking_over()
}

test "a round isn't a best if the old hand played any beat of it" {
  var player = Player.new(4, :galop)
  player.play(" ")

  // The old hand's last fare comes with its 340th beat.
  player.finish_for_old_hand(each(1, 339))
  expect player.words().contains("You collected 32 fares. Helped, so it isn't a best. Most time")
  player.expect_best("7 of 32", is_new: false)
  var later = Player.new(4, :galop)
  later.expect_best("7 of 32", is_new: false)
}

test "after a helped round, one that's all your own can be a best" {
  var player = Player.new(4, :galop)
  player.play(" ")
  player.finish_for_old_hand(100)
  player.press(each("r", "yt", "vt", "b6"))
  player.copy_old_hand()
  player.expect_best("all, 1.0 s to spare", is_new: true)
  expect not player.words().contains("Helped")
}

test "if the book is deleted during a helped round, there's no best to watch" {
  var player = Player.new(4, :galop)
  player.play(" ")
  io.remove("book")
  player.finish_for_old_hand(100)
  player.expect_best("none yet", is_new: false)
  report = player.screen()
  player.press("y")
  player.wait(2)
  expect player.screen() == report and not report.contains("y watch")
}

test "a helped round's longest report fits the smallest window" {
  var player = Player.new(u32.max_value(), :gladiators, smallest_window)
  Fs.free_bytes = 0
  player.play(" ")
  player.finish_for_old_hand(100)
  screen = player.screen()
  expect screen.contains("Helped, so it isn't a best.") and screen.contains("couldn't be saved.")
  expect screen.contains("q quit") and not screen.contains("…")
}

test "taking over at any beat, and steering the same way, gives the watched round" (
  moves: List<Move>,
  hand: Hand,
  moment: u16,
) {
  var app = App.new(4, :galop, Shelf.open(:nowhere))
  for move in moves {
    app.steer(move.way)
    for _ in 0..move.beats { app.tick() }
  }

  app.set_paused(false)
  while not app.round.is_over() { app.tick() }
  var watched = if hand is :your_best { copy app.round } else { Round.new(app.round.level) }
  while not watched.is_over() { watched.follow_route() }

  app.toggle_demonstration(hand)
  for _ in 0..moment % watched.beat { app.tick() }
  app.take_over()
  expect app.round.beat == moment % watched.beat
  while not app.round.is_over() {
    app.steer(watched.leans[app.round.beat])
    app.tick()
  }

  expect app.round.leans == watched.leans and app.round.paid_at == watched.paid_at
  expect (app.round.beat, app.round.spot) == (watched.beat, watched.spot)
}
