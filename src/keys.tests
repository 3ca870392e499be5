// What each key does.
import system { FakeDisk }
import ./app { App }
import ./designer { Tune }
import ./player { Player, down, left, right, summary, up }
import ./situations { Situation, app_in }

with Fs, Disk, FileInfo, FileControl = FakeDisk.new()

test "the rides wait for a key, and then turn as time passes" {
  var player = Player.new()
  player.wait(5)
  expect player.app.round.beat == 0 and player.screen().contains("start the organ")
  player.press(" ")
  before = player.screen()
  player.wait(1)
  expect player.app.round.beat == 1 and before.contains("→") and player.screen() != before
}

test "a key lights the next gap, and the collector steps through it" {
  var player = Player.new()
  player.press(each(up, "w", "i"))
  expect player.screen().contains("◆")
  player.wait(100)
  expect player.app.round.spot.ring == :gondolas and not player.screen().contains("◆")
}

test "a key steps the collector back out" {
  var player = Player.new()
  player.press("i")
  while player.app.round.spot.ring == :gallopers { player.app.tick() }
  player.press(each(down, "s", "o"))
  expect player.words().contains("Stepping outward at the")
  while player.app.round.spot.ring == :gondolas and not player.app.round.is_over() {
    player.app.tick()
  }

  expect player.app.round.spot.ring == :gallopers
}

test "p holds the tune, and r starts the same level again" {
  var player = Player.new()
  first_screen = player.screen()
  player.press("i")
  player.wait(3)
  player.press("p")
  player.wait(3)
  expect player.app.round.beat == 3 and player.screen().contains("Paused")
  player.press("p")
  player.wait(1)
  expect player.app.round.beat == 4
  player.press("r")
  expect player.screen() == first_screen
}

test "n or Enter goes on once a tune is over, and after the last one to the next fair" {
  var player = Player.new()
  key = each("n", "\r")
  player.press(key)
  expect player.words().contains("Fair 1, tune 1 of 6 Daisy Bell")
  for number in 1..=6 {
    expect player.words().contains("Fair 1, tune {number} of 6") and player.app.is_paused
    player.press(" ")
    player.wait_for_end()
    _ = player.screen()
    player.press(key)
  }

  expect player.words().contains("Fair 2, tune 1 of 6")
}

test "the game can be played with Caps Lock on" {
  var player = Player.new()
  first_screen = player.screen()
  player.press("W")
  player.wait(1)
  expect player.app.round.beat == 1 and player.words().contains("Stepping inward")
  player.press("P")
  player.wait(1)
  expect player.app.round.beat == 1 and player.words().contains("Paused.")
  player.press("R")
  expect player.screen() == first_screen
}

// This is the README's table of keys. What each of these calls does is claimed in app.stet.
fn after_key(take app: App, key: Str) -> App {
  if app.page is not none {
    match key {
      player.left => app.turn_page(:lower)
      player.right => app.turn_page(:higher)
      "b" => app.close_book()
      else => if key.to_int() is some(number) and 1 <= number <= 6 {
        app.choose_tune(Tune.all[number - 1])
      }
    }

    return app
  }

  match key {
    player.up | "w" | "i" => app.steer(:inward)
    player.down | "s" | "o" => app.steer(:outward)
    " " => app.steer(none)
    "p" => app.set_paused(not app.is_paused)
    "r" => app.retry()
    "b" => app.open_book()
    "v" => app.toggle_watching(:old_hand)
    "y" => app.toggle_watching(:your_best)
    "t" => app.take_over()
    "n" | "\r" => app.next_tune()
    else => {}
  }

  app
}

test "every key does what the README says, and no other key does anything" {
  set_time_limit(120s)
  before = app_in(each(Situation.all))
  printable = List.filled_by(95, index => "{Char(u8(' ' + index))}")
  for key in printable + [up, down, right, left, "\r", "\t", "\x7f"] {
    var player = Player.of(before)
    player.press(key)
    small = if key.size == 1 { key.lower_ascii() } else { key }
    expect (key, summary(player.app)) == (key, summary(after_key(before, small)))
    expect (key, player.session.has_quit()) == (key, small == "q")
  }
}
