// The picture as it's drawn in a game. picture.tests checks the picture by itself.
import system { FakeDisk }
import ./fair { Ring, Way }
import ./picture { Mark }
import ./player { Player, down, smallest_window, up }

with Fs, Disk, FileInfo, FileControl = FakeDisk.new()

test "the screen follows the player's round, from the first beat to a win" {
  var player = Player.new(each(1, 2, 3), :waves)
  while not player.app.round.is_over() {
    player.app.steer(player.app.round.level.route[player.app.round.beat])
    round = player.app.round
    if round.beat % 5 == 0 {
      player.expect_live(round)
      expect player.words().contains(match (round.lean, round.awaited_gap()) {
        (some(:inward), some(gap)) => "Stepping inward at the {gap.hour} o'clock gap."
        (some(:outward), some(gap)) => "Stepping outward at the {gap.hour} o'clock gap."
        else => "Riding the {round.spot.ring.title}."
      })
    }

    player.app.tick()
  }

  worst = player.app.round.waits.worst() else panic("there was a wait")
  player.expect_picture(copy player.app.round, Mark { gap: worst.gap, reason: :reported })
  (inner, outer) = (Ring.all[Int(worst.gap.railing)], Ring.all[Int(worst.gap.railing) + 1])
  expect player.words().contains(
    "Every fare! You collected 18 fares. A new best! Most time lost waiting"
      + " {worst.beats / 10}.{worst.beats % 10} s at the {worst.gap.hour} o'clock gap"
      + " between the {inner.title} and the {outer.title}, marked ◆."
  )
}

test "a rider who stops next to the costliest crossing doesn't hide its mark" {
  var player = Player.new(5, :galop, smallest_window)
  while not player.app.round.is_over() {
    beat = player.app.round.beat
    if beat % 30 == 0 {
      player.app.steer(if beat % 7 < 5 { Way.inward } else { Way.outward })
    }

    player.app.tick()
  }

  // One mark is in the picture, and one in the words.
  expect player.screen().count("◆") == 2
}

test "the picture beside the report shows an unpaid rider in the collector's cell" {
  var player = Player.new(151, :galop)
  player.press(up)
  player.wait_for_end()
  expect player.screen().contains("Fares  14 of 32")
  drawn = player.picture()
  expect (drawn.count("$"), drawn.count("&"), drawn.count("@")) == (17, 1, 0)
  expect player.frame().runs().any(line => {
    line.any(run => run.text == "&" and run.style == picture.collector_style)
  })
}

test "a best's closing screen shows a rider who stopped at the gap that it was heading for" {
  var player = Player.new(402, :galop, smallest_window)
  player.press(up)
  for tenths in [350, 300, 200, 150] { player.press_at(tenths, up) }
  player.press_at(10, down)
  player.wait_for_end()
  report = player.screen()
  marked = player.picture()
  expect report.contains("You collected 26 fares.")
  expect (marked.count("$"), marked.count("◆")) == (5, 1)

  player.press("y")
  player.watch_to_end()
  expect player.screen().contains("Your best took 26 fares.")
  expect player.picture().count("$") == 6
  player.press("y")
  expect player.screen() == report
}
