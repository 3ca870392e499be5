// The report on a finished round, and the waits that it adds up.
import system { FakeDisk }
import ./fair { Gap }
import ./player { Player, down, up }

with Fs, Disk, FileInfo, FileControl = FakeDisk.new()

test "the README's first round ends with the report that it shows" {
  var player = Player.new(4, :galop)
  player.press_at(350, up)
  player.wait_for_end()
  expect player.sidebar()[4..16].join("\n") == """
    Fares  14 of 32
    Organ  0.0 s
    ····························
    Best   14 of 32
    The tune is over.
    You collected 14 fares.
    A new best!

    Most time lost waiting
    1.0 s at the 1 o'clock gap
    between the Gondolas and the
    Gallopers, marked ◆.
    """
}

test "the report gives the fares, and names and marks the costliest crossing" {
  var player = Player.new()
  player.press("i")
  player.wait_for_end()
  worst = player.app.round.waits.worst() else panic("there was a wait")
  expect player.words()
    .contains("The tune is over. You collected {player.app.round.fares()} fares.")
  expect player.words().contains(
    "{worst.beats / 10}.{worst.beats % 10} s at the {worst.gap.hour} o'clock gap"
      + " between the Gondolas and the Gallopers"
  )

  // One mark is in the picture, and one in the words.
  expect player.screen().count("◆") == 2
}

test "a collector who never crosses has no crossing to blame" {
  var player = Player.new()
  player.press(" ")
  player.wait_for_end()
  expect player.words().contains("No time was lost") and not player.screen().contains("◆")
}

test "the report calls the gap at the top 12 o'clock" {
  // This fair has a gap at the start. The collector lets it go, and steps in when it's next beside
  // them.
  var player = Player.new(4, :daisy_bell)
  player.app.steer(none)
  for _ in 0..20 { player.app.tick() }
  while player.app.round.level.fair.gap_beside(player.app.round.spot, :inward)?.hour != 12 {
    expect not player.app.round.is_over()
    player.app.tick()
  }

  player.app.steer(:inward)
  player.wait_for_end()
  expect player.words().contains("at the 12 o'clock gap between the Gondolas and the Gallopers")
}

test "a wait begins at the key or at the last fare, whichever is earlier" {
  // There's a fare at 32.1.
  (tenths, wait) = each((326, "4.6 s at the 8 o'clock"), (236, "8.6 s at the 11 o'clock"))
  var player = Player.new(226, :galop)
  player.press(" ")
  player.press_at(tenths, up)
  player.expect_report(wait)
}

test "fares taken while leaning don't shorten a wait, and nor does holding the key" {
  var player = Player.new(226, :galop)
  player.press_at(396, up)
  is_held = each(false, true)
  if is_held {
    for tenths in reverse 346..396 { player.press_at(tenths, up) }
  }

  player.expect_report("5.6 s at the 4 o'clock")
  expect player.words().contains("You collected 19 fares.")
}

test "a fare doesn't shorten a wait that the tune cuts short" {
  var player = Player.new(3, :galop)
  player.press(" ")
  player.press_at(87, up)
  player.press_at(37, up)
  player.expect_report("35.1 s at the 7 o'clock")
  expect player.app.round.waits.lost.get(Gap { railing: :fourth, hour: 11 }) == 37
}

test "paused time is no part of a wait" {
  var player = Player.new(226, :galop)
  player.press(up)
  player.press_at(376, "p")
  player.wait(20)
  player.press(each("p", up))
  player.expect_report("5.6 s at the 4 o'clock")
}

test "asking that was withdrawn no longer counts" {
  var player = Player.new(226, :galop)
  player.press(up)
  player.press_at(376, each(" ", down))
  player.press_at(356, up)
  player.expect_report("1.6 s at the 4 o'clock")
}
