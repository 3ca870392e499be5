// The sidebar while a round is played. The report has its own tests, in report.tests.
import system { FakeDisk }
import ./player { Player }
import ./situations { Situation }

with Fs, Disk, FileInfo, FileControl = FakeDisk.new()

test "the scoreboard counts the fares and the time that's left" {
  var player = Player.new()

  // The legend has one $ too.
  expect player.screen().contains("Fares  0 of 10") and player.screen().count("$") == 10 + 1
  player.press(" ")
  while player.app.round.fares() == 0 { player.wait(1) }
  expect player.screen().contains("Fares  1 of 10") and player.screen().count("$") == 9 + 1
  tenths = player.app.round.level.beats() - player.app.round.beat
  expect player.screen().contains("Organ  {tenths / 10}.{tenths % 10} s")
}

test "the organ's bar turns red for the last five seconds" {
  var player = Player.new()
  player.press(" ")
  (beats_left, color) = each((51, tui.Color.numbered(120)), (50, tui.Color.numbered(203)))
  while player.app.round.level.beats() - player.app.round.beat > beats_left { player.app.tick() }
  expect player.frame().runs()[6].any(run => run.text.contains("♪") and run.style.color == color)
}

test "the sidebar ends with the keys that are of use" {
  (situation, help) = each(
    (
      Situation.riding,
      "@ you $ fare & both ◇ gap ↑ in ↓ out Space stay p pause r restart b book q quit",
    ),
    (
      Situation.just_taken_over,
      "@ you $ fare & both ◇ gap ↑ in ↓ out Space stay p pause r restart b book q quit",
    ),
    (
      Situation.reporting,
      "v watch the old hand do it y watch your best n next tune b book r try again q quit",
    ),
    (
      Situation.watching_old_hand,
      "p pause t take over v or y back to your report n next tune b book r try again q quit",
    ),
    (
      Situation.watching_best,
      "p pause t take over v or y back to your report n next tune b book r try again q quit",
    ),
    (
      Situation.reading_book,
      "← lower fair → higher fair 1 to 6 play that tune b close the book q quit",
    ),
    (
      Situation.old_hand_paused,
      "p pause t take over v or y back to your report n next tune b book r try again q quit",
    ),
  )

  var player = Player.at(situation)
  expect player.words().ends_with(help)
}

table Keystroke  | bytes: Str {
  inward         | "i"
  outward        | "o"
  stay           | " "
  pause          | "p"
  retry          | "r"
  watch_old_hand | "v"
  watch_best     | "y"
  take_over      | "t"
  book           | "b"
}

type Extent = Int where 0 <= it <= 100
type Happening = press(Keystroke) | ride(u8) | resize(Extent, Extent)

test "whatever happens, the scoreboard is true" (happenings: List<Happening>) {
  var player = Player.new(1, :galop)
  for happening in happenings.first_items(20) {
    match happening {
      :press(key) => player.session.send_keys(key.bytes)
      :ride(beats) => for _ in 0..beats { player.app.tick() }
      :resize(columns, rows) => player.session.resize((columns + 40, rows))
    }

    screen = player.screen()
    paid = player.app.shown().paid_at.count(beat => beat is not none)
    expect screen.contains("Fares  {paid} of 32") or not screen.contains("CAROUSEL")
  }
}
