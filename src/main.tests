// These tests run the real main on a fake terminal. Time is simulated, so waiting takes no time.
import sockets { FakeSignals }
import system { FakeDisk, FakeEnv, FakeLog, FakeStdin, FakeStdout }
import unix { FakeProcess, FakeTerminal, OperatingSystem, SignalKind }
import ./samples { lost_round, won_round }
import ./situations { Situation, app_in }

with Env = FakeEnv.new(),
  Fs, Disk, FileInfo, FileControl = FakeDisk.new(),
  Log = FakeLog.new(),
  Process = FakeProcess.new(),
  Signals = FakeSignals.new(),
  Stdin = FakeStdin { input: [], stays_open: true },
  Stdout, Console = FakeStdout.new(),
  Terminal = FakeTerminal.new()

fn env_with(take arguments: List<Text>) -> FakeEnv { FakeEnv { vars: Map(), arguments } }

test "q quits, and the terminal is put back" {
  // If the q were lost, the program would rightly keep running.
  run_as_written()
  Stdin.after(2s, each("q", "Q"))
  expect main() == 0 and Terminal.mode is :normal
  expect Stdout.out.contains("→")
}

test "the options choose the fair and the tune"
    with Env = env_with(["--fair", "42", "--tune", "6"]) {
  run_as_written()
  Stdin.after(1s, "q")
  expect main() == 0 and Stdout.out.contains("Galop") and Stdout.out.contains("42,")
}

test "each tune's number starts that tune" {
  (number, title) = each(
    ("1", "Daisy"),
    ("2", "Seaside"),
    ("3", "Waves"),
    ("4", "Skaters"),
    ("5", "Gladiators"),
    ("6", "Galop"),
  )

  run_as_written()
  Env.arguments = ["--tune", number]
  Stdin.after(1s, "q")
  expect main() == 0 and Stdout.out.contains(title)
}

test "with no options, it's the first tune of a random fair" {
  run_as_written()
  Random.below.answer_next(4321)
  Stdin.after(1s, "q")
  expect main() == 0 and Stdout.out.contains("4321,") and Stdout.out.contains("Daisy")
}

test "a tune that the organ doesn't have is refused"
    with Env = env_with(["--tune", each("0", "7")]) {
  expect main() == 2
}

test "Ctrl-C isn't a success" {
  run_as_written()
  Stdin.after(1s, "\x03")
  expect main() == 130
}

test "the terminal is put back after SIGTERM" {
  run_as_written()  // If the signal were lost, the program would rightly keep running.
  Signals.after(1s, :term)
  _ = main()
  expect Terminal.mode is :normal and Signals.exit_signal == :term
}

test "it says so if there's no terminal" {
  Terminal.attached = false
  expect main() == 1 and Log.lines.any(line => line.contains("can't use the terminal"))
}

test "only a game with neither option goes back to the last fair, if it has a tune to win" {
  (arguments, wins, number, title) = each(
    ("", 1, "4,", "Seaside"),
    ("", 2, "4,", "Skaters"),
    ("", 6, "4321,", "Daisy"),
    ("--fair 4", 1, "4,", "Daisy"),
    ("--tune 1", 1, "4321,", "Daisy"),
  )

  run_as_written()
  var earlier = Shelf.open(:file("book"))
  for tune in Tune.all[..wins] + [Tune.waves] { _ = earlier.enter(4, tune, won_round()) }
  for seed in [u32(4), 9, 4] { _ = earlier.enter(seed, :seaside, lost_round()) }

  Env.arguments = "--book book {arguments}".words().map(word => Text(word))
  if number == "4321," { Random.below.answer_next(4321) }
  Stdin.after(1s, "q")
  expect main() == 0 and Stdout.out.contains(number) and Stdout.out.contains(title)
}

test "on every system, with any of the variables set, the book is where the README says" {
  running_on = each(OperatingSystem.all)
  Process.system.answer_next(running_on)
  for (name, folder) in [
    ("XDG_STATE_HOME", "/state"),
    ("LOCALAPPDATA", "/local"),
    ("HOME", "/ann"),
  ] {
    if each(false, true) { Env.vars[name] = folder }
  }

  expected: Str? = if Env.vars.has("XDG_STATE_HOME") {
    "/state/carousel/book"
  } else if running_on is :windows and Env.vars.has("LOCALAPPDATA") {
    "/local/carousel/book"
  } else if Env.vars.has("HOME") {
    "/ann/.local/state/carousel/book"
  } else {
    none
  }

  expect place_of_book(none).path()?.display() == expected
}

table Exit | keys: Str | signal: SignalKind? | status: u8 {
  q        | "q"       | none                | 0
  ctrl_c   | "\x03"    | none                | 130
  sigterm  | ""        | :term               | 130
  sigint   | ""        | :int                | 130
  hangup   | ""        | :hup                | 130
}

type Trouble = full_disk | no_access

fn set_trouble(trouble: Trouble?) {
  Fs.free_bytes = if trouble == :full_disk { 0 } else { 1_000_000 }
  Fs.denied = if trouble == :no_access { ["book"] } else { [] }
}

// There are few fairs and scores, so that rounds often meet. A helped round has no score.
type Few = u32 where it <= 2
data Finish { seed: Few, score: Few?, trouble: Trouble? }

test "however you leave, your bests and your last fair are in the book, or you're told" (
  finishes: List<Finish>,
  last_trouble: Trouble?,
) {
  set_time_limit(120s)
  run_as_written()
  exit = each(Exit.all)
  scores = [lost_round(), won_round(300), won_round(301)]
  var kept = Shelf.open(:file("book")), earned = Map<u32, Few>(), is_owed = false
  for finish in finishes {
    set_trouble(finish.trouble)
    if finish.score is some(score) {
      _ = kept.enter(finish.seed, :galop, scores[score])
      if earned.get(finish.seed) is not some(best) or score > best {
        earned[finish.seed] = score
        is_owed = true
      }
    } else {
      _ = kept.enter(finish.seed, :galop, none)
    }

    if finish.trouble is none { is_owed = false }
  }

  set_trouble(last_trouble)
  changes = Fs.changes_tried
  if exit.signal is some(signal) {
    Signals.after(50ms, signal)
  } else {
    Stdin.after(50ms, exit.keys)
  }

  var app = App.new(4, :daisy_bell, kept)
  status = play(edit app)
  expect Terminal.mode is :normal and Signals.exit_signal == exit.signal
  if is_owed and last_trouble is not none {
    expect Log.lines == ["carousel: the book couldn't be saved"]
    expect status == if exit is :q { 1 } else { exit.status }
    return
  }

  expect Log.lines.is_empty() and status == exit.status
  expect is_owed or Fs.changes_tried == changes
  set_trouble(none)
  saved = Shelf.open(:file("book")).book
  expect saved.bests.size == earned.size
  for seed, score in earned { expect saved.best(seed, :galop) == scores[score] }
  if is_owed { expect saved.last_fair == finishes.last()?.seed }
}

test "however the game is suspended, and whatever it shows, it comes back just so, and paused" {
  set_time_limit(120s)
  run_as_written()
  before = app_in(each(Situation.all))

  // A game that another program has stopped is told only that it may go on.
  if each(false, true) { Signals.after(50ms, :cont) } else { Stdin.after(50ms, "\x1a") }
  Stdin.after(2s, "q")
  var app = copy before
  expect play(edit app) == 0
  (now, then) = (app.shown(), before.shown())
  expect (now.beat, now.spot, now.paid_at) == (then.beat, then.spot, then.paid_at)
  expect (now.lean, now.leaned) == (then.lean, then.leaned)
  expect app.is_paused and app.watching?.hand == before.watching?.hand
  expect (app.entry, app.page) == (before.entry, before.page)
  expect app.is_just_taken_over == before.is_just_taken_over
}
