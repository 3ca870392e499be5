// These tests run whole games, each as a process of its own, on one simulated machine.
import tasks
import extra/tui
import server/scenarios { HostProcess, main_host, read_file_bytes, start_command, write_file }
import ./main as carousel
import ./player { smallest_window, up }

fn on_machine(variables: [Str] = ["HOME=/home/ann"], scene: fn()) {
  run_as_written()
  scenarios.run(carousel.main, autostart: false, settings: variables, scene)
}

fn screen(game: HostProcess) -> Text {
  var pane = tui.Pane.new(80, 24, 0)
  _ = pane.push(game.terminal_output().bytes)
  pane.frame(0).text()
}

// Reading a screen is slow, so this looks only once.
fn wait_for(game: HostProcess, time: Duration, expected: Str) {
  _ = tasks.sleep(time)
  expect screen(game).contains(expected)
}

fn press(game: HostProcess, keys: Str, expected: Str) {
  game.type_text(keys)
  wait_for(game, 100ms, expected)
}

fn start_game(arguments: Str) -> HostProcess {
  game = start_command(arguments, has_terminal: true)
  wait_for(game, 100ms, "start the organ")
  game
}

fn start_in_smallest_window(arguments: Str) -> HostProcess {
  game = start_command(arguments, has_terminal: true)
  game.resize(smallest_window.0, smallest_window.1)
  wait_for(game, 100ms, "start the organ")
  game
}

fn expect_screen(game: HostProcess, texts: [Str], without: [Str] = []) {
  shown = screen(game)
  for text in texts { expect shown.contains(text) }
  for text in without { expect not shown.contains(text) }
}

// Plays a tune of this length with one key, until its report shows.
fn play(game: HostProcess, key: Str, length: Duration, fares: Int) {
  game.type_text(key)
  wait_for(game, length + 100ms, "You collected {fares} fares.")
}

fn quit(game: HostProcess) {
  game.type_text("q")
  expect game.wait_for_exit(1s) == 0
}

test "a fair that's out of range or isn't a number is refused, before the screen is taken"
    with scenarios {
  (number, complaint) = each(
    ("4294967296", "must be from 0 to 4294967295"),
    ("-1", "must be from 0 to 4294967295"),
    ("four", "has to be an integer"),
  )

  on_machine(() => {
    game = start_command("--fair {number}", has_terminal: true)
    expect game.wait_for_exit(1s) == 2
    expect game.terminal_output().lines() == ["carousel: --fair {complaint} (see --help)"]
    expect main_host().edit_disk(disk => disk.changes_tried) == 0
  })
}

test "the highest fair can be asked for" with scenarios {
  on_machine(() => {
    game = start_in_smallest_window("--fair 4294967295 --tune 6")
    expect_screen(game, ["Fair 4294967295, tune 6 of 6"])
  })
}

test "the book is kept in the user's folder for state, from the end of the first round"
    with scenarios {
  set_time_limit(120s)
  (variable, arguments, path) = each(
    ("TERM=xterm", "", "/home/ann/.local/state/carousel/book"),
    ("XDG_STATE_HOME=/state", "", "/state/carousel/book"),
    ("XDG_STATE_HOME=/state", " --book mine", "mine"),
  )

  on_machine(["HOME=/home/ann", variable], () => {
    game = start_game("--fair 4 --tune 6" + arguments)
    expect read_file_bytes(path) is none
    play(game, " ", 35s, fares: 7)
    expect read_file_bytes(path) is not none
  })
}

test "a damaged or unreadable book is named and left alone, before the screen is taken"
    with scenarios {
  set_time_limit(120s)
  on_machine(() => {
    play(start_game("--fair 4 --tune 6 --book whole"), " ", 35s, fares: 7)
    whole = read_file_bytes("whole") else panic("it was saved")
    write_file("greeting", "hello")
    write_file("half", whole[..whole.size / 2])
    write_file("drawer/file", "")
    for name in ["greeting", "half", "drawer"] {
      before = read_file_bytes(name)
      game = start_command("--book {name}", has_terminal: true)
      expect game.wait_for_exit(1s) == 1 and read_file_bytes(name) == before
      said = game.terminal_output()
      expect said.contains(name) and said.lines().size == 1 and not said.contains("\x1b")
    }
  })
}

test "three games share a book, and a kill loses nothing" with scenarios {
  set_time_limit(120s)
  on_machine(() => {
    first = start_game("--fair 4 --tune 6")
    second = start_game("--fair 4 --tune 6")
    third = start_game("--fair 4 --tune 1")
    play(first, up, 35s, fares: 14)
    first.signal(:kill)

    third.type_text(" ")
    play(second, " ", 35s, fares: 7)
    expect screen(second).contains("Best   14 of 32") and not screen(second).contains("A new best!")
    second.type_text("q")
    wait_for(third, 30s, "You collected 3 fares.")
    press(start_game(""), "b", "Evening: 17 fares")
  })
}

test "a game sees another's best only once its own next round ends" with scenarios {
  set_time_limit(120s)
  on_machine(() => {
    first = start_in_smallest_window("--fair 4 --tune 6")
    play(first, " ", 35s, fares: 7)
    second = start_in_smallest_window("--fair 4 --tune 6")
    play(second, up, 35s, fares: 14)
    quit(second)

    press(first, "b", "Evening: 7 fares")
    expect_screen(first, ["7 of 32"])
    first.type_text("by")
    wait_for(first, 35.1s, "Your best took 7 fares.")
    play(first, "r ", 35s, fares: 7)
    expect_screen(first, ["Best   14 of 32"], without: ["A new best!"])
  })
}

test "a helped round takes the last fair back from another game" with scenarios {
  set_time_limit(120s)
  on_machine(() => {
    first = start_in_smallest_window("--fair 4 --tune 6")
    play(first, " ", 35s, fares: 7)
    second = start_in_smallest_window("--fair 226 --tune 6")
    second.type_text(" ")
    wait_for(second, 40s, "You collected")
    quit(second)
    expect_screen(start_in_smallest_window(""), ["Fair 226, tune 1 of 6"])

    // The keys come halfway between two beats.
    _ = tasks.sleep(50ms)
    first.type_text("v")
    wait_for(first, 33.7s, "Organ  1.3 s")
    play(first, "tp", 1.3s, fares: 32)
    expect_screen(first, ["Helped, so it isn't a best.", "Best   7 of 32"])
    quit(first)
    expect_screen(start_in_smallest_window(""), ["Fair 4, tune 1 of 6"])
  })
}

// Takes 14 fares while the book's folder is missing.
fn game_with_unsaved_best() -> HostProcess {
  game = start_game("--fair 4 --tune 6 --book m/book")
  game.type_text(up)
  wait_for(game, 35.1s, "The book couldn't be saved.")
  game
}

// What's left on the terminal once the game has given it back.
fn last_words(game: HostProcess) -> Text {
  (_, after) = game.terminal_output().cut_text("\x1b[?1049l")
  var pane = tui.Pane.new(80, 24, 0)
  _ = pane.push((after else panic("it didn't give the terminal back")).bytes)
  pane.frame(0).text().trim()
}

test "leaving saves a best whose folder has been made since" with scenarios {
  set_time_limit(120s)
  (key, status) = each(("q", 0), ("\x03", 130))
  on_machine(() => {
    game = game_with_unsaved_best()
    write_file("m/other", "")
    game.type_text(key)
    expect game.wait_for_exit(1s) == status and last_words(game) == ""
    expect screen(start_game("--fair 4 --tune 6 --book m/book")).contains("Best   14 of 32")
  })
}

test "leaving says so if a best still can't be saved" with scenarios {
  set_time_limit(120s)
  has_empty_book = each(false, true)
  on_machine(() => {
    game = game_with_unsaved_best()
    if has_empty_book { write_file("m/book", "") }
    game.type_text("q")
    expect game.wait_for_exit(1s) == 1
    expect last_words(game) == "carousel: the book couldn't be saved"
    expect read_file_bytes("m/book")?.size == if has_empty_book { some(0) } else { none }
    expect main_host().edit_disk(disk => disk.is_folder("m")) == has_empty_book
  })
}

test "with no home folder, a best lasts for the game, and leaving says that it's unsaved"
    with scenarios {
  set_time_limit(120s)
  on_machine([], () => {
    game = start_in_smallest_window("--fair 4 --tune 6")
    play(game, up, 35s, fares: 14)
    expect_screen(game, ["A new best!", "The book couldn't be saved."])
    play(game, "r ", 35s, fares: 7)
    expect_screen(game, ["Best   14 of 32", "The book couldn't be saved."], without: [
      "A new best!",
    ])
    game.type_text("q")
    expect game.wait_for_exit(1s) == 1
    expect last_words(game) == "carousel: the book couldn't be saved"
    expect main_host().edit_disk(disk => disk.changes_tried) == 0
  })
}

test "leaving in the middle of the first round writes nothing and says nothing" with scenarios {
  on_machine(() => {
    game = start_game("--fair 4 --tune 6" + each("", " --book m/book"))
    game.type_text(up)
    wait_for(game, 4.05s, "Fares  4 of 32")
    game.type_text("q")
    expect game.wait_for_exit(1s) == 0 and last_words(game) == ""
    expect main_host().edit_disk(disk => disk.changes_tried) == 0
  })
}

// The simulated machine resumes a suspended program by itself, after a second.
fn expect_after_ctrl_z(game: HostProcess, texts: [Str]) {
  game.type_text("\x1a")
  _ = tasks.sleep(3s)
  expect_screen(game, texts)
}

test "after Ctrl-Z, my round and the old hand come back paused where they were" with scenarios {
  set_time_limit(120s)
  on_machine(() => {
    game = start_game("--fair 4 --tune 6")
    _ = tasks.sleep(50ms)
    game.type_text(up)
    wait_for(game, 4s, "Organ  31.0 s")
    expect_after_ctrl_z(game, ["Organ  31.0 s", "Fares  4 of 32", "@ Gondolas", "Paused."])
    play(game, "p", 31s, fares: 14)
    expect screen(game).contains("1.0 s at the 1 o'clock gap")

    game.type_text("v")
    wait_for(game, 5s, "Organ  30.0 s")
    expect_after_ctrl_z(game, ["Organ  30.0 s", "Paused."])
    game.type_text("p")
    wait_for(game, 30s, "with 1.0 s to spare.")
  })
}
