// A player at the game's screen, with no terminal. The tests of each subject share these helpers.
import extra/term_ui as ui
import extra/tui
import ./app { App, Hand }
import ./designer { Tune }
import ./fair { Ring, Seat, Way }
import ./picture { Mark }
import ./round { Round }
import ./situations { Situation, app_in, new_app }
import ./view

pub const up = "\x1b[A"
pub const down = "\x1b[B"
pub const right = "\x1b[C"
pub const left = "\x1b[D"

pub const usual_window = (80, 24)
pub const smallest_window = (76, 22)

// The sidebar and its margins take this many columns on the right, and the picture has the rest.
const beside_picture = 31

pub type Player { pub app: App, pub session: ui.Session }

pub fn Player.new(
  seed: u32 = 1,
  tune: Tune = :daisy_bell,
  window: (Int, Int) = usual_window,
) -> Player {
  Player.of(new_app(seed, tune), window)
}

pub fn Player.at(situation: Situation, window: (Int, Int) = usual_window) -> Player {
  Player.of(app_in(situation), window)
}

// The first frame starts the view's timer.
pub fn Player.of(take app: App, window: (Int, Int) = usual_window) -> Player {
  var player = Player { app, session: ui.Session.new(window) }
  _ = player.screen()
  player
}

// Reading the screen

pub fn Player.frame(edit self) -> tui.Frame {
  @session.render((edit provider) => with ui.View = edit provider { view.show(edit @app) })
}

pub fn Player.screen(edit self) -> Text { @frame().text() }

// These columns of each line of a frame.
fn strip(frame: tui.Frame, from: Int, to: Int) -> List<Text> {
  frame.text().lines().map(line => {
    var part = ""
    for column, char in line.char_list() {
      if from <= column < to { part.push_char(char) }
    }

    Text(part.trim_end())
  })
}

fn picture_width(frame: tui.Frame) -> Int { frame.columns - beside_picture }

pub fn Player.picture(edit self) -> Text {
  frame = @frame()
  strip(frame, 0, picture_width(frame)).join("\n")
}

// The sidebar's lines, without the margin of two columns on their left.
pub fn Player.sidebar(edit self) -> List<Text> {
  frame = @frame()
  strip(frame, picture_width(frame) + 2, frame.columns)
}

// The words of the sidebar or the book's page, with the line breaks taken out.
pub fn Player.words(edit self) -> Text {
  text = if @app.page is none { @sidebar().join("\n") } else { @screen() }
  text.words().list().join(" ")
}

// Pressing keys, and letting time pass

pub fn Player.press(edit self, keys: Str) {
  @session.send_keys(keys)
  _ = @screen()
}

pub fn Player.wait(edit self, beats: Size) {
  for _ in 0..beats {
    @session.advance(fair.beat_length)
    _ = @screen()
  }
}

pub fn Player.wait_for_end(edit self) {
  while not @app.round.is_over() { @app.tick() }
}

pub fn Player.watch_to_end(edit self) {
  for _ in 0..@app.round.level.beats() { @app.tick() }
}

// Presses the keys when the organ shows this many tenths of a second.
pub fn Player.press_at(edit self, tenths: Size, keys: Str) {
  for _ in 0..@app.shown().level.beats() - @app.shown().beat - tenths { @app.tick() }
  expect @screen().contains("Organ  {tenths / 10}.{tenths % 10} s")
  @press(keys)
}

// Playing whole rounds

// Plays a whole round from its start with one key.
pub fn Player.play(edit self, key: Str) {
  @press("r" + key)
  @wait_for_end()
}

// Plays a whole round, stepping inward at each of these times.
pub fn Player.play_inward_at(edit self, times: [Size]) {
  @press("r ")
  for tenths in times { @press_at(tenths, up) }
  @wait_for_end()
}

pub fn Player.copy_old_hand(edit self) {
  while not @app.round.is_over() {
    @app.steer(@app.round.level.route[@app.round.beat])
    @app.tick()
  }
}

// Lets the old hand play this many beats, and then goes on just as it would have.
pub fn Player.finish_for_old_hand(edit self, beats: Size) {
  @press("v")
  for _ in 0..beats { @app.tick() }
  @press("t")
  @copy_old_hand()
}

// Checking what's shown

// picture.tests checks what's drawn for a round, and this checks that it's the right round and gap.
pub fn Player.expect_picture(edit self, shown: Round, mark: Mark?) {
  whole = @frame()
  var expected = tui.Frame.new((picture_width(whole), whole.rows))
  picture.draw(edit expected, shown, mark)
  expect @picture().trim_end() == expected.text().trim_end()
}

// The list of rides, worked out from how the seats move and from who has paid.
fn rides_of(shown: Round) -> List<Text> {
  titles = ["Teacups   ", "Swans     ", "Cockerels ", "Dragons   ", "Gondolas  ", "Gallopers "]
  Ring.all.map(ring => {
    is_clockwise = shown.level.fair.bearing_of(Seat { ring, place: 0 }, 1) < fair.full_turn / 2
    var unpaid = 0
    for index, rider in shown.level.riders {
      if rider.ring == ring and shown.paid_at[index] is none { unpaid += 1 }
    }

    you = if ring == shown.spot.ring { "@" } else { " " }
    owed = if unpaid == 0 { "" } else { "  {unpaid} to pay" }
    "{you} {titles[Int(ring)]} {if is_clockwise { "↻" } else { "↺" }}{owed}"
  })
}

pub fn Player.expect_live(edit self, shown: Round) {
  @expect_picture(shown, shown.awaited_gap().map(gap => Mark { gap, reason: :awaited }))
  lines = @sidebar()
  tenths = shown.level.beats() - shown.beat
  expect lines[4] == "Fares  {shown.fares()} of {shown.level.riders.size}"
  expect lines[5] == "Organ  {tenths / 10}.{tenths % 10} s"
  expect lines[8..14] == rides_of(shown)

  // The organ's bar has just enough of its 28 notes to cover the time that's left.
  notes = lines[6].count("♪")
  expect lines[6] == "♪".repeat(notes) + "·".repeat(28 - notes)
  expect (notes - 1) * shown.level.beats() < tenths * 28 <= notes * shown.level.beats()
}

pub fn Player.expect_standing(edit self, ride: Str, fares: Int) {
  expect @words().contains("@ {ride}") and @words().contains("Fares {fares} of")
}

pub fn Player.expect_best(edit self, best: Str, is_new: Bool) {
  expect @sidebar()[7] == "Best   {best}"
  expect @words().contains("A new best!") == is_new
}

// Plays the tune out, and reads the report of a wait at the outermost railing.
pub fn Player.expect_report(edit self, wait: Str) {
  @wait_for_end()
  expect @words().contains("waiting {wait} gap between the Gondolas and the Gallopers")
}

pub data Summary { tune: Tune, beat: Size, lean: Way?, is_paused: Bool, watched: Hand?, page: u32? }

pub fn summary(app: App) -> Summary {
  Summary {
    tune: app.tune,
    beat: app.round.beat,
    lean: app.round.lean,
    is_paused: app.is_paused,
    watched: app.watching?.hand,
    page: app.page,
  }
}

pub fn Player.expect_no_taking_over(edit self) {
  before = (@screen(), summary(@app))
  @press("tT")
  expect (@screen(), summary(@app)) == before and not before.0.contains("take over")
}
