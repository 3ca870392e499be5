// carousel [--fair NUMBER] [--tune NUMBER] [--book FILE]
//
// Runs the game on the terminal until the player quits.
import cli
import io
import screen_io { ScreenIo }
import settings
import sockets
import terminal
import unix { Process }
import extra/term_ui as ui
import ./app { App }
import ./book { Book }
import ./designer { Tune }
import ./shelf { Place, Shelf }
import ./view

// Collect fares on six nested carousels before the band organ stops. With neither --fair nor
// --tune, it goes back to your last fair, at the first tune that you haven't won.
data Options {
  fair: u32?,  // the fair to visit, which decides every level (with --tune alone: a random one)
  tune: TuneNumber?,  // the tune to start at; later ones are harder (with --fair alone: 1)
  book: cli.File?,  // the book of your best rounds (default: in your folder for programs' state)
}

Options is cli.Cli {
  fair as "--fair NUMBER", tune as "--tune NUMBER", book as "--book FILE"
}

type TuneNumber = Int where 1 <= it <= 6

// A random fair's number is short, so that it's easy to pass on.
const random_fairs = 10_000

// How long the program has to finish after a signal such as SIGTERM.
const time_to_stop = 5s

// The view pauses at Ctrl-Z. If another program suspends the game, the only sign of it is SIGCONT.
fn run_view(edit app: App) -> ui.Ending {
  sockets.receive_signals([:cont], resumptions => {
    ui.run(edit app, (edit draft, edit provider) => with ui.View = edit provider {
      // This comes before the view, which would play the beat that fell due meanwhile.
      if resumptions.next(wait: 0s) is not none { draft.set_paused(true) }
      view.show(edit draft)
    })
  })
}

// Takes over the terminal, runs the view until it ends, and then puts the terminal back.
fn run_on_screen(edit app: App) -> ui.Ending {
  (outcome, received) = terminal.full_screen(time_to_stop, screen => with ScreenIo = screen.io() {
    ending = run_view(edit app)

    // Once the terminal is back, another Ctrl-C or a signal would cut this short without a word.
    app.save_bests()
    ending
  })

  // If a signal stopped the program, it exits by that signal once main has returned.
  if received is some(signal) { Signals.exit_with_signal(signal) }
  outcome
}

table status_of(ending: ui.Ending) -> u8 {
  :quit        => 0
  :interrupted => 130  // as a shell reports Ctrl-C
}

// Runs the game until the player leaves, and returns the exit status.
fn play(edit app: App) -> u8 {
  // Nobody leaves an unsaved best behind without being told.
  claim if app.shelf.has_unsaved_bests() {
    result != 0
      and any io.report(_, line) returned _ { line == "carousel: the book couldn't be saved" }
  }

  status = status_of(run_on_screen(edit app)) catch e {
    io.report(1, "carousel: can't use the terminal: {e}")
  }

  if not app.shelf.has_unsaved_bests() { return status }
  io.report(if status == 0 { 1 } else { status }, "carousel: the book couldn't be saved")
}

fn place_of_book(chosen: cli.File?) -> Place {
  if chosen is some(file) { return :file(file.path()) }
  is_windows = Process.system() is :windows
  folder = settings.path("XDG_STATE_HOME/carousel")
    else (if is_windows { settings.path("LOCALAPPDATA/carousel") } else { none })
    else settings.path("HOME/.local/state/carousel")
    else return :nowhere
  :own_folder(folder)
}

// The fair and the tune to start at.
fn first_level(options: Options, kept: Book) -> (u32, Tune) {
  if options.fair is none and options.tune is none and kept.level_to_resume() is some(level) {
    return level
  }

  (options.fair else u32(Random.below(random_fairs)), Tune.all[(options.tune else 1) - 1])
}

pub fn main() -> u8 {
  options = cli.read<Options>("carousel") catch e { return cli.report(e) }
  kept = Shelf.open(place_of_book(options.book)) catch e {
    return io.report(1, "carousel: can't read the book: {e}")
  }

  (seed, tune) = first_level(options, kept.book)
  var app = App.new(seed, tune, kept)
  play(edit app)
}
