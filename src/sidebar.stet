// The words beside the picture: the score, the rides, the report and the keys.
import extra/term_ui as ui
import extra/tui { Color, Run, Style }
import ./app { App, Watching }
import ./designer { Tune }
import ./fair { Ring }
import ./picture
import ./round { Round }
import ./shelf { Entry }
import ./wording { fares, heading, keys, muted, score, seconds }

pub const width = 28

// The organ's bar turns red for this many beats at the end.
const closing_beats = 50

const alarm: Color = :numbered(203)

pub fn show(state: App) {
  ui.label("CAROUSEL TICKET COLLECTOR", style: heading)
  ui.label("Fair {state.seed}, tune {Int(state.tune) + 1} of {Tune.all.size}", style: muted)
  ui.label(state.tune.title, style: Style { italic: true })
  ui.label("")
  scoreboard(state.shown())
  ui.label("Best   {score(state.best())}")
  if state.watching is some(watched) {
    while_watching(state, watched)
  } else if state.round.is_over() {
    after_round(state)
  } else {
    while_playing(state)
  }
}

fn while_playing(state: App) {
  rides(state.round)
  ui.label("")
  ui.text(advice(state))
  ui.spacer()
  legend()
  keys("↑ in   ↓ out   Space stay")
  keys("p pause   r restart")
  keys("b book    q quit")
}

fn after_round(state: App) {
  report(state.round, state.entry, state.is_denied_best())
  ui.spacer()
  keys("v watch the old hand do it")
  if state.best() is not none { keys("y watch your best") }
  keys_to_move_on()
}

fn while_watching(state: App, watched: Watching) {
  rides(watched.round)
  ui.label("")
  ui.text(commentary(watched, state.is_paused))
  ui.spacer()
  keys(if state.can_take_over() { "p pause   t take over" } else { "p pause" })
  keys("v or y back to your report")
  keys_to_move_on()
}

fn keys_to_move_on() {
  keys("n next tune   b book")
  keys("r try again   q quit")
}

fn scoreboard(shown: Round) {
  beats_left = shown.beats_left()
  ui.label("Fares  {shown.fares()} of {shown.level.riders.size}", style: heading)
  ui.label("Organ  {seconds(beats_left)}")

  lit = (beats_left * width).ceil_div(shown.level.beats())
  color: Color = if beats_left <= closing_beats { alarm } else { :numbered(120) }
  ui.label("♪".repeat(lit) + "·".repeat(width - lit), style: Style { color })
}

// The middle ring is at the top, so that the up arrow moves the collector up this list.
fn rides(shown: Round) {
  for ring in Ring.all {
    you = if ring == shown.spot.ring { "@" } else { " " }
    turn = if shown.level.fair.velocity(ring) > 0 { "↻" } else { "↺" }
    unpaid = shown.unpaid_on(ring)
    owed = if unpaid > 0 { "{unpaid} to pay" } else { "" }
    style = Style { color: picture.paint_of(ring).bright, bold: ring == shown.spot.ring }
    ui.label("{you} {ring.title.pad_end(10)} {turn}  {owed}", style: style)
  }
}

fn legend() {
  ui.styled_text([
    Run { text: "@", style: picture.collector_style },
    Run { text: " you  ", style: muted },
    Run { text: "$", style: picture.rider_style },
    Run { text: " fare  ", style: muted },
    Run { text: "&", style: picture.collector_style },
    Run { text: " both  ", style: muted },
    Run { text: "◇", style: picture.gap_style },
    Run { text: " gap", style: muted },
  ])
}

fn advice(state: App) -> Text {
  if state.is_just_taken_over { return "Your turn." }
  if state.is_paused and state.round.beat == 0 {
    return "Riders on the next ring pay as they pass you. Press ↑ or Space to start the organ."
  }

  if state.is_paused { return "Paused." }
  match (state.round.lean, state.round.awaited_gap()) {
    (some(way), some(gap)) => "Stepping {way.name} at the {gap.hour} o'clock gap."
    else => "Riding the {state.round.spot.ring.title}."
  }
}

fn commentary(watched: Watching, is_paused: Bool) -> Text {
  (invitation, who) = match watched.hand {
    :old_hand => ("Watch the old hand.", "The old hand")
    :your_best => ("Watch your best.", "Your best")
  }

  played = watched.round
  if not played.is_over() {
    return if is_paused { "Paused." } else { invitation }
  }

  if not played.has_every_fare() { return "{who} took {fares(played.fares())}." }
  "{who} took every fare, with {seconds(played.beats_left())} to spare."
}

fn report(shown: Round, entry: Entry?, is_denied_best: Bool) {
  ui.label(if shown.has_every_fare() { "Every fare!" } else { "The tune is over." }, style: heading)
  ui.text("You collected {fares(shown.fares())}.")
  if is_denied_best { ui.label("Helped, so it isn't a best.") }
  if entry is some(entered) {
    if entered.is_new_best { ui.label("A new best!", style: heading) }
    if not entered.is_saved {
      ui.label("The book couldn't be saved.", style: Style { color: alarm })
    }
  }

  ui.label("")
  worst = shown.waits.worst() else return ui.text("No time was lost waiting at a crossing.")
  ui.label("Most time lost waiting", style: heading)
  ui.text("{seconds(worst.beats)} at the {worst.gap.hour} o'clock gap")
  ui.text(
    "between the {worst.gap.railing.inner.title} and the {worst.gap.railing.outer.title}, marked ◆."
  )
}
