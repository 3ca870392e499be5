// One fair's page of the takings book.
import extra/term_ui as ui
import extra/tui { Style }
import ./book { Book }
import ./designer { Tune }
import ./wording { fares, heading, keys, muted, score, seconds }

pub const width = 52
const title_width = 26

pub fn show(shown: Book, seed: u32) {
  ui.label("THE TAKINGS BOOK", style: heading)
  ui.label("Fair {seed}")
  ui.label("")
  for index, tune in Tune.all {
    best = shown.best(seed, tune)
    style = if best is none { muted } else { Style {} }
    ui.label("{index + 1}  {tune.title.pad_end(title_width)}{score(best)}", style: style)
  }

  ui.label("")
  evening = shown.evening(seed)
  spare = if evening.spare_beats is some(beats) { ", {seconds(beats)} to spare" } else { "" }
  ui.label("Evening: {fares(evening.fares)}{spare}", style: heading)
  ui.spacer()
  keys("← lower fair   → higher fair")
  keys("1 to 6 play that tune   b close the book   q quit")
}
