// The wording and the styles that the sidebar and the book's page share.
import extra/term_ui as ui
import extra/tui { Style }
import ./fair
import ./picture
import ./takings { Takings }

pub const heading = Style { color: picture.gold, bold: true }
pub const muted = Style { color: :numbered(245) }

// Draws a line of help on the keys.
pub fn keys(line: Str) { ui.label(line, style: muted) }

pub fn seconds(beats: Int) -> Text { "{(fair.beat_length * beats).float_seconds().to_fixed(1)} s" }

pub fn fares(count: Int) -> Text { count.with_noun("fare", "fares") }

pub fn score(best: read Takings?) -> Text {
  match best {
    none => "none yet"
    some(won) if won.is_won() => "all, {seconds(won.spare_beats)} to spare"
    some(lost) => "{lost.fares} of {lost.riders}"
  }
}
