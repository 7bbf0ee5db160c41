// The colors and small pieces that the panels share. Color is never the only sign of anything.
import extra/term_ui as ui
import extra/tui { Run, Style }
import ./cards { Stage }

pub const plain = Style {}
pub const bold = Style { bold: true }
pub const faint = Style { dim: true }
pub const good = Style { color: :green, bold: true }
pub const banner = Style { color: :numbered(16), background: :numbered(220), bold: true }

table stage_color(stage: Stage) -> u8 {
  :green  => 113
  :ripe   => 220
  :soft   => 209
  :rotten => 245
}

pub fn run(text: Str, style: Style = plain) -> Run { Run { text, style } }

// A stage's name on its color, seven cells wide.
pub fn chip(stage: Stage) -> Run {
  style = Style { color: :numbered(16), background: :numbered(stage_color(stage)) }
  run(" {stage.name}".pad_end(7), style)
}

pub fn line(take runs: List<Run>) { ui.styled_text(runs, wraps: false) }

pub fn coins(count: Int) -> Text { count.with_noun("coin", "coins") }

pub fn signed(number: Int) -> Text {
  if number > 0 { "+{number}" } else { "{number}" }
}

// Joins names as in "Amina, Baraka and Zawadi".
pub fn listed(names: [Str]) -> Text {
  if names.size < 2 { return names.join("") }
  "{names[..names.size - 1].join(", ")} and {names[names.size - 1]}"
}
