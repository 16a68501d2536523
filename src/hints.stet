import extra/term_ui as ui
import extra/tui { Run, Style }
import ./styles

// Draws a row of keys, each with what it does. Unlike ui.key_help, it can list the widgets' keys.
pub fn show(keys: [(Str, Str)]) { ui.styled_text(runs_for(keys)) }

// Draws a key at the right of a row, in whatever room is left.
pub fn show_beside(key: Str, action: Str) {
  ui.styled_text(runs_for([(key, action)]), wraps: false, align: :right, width: :fill)
}

fn runs_for(keys: [(Str, Str)]) -> List<Run> {
  var runs = List<Run>()
  for (key, action) in keys {
    runs.push(Run { text: " {key} ", style: Style { color: :cyan, bold: true } })
    runs.push(Run { text: "{action}  ", style: styles.muted })
  }

  runs
}
