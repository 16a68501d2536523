import extra/term_ui as ui
import extra/tui { Run, Style }
import ./styles

// Draws a row of keys, each with what it does. Unlike ui.key_help, it can list the widgets' keys.
pub fn show(keys: [(Str, Str)]) {
  var runs = List<Run>()
  for (key, action) in keys {
    runs.push(Run { text: " {key} ", style: Style { color: :cyan, bold: true } })
    runs.push(Run { text: "{action}  ", style: styles.muted })
  }

  ui.styled_text(runs)
}
