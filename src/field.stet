// The field where a code or a message is typed or pasted. A ui.text_input would drop a Tab or a
// line break, and can't say what's beside its cursor, so this has an editor of its own.
import extra/term_ui as ui
import extra/tui
import ./message

pub type Field { editor: tui.Editor }

Field is Equal {
  fn equals(self, other: Field) -> Bool { @text() == other.text() }
}

pub fn Field.holding(text: Str) -> Field {
  Field { editor: tui.Editor.with_text(message.on_one_line(text), []) }
}

pub fn Field.text(self) -> Text { @editor.text() }

// Returns true at Enter.
pub fn Field.show(edit self) -> Bool {
  ui.intercept_keys(event => {
    match event {
      :paste(text) => @paste(message.on_one_line(text))
      :key(:tab, :plain) | :key(:char('j'), :ctrl) | :key(:enter, :alt) =>
        _ = @editor.handle_event(:key(:char(' '), :plain))
      :key(:char('r' | 's'), :ctrl) => {}  // There's no history to search.
      else => return false
    }

    true
  })

  ui.command_input("code", edit @editor, placeholder: "XXXXX-XXXXX-XXXXX", max_rows: 3)
}

fn Field.paste(edit self, text: Str) {
  spaced = message.set_apart(@editor.before_cursor, text, @editor.after_cursor)
  _ = @editor.handle_event(:paste(spaced))
}
