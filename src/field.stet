// The field where a code or a message is typed or pasted. A ui.text_input would drop a Tab or a
// line break, and can't say what's beside its cursor, so this has an editor of its own.
import extra/term_ui as ui
import extra/tui
import ./layout { code_size, line_breaks }

pub type Field { editor: tui.Editor }

Field is Equal {
  fn equals(self, other: Field) -> Bool { @text() == other.text() }
}

pub fn Field.holding(text: Str) -> Field {
  Field { editor: tui.Editor.with_text(on_one_line(text), []) }
}

pub fn Field.text(self) -> Text { @editor.text() }

// Returns true at Enter. It never sees a paste, since Desk.paste decides what one does.
pub fn Field.show(edit self) -> Bool {
  ui.intercept_keys(event => {
    match event {
      :key(:tab, :plain) | :key(:char('j'), :ctrl) | :key(:enter, :alt) =>
        _ = @editor.handle_event(:key(:char(' '), :plain))
      :key(:char('r' | 's'), :ctrl) => {}  // There's no history to search.
      else => return false
    }

    true
  })

  ui.command_input("code", edit @editor, placeholder: "XXXXX-XXXXX-XXXXX", max_rows: 3)
}

pub fn Field.insert(edit self, text: Str) {
  spaced = set_apart(@editor.before_cursor, on_one_line(text), @editor.after_cursor)
  _ = @editor.handle_event(:paste(spaced))
}

// Each line break or tab becomes one space.
pub fn on_one_line(text: Str) -> Text {
  var line = "", start = 0
  while text.bytes[start..].find_in(line_breaks) is some(length) {
    line.add("{text[start..start + length]} ")
    start = text.bytes.skip(start + length, line_breaks)
  }

  (line + text[start..]).replace("\t", " ")
}

// What to put between `before` and `after` for a paste. It gets a space on each side where it would
// touch other text, unless it's a piece of a code that's being put together.
fn set_apart(before: Str, pasted: Str, after: Str) -> Text {
  if pasted.is_empty() or is_piece(before, pasted, after) { return pasted }
  "{gap_between(before, pasted)}{pasted}{gap_between(pasted, after)}"
}

// A second space would turn a line break in a code into more than one slip.
fn gap_between(left: Str, right: Str) -> Str {
  is_apart = left.is_empty() or right.is_empty() or left.ends_with(" ") or right.starts_with(" ")
  if is_apart { "" } else { " " }
}

// Whether joining the paste on would make it part of a code, which may still be unfinished.
fn is_piece(before: Str, pasted: Str, after: Str) -> Bool {
  near = before.last_bytes(code_size)
  joined = "{near}{pasted}{after.first_bytes(code_size)}"
  paste_end = near.size + pasted.trim_end().size
  for start in 0..=near.size {
    if end_of_code_so_far(joined.bytes, start) is some(end) and end >= paste_end { return true }
  }

  false
}

// How far the whole words from `start` read as a code. It's none unless they reach the first dash,
// since any short word could be the beginning of a first block.
fn end_of_code_so_far(text: [u8], start: Size) -> Int? {
  if not layout.starts_word(text, start) { return none }

  var end = start + layout.fitting_size(text[start..])
  while layout.splits_word(text, end) { end -= 1 }
  if text[start..end].has('-') { end } else { none }
}

// Whether this has too few letters and digits to hold a code.
pub fn is_fragment(text: Str) -> Bool {
  text.bytes.count(byte => layout.is_word_byte(byte)) < layout.digit_count
}
