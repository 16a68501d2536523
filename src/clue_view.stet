// The five rows under the catalog, which show either this side's clues or the board of the
// partner's.
import extra/term_ui as ui
import ./catalog_view
import ./clue { clues_per_hand }
import ./desk { Desk }
import ./facts { Column }
import ./game { Game }
import ./hints
import ./styles

const clue_keys: [Char; clues_per_hand] = ['1', '2', '3', '4']

pub fn show(state: Desk) {
  ui.column(height: :fixed(5), padding: (1, 0), children: () => {
    heading(state)
    if state.is_on_board { partner_clues(state.game) } else { own_clues(state.game) }
  })
}

pub fn handle_keys(edit state: Desk) {
  for id, key in clue_keys {
    if not ui.is_pressed(:char(key)) { continue }
    if state.is_on_board { state.use_partner_clue(id) } else { state.toggle_clue_group(id) }
  }
}

// The selected value's reasons share this row, just under the filters.
fn heading(state: Desk) {
  partner = state.game.role.partner().title
  title = if state.is_on_board {
    "Board: the {partner}'s clues"
  } else {
    "Your clues, for the {partner}"
  }

  ui.row(gap: 1, () => {
    ui.label(title, style: styles.heading, width: :fill)
    if catalog_view.focused_filter() is some(column) { ui.label(reasons(state, column)) }
  })
}

fn reasons(state: Desk, column: Column) -> Text {
  value = state.selected_values[column]
  var names =
    state.clues_against(column, value).map(id => clue.label(state.game.role.partner(), id))
  if state.marks[column][value] { names.push("your mark") }
  if names.is_empty() { return "" }
  "{state.game.role.facets[column].value_name(value)} is out: {names.join(", ")}"
}

fn own_clues(current: Game) {
  for id, held in current.half.clues {
    ui.row(() => {
      ui.label(" {clue.label(current.role, id)} {held.sentence()}")
      if held.condition is :shared_with(_) { hints.show_beside("{clue_keys[id]}", "★ its five") }
    })
  }
}

fn partner_clues(current: Game) {
  partner = current.role.partner()
  if not current.has_card() {
    ui.text(" You have no card yet. Your partner finds it with k, and you enter it with e.")
  }

  for id, held in current.partner_clues {
    ui.row(() => {
      ui.label(" {clue.label(partner, id)} {held.sentence()}", width: :fill)
      (action, status) = match current.applied[id] {
        none => ("apply", "")
        some(:outright) => ("undo ", "✓ applied")
        some(:to_list(at)) => ("edit ", "✓ code {at + 1}")
      }

      hints.show([("{clue_keys[id]}", action)])
      ui.label(status.pad_end(9), style: styles.good)
    })
  }
}
