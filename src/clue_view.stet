// The five rows under the catalog, which show either this side's clues or the board of the
// partner's.
import extra/term_ui as ui
import ./clue { clues_per_hand }
import ./desk { Desk }
import ./game { Game }
import ./hints
import ./styles

const clue_keys: [Char; clues_per_hand] = ['1', '2', '3', '4']

pub fn show(state: Desk) {
  ui.column(height: :fixed(5), padding: (1, 0), children: () => {
    if state.is_on_board { partner_clues(state.game) } else { own_clues(state.game) }
  })
}

pub fn handle_keys(edit state: Desk) {
  for id, key in clue_keys {
    if not ui.is_pressed(:char(key)) { continue }
    if state.is_on_board { state.use_partner_clue(id) } else { state.toggle_clue_group(id) }
  }
}

fn own_clues(current: Game) {
  ui.label(
    "Your clues, which only the {current.role.partner().title} can check",
    style: styles.heading,
  )
  for id, held in current.half.clues {
    ui.row(() => {
      ui.label(" {clue.label(current.role, id)} {held.sentence()}", width: :fill)
      if held.condition is :shared_with(_) { hints.show([("{clue_keys[id]}", "★ its five")]) }
    })
  }
}

fn partner_clues(current: Game) {
  partner = current.role.partner()
  ui.label("Board: the {partner.title}'s clues", style: styles.heading)
  if not current.has_card() {
    ui.text(" You have no card yet. Your partner finds it with k, and you enter it with e.")
  }

  for id, held in current.partner_clues {
    ui.row(() => {
      ui.label(" {clue.label(partner, id)} {held.sentence()}", width: :fill)
      (action, status) = match current.applied[id] {
        none => ("apply", "")
        some(:outright) => ("undo ", "✓ applied")
        some(:to_list(at)) => ("edit ", "✓ code {at + 1}")
      }

      hints.show([("{clue_keys[id]}", action)])
      ui.label(status.pad_end(9), style: styles.good)
    })
  }
}
