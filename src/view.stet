// The game's screen, and the keys that work all over it.
import extra/term_ui as ui
import ./catalog_view
import ./desk { Desk }
import ./game { Game }
import ./hints
import ./shortlist { Shortlist }
import ./styles

pub fn show(edit state: Desk) {
  title_bar(state.game)
  catalog_view.show(edit state)
  clue_list(state.game)
  key_hints()

  turn_pages_on_tab(edit state)
  if ui.is_pressed(:char('a')) { state.shortlist_passing() }
  if ui.is_pressed(:char('c')) { state.shortlist = Shortlist {} }
  if ui.is_pressed(:char('q')) { ui.quit() }
}

fn title_bar(current: Game) {
  ui.row(gap: 2, padding: (1, 0), () => {
    ui.label(current.half.title, style: styles.heading)
    ui.label("{current.role.title} · {current.seed.words}", align: :right, width: :fill)
  })
}

fn clue_list(current: Game) {
  ui.label(
    " Your clues, which only the {current.role.partner().title} can check",
    style: styles.heading,
  )
  for held in current.half.clues { ui.label("  • {held.sentence()}") }
}

fn key_hints() {
  if catalog_view.is_on_filter() {
    hints.show([
      ("←↑↓→", "move"),
      ("Tab", "page"),
      ("Space", "★ all five"),
      ("x", "cross out"),
      ("r", "restore all"),
    ])
  } else {
    hints.show([
      ("←↑↓→", "move"),
      ("Tab", "page"),
      ("Space", "★ this"),
      ("a", "★ just what's left"),
      ("c", "clear ★"),
    ])
  }

  hints.show([("q", "quit")])
}

// Tab would otherwise move the focus, which the arrows do here.
fn turn_pages_on_tab(edit state: Desk) {
  ui.intercept_keys(event => {
    :key(:tab, mods) = event else return false
    state.turn_page(if mods.has_shift { -1 } else { 1 })
    true
  })
}
