// The rows under the catalog, which show the clues.
import extra/term_ui as ui
import ./clue
import ./game { Game }
import ./styles

pub fn show(current: Game) {
  ui.label(
    " Your clues, which only the {current.role.partner().title} can check",
    style: styles.heading,
  )
  for at, held in current.half.clues {
    ui.label("  {clue.label(current.role, at)} {held.sentence()}")
  }
}
