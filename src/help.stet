// How to play, in one screen of 80 by 24.
import extra/term_ui as ui
import ./facts { Role }
import ./hints
import ./styles

// Returns true when the reader is done.
pub fn show(role: Role) -> Bool {
  ui.scroll("help", () => ui.column(gap: 1, padding: (1, 1), children: () => sections(role)))
  hints.show([("Enter", "to the catalog"), ("q", "quit")])
  if ui.is_pressed(:char('q')) { ui.quit() }
  ui.is_pressed(:enter) or ui.is_pressed(:escape) or ui.is_pressed(:char('?'))
}

fn sections(role: Role) {
  section(
    "The aim",
    "One object fits all of your clues and all of your partner's. You see "
      + "{role.facet_names()}, and they see {role.partner().facet_names()}.",
  )
  section(
    "Cards",
    "k shows your clue card. Message it to your partner, and enter theirs with e. On your honor, "
      + "objects travel only by code.",
  )
  section(
    "Send",
    "2, 3 or 4 puts that clue's group on your shortlist (★), and Space any object. s makes it a "
      + "code. Message that, and which clues it serves.",
  )
  section(
    "Apply",
    "Paste a code or a whole message, or press e. b turns to the board and back. There 1 to 4 "
      + "apply or undo a clue, and a group clue asks for its list. In a filter (← →), x is your "
      + "own mark, the numbers count the open page, and the line below says why a value is out.",
  )
  section(
    "Finish",
    "Tab to the catalog, press a to shortlist what's left, and send it. If just one "
      + "passes your partner's filter, they name it with n.",
  )
  section(
    "Par",
    "You take turns, and each code is an exchange. To make par, work out which groups can "
      + "share a code, and who should begin.",
  )
}

fn section(title: Str, body: Str) {
  ui.row(height: :fit, () => {
    ui.label(title, style: styles.heading, width: :fixed(9))
    ui.text(body, width: :fill)
  })
}
