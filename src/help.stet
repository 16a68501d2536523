// How to play, in one screen of 80 by 24.
import extra/term_ui as ui
import ./facts { Role }
import ./hints
import ./styles

// The examples use only values that the reader can see.
table example_clue(role: Role) -> Str {
  :conservator => "Nothing made of jade is in the same room"
  :archivist   => "Nothing kept in the Attic has the same maker"
}

table example_steps(role: Role) -> Str {
  :conservator => "jade and send all five. Your partner crosses out their rooms"
  :archivist   => "Attic and send all five. Your partner crosses out their makers"
}

// Returns true when the reader is done.
pub fn show(role: Role) -> Bool {
  ui.scroll("help", () => ui.column(gap: 1, padding: (1, 1), children: () => sections(role)))
  hints.show([("Enter", "to the catalog"), ("q", "quit")])
  if ui.is_pressed(:char('q')) { ui.quit() }
  ui.is_pressed(:enter) or ui.is_pressed(:escape) or ui.is_pressed(:char('?'))
}

fn sections(role: Role) {
  section(
    "The aim",
    "One object fits all of your clues and all of your partner's. You are the {role.title}, "
      + "and see {role.facet_names()}. Your partner sees {role.partner().facet_names()}.",
  )
  section(
    "Talk",
    "Message each other your clues and your plans. On your honor, objects and their facts "
      + "travel only by code.",
  )
  section(
    "Narrow",
    "Move to a filter with ← →, and cross values out with x. The numbers there count the "
      + "objects on the open page. Tab turns the page.",
  )
  section(
    "Trade",
    "Space puts objects on your shortlist (★), s makes it a code, and e opens your partner's. "
      + "For \"{example_clue(role)}\", press Space on {example_steps(role)}, or for "
      + "\"Something\", all the others.",
  )
  section(
    "Finish",
    "Tab to the catalog, press a to shortlist what's left, and send it. If just one "
      + "passes your partner's filter, they name it with n.",
  )
  section(
    "Par",
    "You take turns, and each code is an exchange. To make par, work out which groups can "
      + "share a code, and who should begin.",
  )
}

fn section(title: Str, body: Str) {
  ui.row(height: :fit, () => {
    ui.label(title, style: styles.heading, width: :fixed(9))
    ui.text(body, width: :fill)
  })
}
