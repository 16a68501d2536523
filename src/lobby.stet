// The first screen, which asks for the seed and the side.
import extra/term_ui as ui
import ./facts { Role }
import ./hints
import ./seed { Seed }
import ./styles

pub data Choice { seed: Seed, role: Role }

pub data Lobby {
  typed: Text = "",
  // There's no default, or a hasty Enter could open the partner's half.
  role: Role? = none,
  was_refused: Bool = false,
  choice: Choice? = none,
}

const facade: List<Text> = [
  "▄▄▄▄████  ████▄▄▄▄",
  "▄▄▄▄████████████  ████████████▄▄▄▄",
  "██   ██   ██      ██   ██   ██",
  "██   ██   ██      ██   ██   ██",
  "▄▄██▄▄▄██▄▄▄██▄▄  ▄▄██▄▄▄██▄▄▄██▄▄",
]

// Quits the screen once there's a choice, or with none at Esc.
pub fn show(edit state: Lobby) {
  ui.spacer()
  for line in facade { ui.label(line, style: styles.muted, align: :center) }
  ui.label("H A L F   A   C A T A L O G   E A C H", style: styles.heading, align: :center)
  ui.label("")
  ui.row(height: :fit, () => {
    ui.spacer()
    ui.column(width: :fixed(60), children: () => form(edit state))
    ui.spacer()
  })

  ui.spacer()
  hints.show([("↑↓", "side"), ("Enter", "begin or resume"), ("Esc", "quit")])
  if ui.is_pressed(:escape) { ui.quit() }
}

fn form(edit state: Lobby) {
  ui.panel("Seed: the same for both of you", padding: (1, 0), children: () => {
    if ui.text_input("seed", edit state.typed, placeholder: "any words, such as paper moon") {
      state.submit()
    }
  })

  ui.panel("Side: one each", padding: (1, 0), children: () => {
    for role in Role.all { side_option(role, state.role == role) }
  })

  if ui.is_pressed(:up) or ui.is_pressed(:down) {
    state.role = if state.role is some(role) { role.partner() } else { :conservator }
  }

  ui.label(
    if state.was_refused { " Type a seed, and choose a side with ↑ or ↓." } else { "" },
    style: styles.bad,
  )
}

fn side_option(role: Role, is_chosen: Bool) {
  summary = "{role.title}, who sees {role.facet_names()}"
  if is_chosen { ui.label("● {summary}", style: styles.heading) } else { ui.label("○ {summary}") }
}

fn Lobby.submit(edit self) {
  if Seed.parse(@typed) is some(chosen) and @role is some(role) {
    @choice = Choice { seed: chosen, role }
    ui.quit()
  } else {
    @was_refused = true
  }
}
