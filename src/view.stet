// The game's screen, and the keys that work all over it.
import extra/term_ui as ui
import ./catalog_view
import ./clue_view
import ./desk { Desk }
import ./dialogs
import ./ending
import ./game { Game }
import ./help
import ./hints
import ./shortlist { Shortlist }
import ./styles

pub fn show(edit state: Desk) {
  title_bar(state.game)
  if state.game.verdict() is some(verdict) { return ending.show(state.game, verdict) }

  handle_paste(edit state)
  if state.is_reading_help {
    if help.show(state.game.role) { state.is_reading_help = false }
    return
  }

  catalog_view.show(edit state)
  clue_view.show(state)
  status_line(state)
  key_hints(state)
  if state.dialog is none { handle_keys(edit state) } else { dialogs.show(edit state) }
}

fn handle_paste(edit state: Desk) {
  ui.intercept_keys(event => {
    :paste(text) = event else return false
    state.paste(text)
    true
  })
}

fn handle_keys(edit state: Desk) {
  // Tab would otherwise move the focus, which the arrows do here.
  ui.intercept_keys(event => {
    :key(:tab, mods) = event else return false
    state.turn_page(if mods.has_shift { -1 } else { 1 })
    true
  })

  clue_view.handle_keys(edit state)
  if ui.is_pressed(:char('s')) { state.ask_to_send() }
  if ui.is_pressed(:char('e')) { state.ask_for_code() }
  if ui.is_pressed(:char('k')) { state.dialog = :clue_card }
  if ui.is_pressed(:char('b')) { state.is_on_board = not state.is_on_board }
  if ui.is_pressed(:char('n')) { state.ask_to_name() }
  if ui.is_pressed(:char('a')) { state.shortlist_passing() }
  if ui.is_pressed(:char('c')) { state.shortlist = Shortlist {} }
  if ui.is_pressed(:char('?')) { state.is_reading_help = true }
  if ui.is_pressed(:char('q')) { ui.quit() }
}

fn title_bar(current: Game) {
  ui.row(gap: 2, padding: (1, 0), () => {
    ui.label(current.half.title, style: styles.heading)
    ui.label("{current.role.title} · {current.seed.words}", align: :right, width: :fill)
  })
}

fn status_line(state: Desk) {
  current = state.game
  ui.row(gap: 1, padding: (1, 0), () => {
    if state.code_on_page() is some(sent) {
      ui.label("Message this to your partner: {sent}", style: styles.good)
    } else {
      ui.label(whose_turn(current), style: styles.good)
    }

    ui.label(current.score(), align: :right, width: :fill)
  })
}

fn whose_turn(current: Game) -> Text {
  if current.exchanges.is_empty() {
    return "Swap clue cards with k and e. Either of you may begin."
  }

  if current.is_my_turn() {
    "It's your turn to send, or to name the object."
  } else {
    "Waiting for your partner's code."
  }
}

fn key_hints(state: Desk) {
  if catalog_view.focused_filter() is not none {
    hints.show([
      ("←↑↓→", "move"),
      ("Tab", "page"),
      ("Space", "★ all five"),
      ("x", "your mark"),
      ("r", "clear marks"),
    ])
  } else {
    hints.show([
      ("←↑↓→", "move"),
      ("Tab", "page"),
      ("Space", "★ this"),
      ("a", "★ just what's left"),
      ("c", "clear ★"),
    ])
  }

  hints.show([
    ("s", "send ★"),
    ("e", "enter a code"),
    ("k", "card"),
    ("b", if state.is_on_board { "clues" } else { "board" }),
    ("n", "name it"),
    ("?", "help"),
    ("q", "quit"),
  ])
}
