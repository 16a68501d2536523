// The dialogs that open over the game's screen.
import extra/term_ui as ui
import ./clue { clue_ids }
import ./desk { CodeEntry, Confirmation, Desk, Dialog, ListChoice }
import ./facts { Role }
import ./hints
import ./museum { ObjectId }
import ./styles

const max_list_rows = 6  // Any more lists scroll.

// Esc closes every dialog.
pub fn show(edit state: Desk) {
  dialog = state.dialog else return
  frame = frame_of(dialog, state.game.role.partner())
  ui.dialog(frame.name, frame.title, width: :fixed(frame.width), gap: 1, () => {
    match dialog {
      :notice(message) => notice(edit state, message)
      :send(step) => confirm_send(edit state, step)
      :clue_card => clue_card(edit state)
      :enter_code(entry) => enter_code(edit state, entry)
      :choose_list(choice) => choose_list(edit state, choice)
      :name(id, step) => confirm_name(edit state, id, step)
    }

    if ui.is_pressed(:escape) { state.dialog = none }
  })
}

data Frame { name: Text, title: Text, width: Size = 50 }

fn frame_of(dialog: Dialog, partner: Role) -> Frame {
  match dialog {
    :notice(_) => Frame { name: "notice", title: "Not yet" }
    :send(_) => Frame { name: "send", title: "Send your shortlist" }
    :clue_card => Frame { name: "clue card", title: "Your clue card", width: 51 }
    :enter_code(_) => Frame { name: "enter code", title: "Enter your partner's code" }
    :choose_list(choice) => Frame {
      name: "choose list",
      title: "Choose the list for {clue.label(partner, choice.id)}",
      width: 60,
    }
    :name(..) => Frame { name: "name", title: "Name the object" }
  }
}

fn notice(edit state: Desk, message: Str) {
  ui.text(message)
  hints.show([("Esc", "back")])
  if ui.is_pressed(:enter) { state.dialog = none }
}

// Sending and naming can't be undone, and a paste that the terminal doesn't mark arrives as keys.
// So they take an arrow, which no text has, and any other key before the Enter starts that again.
fn is_confirmed(action: Str, edit step: Confirmation) -> Bool {
  var is_done = false
  ui.intercept_keys(event => {
    :key(key, mods) = event else return false
    is_done = step is :needs_enter and key is :enter and mods is :plain
    step = if key is :right { :needs_enter } else { :needs_arrow }
    is_done or key is :right
  })

  keys = if step is :needs_arrow { "→ then Enter" } else { "Now Enter" }
  hints.show([(keys, action), ("Esc", "back")])
  is_done
}

fn confirm_send(edit state: Desk, take step: Confirmation) {
  count = state.shortlist.ids().size.with_noun("object", "objects")
  ui.text("Make a code for {count}? That's your turn.")
  if is_confirmed("make the code", edit step) { state.send() } else { state.dialog = :send(step) }
}

fn clue_card(edit state: Desk) {
  ui.text("Message this to your partner: {state.game.clue_card()}", style: styles.good)
  ui.text("It puts your four clues on their board. A card is no exchange, and costs no turn.")
  hints.show([("Esc", "back")])
  if ui.is_pressed(:enter) { state.dialog = none }
}

fn enter_code(edit state: Desk, take entry: CodeEntry) {
  is_submitted = entry.field.show()
  if not entry.problem.is_empty() {
    ui.text("{entry.problem} No turn was used.", style: styles.bad)
  }

  hints.show([("Enter", "open it"), ("Esc", "back")])

  state.dialog = :enter_code(entry)
  if is_submitted { state.enter_text(entry.field.text()) }
}

// Every list is offered alike, so that nothing hints at the right one.
fn choose_list(edit state: Desk, choice: ListChoice) {
  id = choice.id
  received = state.game.received()
  ui.text(state.game.partner_clues[id].sentence(), style: styles.heading)
  row = ui.list(
    "lists",
    received.size,
    choice.row,
    height: :fixed(min(received.size, max_list_rows)),
    item: at => ui.label(list_summary(state, received[at])),
  )
  if state.game.applied[id] is none {
    hints.show([("↑↓", "list"), ("Enter", "apply"), ("Esc", "back")])
  } else {
    hints.show([("↑↓", "list"), ("Enter", "apply"), ("u", "undo the clue"), ("Esc", "back")])
  }

  state.dialog = :choose_list(ListChoice { id, row })
  if ui.is_pressed(:enter) {
    state.game.apply(id, :to_list(received[row]))
    state.dialog = none
  }

  if ui.is_pressed(:char('u')) {
    state.game.undo(id)
    state.dialog = none
  }
}

fn list_summary(state: Desk, at: Size) -> Text {
  numbers = state.game.exchanges[at].list.ids().map(id => "{id + 1}")
  "Code {at + 1}, {numbers.size.with_noun("object", "objects")}: {numbers.join(", ")}"
}

fn confirm_name(edit state: Desk, id: ObjectId, take step: Confirmation) {
  ui.text("Is it No. {id + 1}, the {state.game.half.entries[id].name}?", style: styles.heading)
  for warning in warnings(state, id) { ui.text(warning, style: styles.bad) }
  ui.text("Right or wrong, this ends the game.")
  if is_confirmed("name it", edit step) {
    state.game.name_object(id)
    state.dialog = none
  } else {
    state.dialog = :name(id, step)
  }

  if ui.is_pressed(:char('n')) { state.dialog = none }
}

// What the board has to say against naming this object.
fn warnings(state: Desk, object: ObjectId) -> List<Text> {
  if not state.game.has_card() { return ["You have no card, so no clue is applied."] }

  partner = state.game.role.partner()
  var found = List<Text>()
  against = state.clues_against_object(object)
  if not against.is_empty() {
    found.push(
      "{clue.labels(partner, against)} {if against.size == 1 { "rules" } else { "rule" }} it out."
    )
  }

  unused = clue_ids.filter(id => state.game.applied[id] is none)
  if not unused.is_empty() {
    found.push(
      "{clue.labels(partner, unused)} {if unused.size == 1 { "isn't" } else { "aren't" }} applied."
    )
  }

  found
}
