// A partner at a terminal of their own, for the tests of the screen.
import extra/term_ui as ui
import extra/tui
import ./code
import ./desk { Desk }
import ./facts { Role }
import ./game { Game }
import ./samples { seed_of }
import ./shortlist { Shortlist }
import ./view

pub const up = "\x1b[A"
pub const down = "\x1b[B"
pub const right = "\x1b[C"
pub const left = "\x1b[D"
pub const confirm = "\x1b[C\r"

// Keys to draw from, which between them reach every screen of a game.
pub const busy_keys: List<Text> = [
  up,
  down,
  left,
  right,
  "\t",
  "\x1b[6~",
  " ",
  "x",
  "r",
  "a",
  "c",
  "s{confirm}",
  "e",
  "n",
  "k",
  "b",
  "1",
  "2",
  "4\r",
  "u",
  "?",
  "\r",
  "\x1b",
]

pub data Player { state: Desk, session: ui.Session }

pub fn Player.new(role: Role, words: Str = "paper moon", rows: Size = 24) -> Player {
  Player.at(Desk { game: Game.new(seed_of(words), role) }, rows)
}

pub fn Player.at(take state: Desk, rows: Size) -> Player {
  var seated = Player { state, session: ui.Session.new((80, rows)) }
  _ = seated.press("")
  seated
}

// Enough rows to show all 50 objects at once.
pub const tall = 64

pub fn pasted(text: Str) -> Text { "\x1b[200~{text}\x1b[201~" }

// The keys for entering a message, either straight or through the dialog. Terminals differ in how
// they end a pasted line.
pub fn each_way_to_paste(text: Str) -> Text {
  paste = pasted(text.replace("\n", each("\n", "\r", "\r\n")))
  each(paste, "e{paste}\r")
}

// Returns the text on the screen after these keys.
pub fn Player.press(edit self, keys: Str) -> Text { @frame_after(keys).text() }

pub fn Player.frame_after(edit self, keys: Str) -> tui.Frame {
  @session.send_keys(keys, uses_alt: false)
  edit state = @state
  @session.render((edit provider) => with ui.View = edit provider { view.show(edit state) })
}

// What stands between the upright borders on one line of the screen, from the left edge on.
pub fn cells(line: Str) -> List<Text> { line.split_text("│").map(cell => "{cell}") }

pub fn single_spaced(text: Str) -> Text { text.words().list().join(" ") }

pub fn code_on(screen: Str) -> Text {
  (_, some(rest)) = screen.cut_text("to your partner: ") else panic("no code on {screen}")
  rest[..17]
}

// Sends the shortlist, and reads its code off the screen.
pub fn Player.send(edit self) -> Text { code_on(@press("s{confirm}")) }

// Pastes the code that the partner would send for this list.
pub fn Player.receive(edit self, list: Shortlist) {
  _ = @press(pasted(code.encode(@state.game.seed, @state.game.role.partner(), list)))
}

// Reads this side's clue card off the screen.
pub fn Player.clue_card(edit self) -> Text {
  card = code_on(@press("k"))
  _ = @press("\r")
  card
}
