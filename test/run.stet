// Plays both sides of a game in the built program, PROGRAM, each on a terminal of its own.
import exec
import net
import settings
import tasks
import extra/tui

const down = "\x1b[B"
const confirm = "\x1b[C\r"

// Types the keys, and returns the screen once it shows `expected`.
fn press(terminal: net.Conn, edit screen: tui.Pane, keys: Str, expected: Str) -> Text {
  terminal.add(keys.bytes)
  while not screen.frame(0).text().contains(expected) {
    output = tasks.limit_waits(30s, () => terminal.next()) catch _ { none }
    _ = screen.push(output else panic("it didn't show {expected}, but {screen.frame(0).text()}"))
  }

  screen.frame(0).text()
}

// Starts the program, takes each step of keys and expected text, and quits. Returns the last
// screen.
fn sit_down(steps: [(Text, Text)], state_folder: Setting = "state") -> Text {
  program = settings.program("PROGRAM") else panic("PROGRAM isn't set")
  options = exec.Start {
    input: :terminal,
    output: :terminal,
    rows: 24,
    columns: 80,
    settings: [exec.EnvVar { name: "XDG_STATE_HOME", value: state_folder }],
    input_permit: exec.any_input(),
  }

  :started(child) = exec.start(program, options) else panic("it didn't start")
  terminal = Exec.stream(child, :input) else panic("it has no terminal")
  var screen = tui.Pane.new(80, 24, 0)
  var shown = press(terminal, edit screen, "", "Seed")
  for (keys, expected) in steps { shown = press(terminal, edit screen, keys, expected) }
  terminal.add("q".bytes)

  // Read to the end, since it can't end while the terminal's buffer is full.
  while tasks.limit_waits(30s, () => terminal.next()) is not none {}
  if not exec.wait_for_end(child) is :exited(0) { panic("it didn't end cleanly") }
  shown
}

fn pasted(text: Str) -> Text { "\x1b[200~{text}\x1b[201~" }

fn code_on(screen: Str) -> Text {
  (_, some(rest)) = screen.cut_text("to your partner: ") else panic("there's no code on {screen}")
  rest[..17]
}

fn play_on_board() {
  sent = code_on(sit_down([
    ("blue heron{down}\r", "The aim"),
    ("\r4s{confirm}", "This list serves C4."),
  ]))
  _ = sit_down([
    ("blue heron{down}{down}\r", "The aim"),
    ("\reDSMGF-B7PX8-2EPUG\r", "C4 Something made by Marchetti"),
    ("1{pasted(sent)}4\r", "✓ code 1"),
  ])
  _ = sit_down([("blue heron{down}{down}\r", "1 exchange"), ("\t", "18 of 50 left")])
}

// The long message is about 800 KB, and quotes its codes 10,000 times.
fn paste_messages() {
  quote = "\r> Voilà 🙂 UNB4W-65MMT-EBMMC, 6N4T2-2262A-6SZAY. Thanks for SVKFD-LHP67-MAM7L!"
  screen = sit_down(
    [
      ("paper moon{down}{down}\r", "The aim"),
      ("\r{pasted("No code yet.\r".repeat(10_000))}", "No code was found"),
      (
        pasted("Here's C4 (2426A-223J2-AHBLH){quote.repeat(10_000)}"),
        "Code 2, received: 9 objects",
      ),
      (pasted("2426A-223J2-AHB;H {quote}".repeat(10_000)), "and 9999 more"),
      (pasted("Again:\r2426a-223j2-ahblh."), "Code 1, received: 5 objects"),
      ("e{pasted(quote.repeat(10_000))}{pasted("6N4T2-2262A-6SZAY")}\r", "Code 2, received"),
      ("e{pasted("Again:\r2426a-223j2-ahblh.")}\r", "Code 1, received: 5 objects"),
    ],
    "messages",
  )
  if not screen.contains("Board: ") or not screen.contains("2 exchanges") { panic("{screen}") }
}

fn main() {
  play_on_board()
  paste_messages()
  sent = code_on(sit_down([
    ("paper moon{down}\r", "The aim"),
    ("\r{down.repeat(24)} s{confirm}", "1 exchange"),
  ]))

  _ = sit_down([
    ("Paper Moon{down}{down}\r", "The aim"),
    ("\reZ{sent[1..]}\r", "A character is mistyped"),
    ("\x15{pasted("A".repeat(100_000))}\r", "A code has 15"),
    ("\x15{sent}\r", "1 exchange"),
  ])
  _ = sit_down([
    ("paper moon{down}{down}\r", "Dowager's Compass"),
    ("n{confirm}", "You found it: 1 exchange,"),
  ])

  _ = sit_down([
    ("{pasted("long seed ".repeat(10_000))}{down}\r", "The aim"),
    ("\rk", "Your clue card"),
    ("\ras{confirm}", "1 exchange"),
  ])
}
