// Closing a dialog, and what it takes to name an object or send a list, which can't be undone.
import random
import tasks
import server/scenarios
import ./facts { Role }
import ./machine { leave, on_machine, press, screen_of, start }
import ./player { Player, confirm, down, left, pasted, right }
import ./samples { five, nine, numbers, own_list, their_card }

// The keys that lead to each place where text can land. All have something to name and to send.
table Place      | keys: Str {
  catalog        | ""
  filter         | right
  help           | "?"
  card           | "k"
  field          | "e"
  sending        | "s"
  naming         | "n"
  sending_unsure | "s{right}{left}"
  naming_unsure  | "n{right}{down}"
  sending_again  | "s{right}\x1bs"
  naming_again   | "n{right}\x1bn"
}

fn player_at(place: Place, role: Role = :archivist) -> Player {
  var ann = Player.new(role)
  _ = ann.press(" {place.keys}")
  ann
}

fn Player.has_named_or_sent(self) -> Bool {
  current = @state.game
  current.named is not none or current.exchanges.any(sent => sent.sender == current.role)
}

fn plain_characters() -> List<Text> {
  List.filled_by(95, at => "{Char(u8(32 + at))}") + ["\t", "\r", "\n", "→", "é", "🙂"]
}

// Evenly drawn text would seldom open a dialog and then answer it.
const likely: List<Text> = ["n", "s", "y", " ", "\t", "\r", "\n", "[C", " {nine} "]

test "no plain text, typed or pasted, names an object or sends a list" (
  role: Role,
  place: Place,
  seed: u64,
) {
  set_time_limit(120s)
  var ann = player_at(place, role), rng = random.new(seed)
  characters = plain_characters()
  for _ in 0..4 {
    var text = ""
    for _ in 0..5 {
      text.add(likely[rng.below(likely.size)] + characters[rng.below(characters.size)])
      text.add(likely[rng.below(likely.size)])
    }

    _ = ann.press(text + pasted(text))
    expect not ann.has_named_or_sent()
  }
}

test "no character answers a dialog, alone or before a line break" {
  var ann = player_at(each(Place.sending, :naming))
  asking = copy ann.state
  for char in plain_characters() {
    ann.state = asking
    _ = ann.press("{char}\r")
    expect not ann.has_named_or_sent()
  }
}

test "→ and then Enter sends, as the dialog says" {
  var arc = Player.new(:archivist)
  expect arc.press("234s\r").contains("→ then Enter make the code")
  expect arc.press(right).contains("Now Enter make the code") and not arc.has_named_or_sent()

  screen = arc.press("\r")
  expect screen.contains(own_list) and screen.contains("1 exchange,")
}

test "→ and then Enter names, as the dialog says" {
  var arc = Player.new(:archivist)
  expect arc.press("{down.repeat(24)}ny\r").contains("→ then Enter name it")
  expect arc.press(right).contains("Now Enter name it") and not arc.has_named_or_sent()
  expect arc.press("\r").contains("You found it")
}

test "a second → doesn't take the first one back" {
  var arc = Player.new(:archivist)
  screen = arc.press("2s{right}{right}\r")
  expect screen.contains("2326E-62222-H7Q7W") and screen.contains("This list serves A2.")
  expect numbers(arc.state.shown()) == [6, 18, 23, 24, 28]
}

test "text that comes after a → takes it back" {
  var ann = player_at(each(Place.sending, :naming))
  screen = ann.press("{right}{each("Hi", "\t", "\n", "月")}\r")
  expect screen.contains("→ then Enter") and not ann.has_named_or_sent()
  _ = ann.press(confirm)
  expect ann.has_named_or_sent()
}

test "a message that arrives as keys names no object and sends no list" with scenarios {
  keys = each("Any luck? Here is C4: {five}", "Two lists\r", "eHere is C4: {five}\rAny luck?")
  on_machine(() => {
    ann = start(`"paper moon" archivist`)
    press(ann, "\r", "0 exchanges")
    ann.type_text(keys)
    _ = tasks.sleep(1s)
    before = screen_of(ann)
    leave(ann, :ctrl_c)

    again = start(`"paper moon" archivist`)
    press(again, "", "Bellwether")
    for screen in [before, screen_of(again)] {
      expect not screen.contains("Tell your partner to name") and not screen.contains("1→")
    }
  })
}

test "u isn't offered for a clue that isn't applied, and just closes the choice of list" {
  var arc = Player.new(:archivist)
  offer = arc.press(pasted("{their_card} {nine}") + "2")
  expect offer.contains("Choose the list") and not offer.contains("undo")
  expect not arc.press("u").contains("Choose the list")
  expect arc.state.game.applied.all(how => how is none)
}

test "Esc closes every dialog, and changes nothing else" {
  (keys, title) = each(
    ("3", "Choose the list for C3"),
    ("e6N4", "Enter your partner's code"),
    ("k", "Your clue card"),
    ("n{right}", "Name the object"),
    ("s{right}", "Send your shortlist"),
    ("{left}x", "Not yet"),
  )
  var arc = Player.new(:archivist)
  _ = arc.press(pasted("{their_card} {nine}") + " 1")
  before = copy arc.state
  expect arc.press(keys).contains(title)
  expect not arc.press("\x1b").contains(title) and arc.state == before
}
