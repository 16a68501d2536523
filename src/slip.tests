// A code with one slip in it is never passed over in silence.
import ./desk { Desk }
import ./player { Player, each_way_to_paste, pasted }
import ./samples { five, five_numbers, just, nine, numbers }
import ./shortlist { Shortlist }

test "a code with one slip is named, and a quoted list doesn't pass for it" {
  slipped = each(
    "2426A-223J2-AHB;H",
    "2426A-223J2-AHBL",
    "2426A-223J2-AHBLHH",
    "2426A-223J2 AHBLH",
    "2426AX223J2-AHBLH",
    "2426A-\n223J2-AHBLH",
  )
  var arc = Player.new(:archivist)
  _ = arc.press(pasted(nine))
  notice = arc.press(each_way_to_paste("Here's C4: {slipped}\n> {nine}"))
  expect notice.contains("{slipped.replace("\n", " ")} was refused.")
  expect notice.contains("A character is mistyped.") and notice.contains("1 exchange,")
}

// tmux turns each LF of a paste into a CR, even one that follows a CR.
test "a line break in a code is one slip, even if it arrives as two CRs" {
  var arc = Player.new(:archivist)
  paste = pasted("C4: 2426A-\r\r223J2-AHBLH\r\r> {nine}")
  expect arc.press(each(paste, "e{paste}\r")).contains("2426A- 223J2-AHBLH was refused.")
}

test "a message with just a slip is refused as mistyped" {
  var arc = Player.new(:archivist)
  screen = arc.press(pasted(each("Here's C4: 2426A-223J2-AHB;H", "For C2 and C3: {nine}1️⃣")))
  expect screen.contains("A character is mistyped. No turn was used.")
  expect screen.contains("0 exchanges")
}

test "a code that a number emoji hides is named" {
  var arc = Player.new(:archivist)
  expect arc.press(pasted("1️⃣{nine}2️⃣{five}")).contains("{nine}2 was refused.")
  expect arc.state.game.exchanges.map(sent => numbers(sent.list)) == [five_numbers]
}

test "a slip in a card that has no numeral isn't taken for words" {
  var arc = Player.new(:archivist, "game 18")
  notice = arc.press(pasted("my card psysr-caljx-lkcma and z2222-22222-w3qc6"))
  expect notice.contains("psysr-caljx-lkcma was refused.")
  expect numbers(arc.state.shown()) == [1, 2, 3, 4, 5] and not arc.state.game.has_card()
}

// Each way to change, lose or add one character, using one of these.
fn slips_of(sent: Str, characters: [Text]) -> List<Text> {
  var slips = List<Text>()
  for at in 0..=sent.size {
    slips.extend(characters.map(added => "{sent[..at]}{added}{sent[at..]}"))
    if at == sent.size { continue }
    slips.extend(characters.map(other => "{sent[..at]}{other}{sent[at + 1..]}"))
    slips.push(sent[..at] + sent[at + 1..])
  }

  slips
}

// `start` has had `quoted` already. Some changes leave the code whole, as a full stop after it
// does, and then it has to arrive with no notice.
fn expect_noticed(start: Desk, quoted: Str, sent: Str, slipped: Str, around: (Str, Str)) {
  text = "Here: {around.0}{slipped}{around.1} and that's all"
  var alone = copy start, replying = copy start
  alone.enter_text(text)
  replying.enter_text("{text}\n> {quoted}")

  if message.codes_in(slipped.upper_ascii()).has(sent.upper_ascii()) {
    expect alone.dialog is none and replying.dialog is none and replying.game != start.game
    return
  }

  expect alone.dialog is some(:enter_code(entry)) and entry.problem == "A character is mistyped."
  expect replying.dialog is some(:notice(said))
    and said.contains(" was refused.\nA character is mistyped.")
  expect alone.game == start.game and replying.game == start.game
}

const odd_characters: List<Text> = [
  "\t",
  "\n",
  "\r",
  "\r\n",
  "\r\r",
  "\u{a0}",
  "\u{200b}",
  "\u{2011}",
  "é",
  "e\u{301}",
  "月",
  "👩🏽‍🎨",
  "2️⃣",
  "1️⃣",
]

test "every slip in one code is noticed" {
  var arc = Player.new(:archivist).state
  arc.enter_text(nine)
  printable = List.filled_by(95, at => "{Char(u8(32 + at))}")
  for slipped in slips_of(five, printable + odd_characters) {
    expect_noticed(arc, nine, five, slipped, ("", ""))
  }
}

const neighbors: List<(Text, Text)> = [
  ("", "."),
  ("(", ")"),
  ("these-lists-", "-serve-clues"),
  ("hello ", " again"),
  ("码", "码"),
  ("1️⃣", "🙂"),
  ("C4\n", "\n"),
]

test "a slip in any code or card of your partner's is noticed, whatever is around it" (
  role: Role,
  list: Shortlist?,
  is_lower: Bool,
  picks: (u8, u8, u8),
) {
  set_time_limit(120s)
  var mine = Player.new(role).state
  (chosen, partner) = (copy mine.game.seed, role.partner())
  quoted = code.encode(chosen, partner, just(if list == just(0) { 1 } else { 0 }))
  mine.enter_text(quoted)

  upper = match list {
    some(objects) => code.encode(chosen, partner, objects)
    none => code.encode_card(chosen, partner)
  }

  sent = if is_lower { upper.lower_ascii() } else { upper }
  (before, after) = neighbors[Int(picks.0) % neighbors.size]
  odd = odd_characters[Int(picks.1) % odd_characters.size]
  for slipped in slips_of(sent, ["-", " ", "x", "{Char(' ' + picks.2 % 95)}", odd]) {
    expect_noticed(mine, quoted, sent, slipped, (before, after))
  }
}
