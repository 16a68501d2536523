// Typing and pasting in the dialog that e opens.
import ./player { Player, each_way_to_paste, pasted }
import ./samples {
  five, five_numbers, mistyped_five, nine, nine_numbers, numbers, own_list, their_card,
}

test "the dialog keeps a code apart from the words next to it" {
  var arc = Player.new(:archivist)
  gap = each("\n", "\t", "\u{a0}", "\u{2028}", "\u{200b}", "\u{200e}", "\u{85}", "\x0b", "码")
  _ = arc.press(each_way_to_paste("C2{gap}{nine}{gap}thanks"))
  expect numbers(arc.state.shown()) == nine_numbers
}

test "a code that's broken over lines is accepted in the dialog, even after a refusal" {
  var arc = Player.new(:archivist)
  _ = arc.press(each("e", "e-\r", "eoops\r\x15"))
  _ = arc.press(pasted("6N4T2-{each("\n", "\r", "\r\n")}2262A-6SZAY") + "\r")
  expect numbers(arc.state.shown()) == nine_numbers
}

test "a refused message can be corrected, by keys or by a paste" {
  var arc = Player.new(:archivist)
  _ = arc.press(each_way_to_paste("Here's C4\n{mistyped_five}"))
  _ = arc.press("\x7f" + each("H", pasted("H")) + "\r")
  expect numbers(arc.state.shown()) == five_numbers
}

test "two messages that are pasted in the dialog stay apart" {
  var arc = Player.new(:archivist)
  first = pasted("For C2 and C3: {nine}{each("", "\n", "\r", "\r\n", "\t")}")
  screen = arc.press("e{first}{pasted("Here's C4: {five}")}\r")
  expect arc.state.game.exchanges.map(sent => numbers(sent.list)) == [nine_numbers, five_numbers]
  expect screen.contains("2 exchanges") and arc.state.dialog is none
}

test "a code that's pasted in pieces opens" {
  var arc = Player.new(:archivist)
  _ = arc.press("e{pasted("6N4T2-22")}{pasted("62A-6SZAY")}\r")
  expect numbers(arc.state.shown()) == nine_numbers
}

const separator_keys: List<Text> = ["\n", "\t", "\x1b\r"]  // Ctrl-J, Tab and Alt-Enter

test "a line break or Tab that's typed in the dialog keeps a code apart from the next word" {
  var arc = Player.new(:archivist)
  arc.session.send_keys("e{their_card}{each(separator_keys)}and {nine}\r")
  screen = arc.press("")
  for label in ["C1", "C2", "C3", "C4"] { expect screen.contains("  {label} ") }
  expect numbers(arc.state.shown()) == nine_numbers and screen.contains("1 exchange,")
}

const short_messages: List<Text> = [
  nine,
  "C4: {five}",
  "{their_card} is my card",
  own_list,
  "2426A-223J2-AHB;H",
  "see 6n4t2-2262a-6sza",
  "6N4T2-2262A-\r\n6SZAY",
  "Thanks",
  "ok",
  "码",
]

// Enters the keys in the dialog, which has to do just what pasting `text` on the catalog does.
fn expect_field_holds(start: Player, keys: Str, text: Str) {
  var typing = Player.at(start.state, 24), whole = copy start.state
  typing.session.send_keys("e{keys}\r")
  _ = typing.press("")
  whole.enter_text(text)

  expect typing.state.game == whole.game
  if typing.state.dialog is some(:enter_code(entry)) {
    expect whole.dialog is some(:enter_code(other)) and entry.problem == other.problem
  } else {
    expect typing.state.dialog == whole.dialog
  }
}

test "any two messages stay apart in the dialog, whichever is pasted beside the other" {
  set_time_limit(120s)
  arc = Player.new(:archivist)
  first = each(short_messages)
  for second in short_messages {
    both = "({first} {second})"
    expect_field_holds(arc, "({pasted(first)}{pasted(second)})", both)
    expect_field_holds(arc, "{pasted(second)})\x01{pasted(first)}\x01(", both)
  }
}

test "a line break or Tab is a space in the dialog, typed or pasted, wherever the cursor is" {
  arc = Player.new(:archivist)
  gap = each(separator_keys + ["\n", "\r", "\r\n", "\t"].map(white => pasted(white)))
  back = "\x1b[D".repeat(five.size)
  for keys in ["{nine}{gap}{five}", "{nine}{five}{back}{gap}", "{pasted(nine)}{gap}{five}"] {
    expect_field_holds(arc, keys, "{nine} {five}")
  }
}

test "a paste's last line break keeps it apart from what's typed next" {
  keys = pasted("C2: {nine}{each("\n", "\r", "\r\n", "\t")}") + five
  expect_field_holds(Player.new(:archivist), keys, "{nine} {five}")
}

test "a code opens wherever it's cut into three pastes" {
  set_time_limit(120s)
  arc = Player.new(:archivist)
  first = each(1..16)
  for second in first + 1..17 {
    keys = pasted(nine[..first]) + pasted(nine[first..second]) + pasted(nine[second..])
    expect_field_holds(arc, keys, nine)
  }
}

test "pieces of a code are joined within a message too" {
  keys = each(
    "C4: {pasted("6N4T2-")}{pasted("2262A-")}{pasted("6SZAY\n")}",
    "C4: 6N4T2-22A-6SZAY{"\x1b[D".repeat(7)}{pasted("62")}",
    "C4: N4T2-2262A-6SZAY{"\x1b[D".repeat(16)}{pasted("6")}",
  )
  expect_field_holds(Player.new(:archivist), keys, nine)
}

test "the dialog keeps its cursor through a refusal, and can undo a paste" {
  var arc = Player.new(:archivist)
  expect arc.press("e2426A-223J2-AHBXH\x1b[D\r").contains("A character is mistyped.")
  _ = arc.press("\x12\x7fL{pasted("oops")}\x1f\r")
  expect numbers(arc.state.shown()) == five_numbers
}

test "Esc throws away what was typed" {
  var arc = Player.new(:archivist)
  expect arc.press("e6N4T2-22").contains("6N4T2-22")
  expect arc.press("\x1be").contains("XXXXX-XXXXX-XXXXX")
  screen = arc.press("\r")
  expect screen.contains("No code was found") and screen.contains("0 exchanges")
}

test is_piece {
  "6N4T2-22", "62A-6SZAY", ""     => true
  "C4: ", "6N4T2-", ""            => true
  "6N4T2-22", "62", "A-6SZAY."    => true
  "6N4T2-2262A-", "6SZAY ", "bye" => true
  "6N4", "T2", ""                 => false
  "6N4T2-2262A-6SZAY", "y", ""    => false
  "6N4T2-2262A-6SZ", "AY", "Y"    => false
  "66N4T2-", "2262A", ""          => false
  "6N4T2-22", "62A and more", ""  => false
}
