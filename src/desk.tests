// What a paste does on each screen, and what a message leaves on the desk.
import ./facts { Role }
import ./player { Player, busy_keys, each_way_to_paste, pasted, right }
import ./samples {
  five, five_numbers, just, nine, nine_numbers, numbers, own_card, own_list, seed_of, their_card,
}

test "a code is picked out of a message, whose words apply no clue" {
  var arc = Player.new(:archivist)
  screen = arc.press(
    each(
      pasted("For C2 and C3: 6N4T2-2262A-6SZAY."),
      "evoilà 🙂 «6n4t2-2262a-6szay»\r",
      "e6n4t 22262 a6szay\r",
      pasted("6n4t 22262 a6szay"),
    )
  )
  expect screen.contains("Code 1, received: 9 objects, 0 ruled out")
  expect screen.contains("1 exchange,") and screen.contains("It's your turn")
  expect numbers(arc.state.shown()) == nine_numbers and arc.state.dialog is none
  expect not arc.state.game.has_card() and arc.state.game.applied == board.nothing_applied
}

test "a card and a list come in one message, and a reply's quoted codes are passed over" {
  var arc = Player.new(:archivist)
  first = each_way_to_paste("Morning! My card is {their_card}\n{nine}\nThat one serves C2 and C3.")
  for _ in 0..2 {
    screen = arc.press(first)
    expect screen.contains("Board: ") and screen.count(" apply") == 4
    for label in ["C1", "C2", "C3", "C4"] { expect screen.contains("  {label} ") }
    expect screen.contains("Code 1, received") and screen.contains("1 exchange,")
    expect numbers(arc.state.shown()) == nine_numbers
  }

  _ = arc.press("b234")
  expect arc.send() == own_list
  reply = arc.press(pasted("Here's C4 ({five})\n> For A2 to A4: {own_list}\n> > {nine}"))
  expect reply.contains("Code 3, received") and numbers(arc.state.shown()) == five_numbers
  expect reply.contains("3 exchanges") and reply.contains("It's your turn")

  question = arc.press(pasted("Did you get {nine}? I have your {own_list}"))
  expect question.contains("Code 1, received") and question.contains("3 exchanges")
  expect arc.state.dialog is none
}

test "several lists are entered in order, and the last new one opens" {
  var arc = Player.new(:archivist)
  screen = arc.press(each_way_to_paste("{nine}, then {five}, and again {nine}"))
  expect arc.state.game.exchanges.map(sent => numbers(sent.list)) == [nine_numbers, five_numbers]
  expect screen.contains("Code 2, received: 5 objects") and screen.contains("2 exchanges")
}

test "a quoted card or list shows again only if it's last and nothing is new" {
  (earlier, text, is_on_board, title) = each(
    (their_card, "{nine}\n> {their_card}", false, "Code 1"),
    (nine, "{their_card}\n> {nine}", true, "Catalog:"),
    ("{their_card} {nine}", "{their_card}, {nine}", false, "Code 1"),
    ("{their_card} {nine}", "{nine}, {their_card}", true, "Catalog:"),
  )
  var arc = Player.new(:archivist)
  _ = arc.press(pasted(earlier))
  (arc.state.page, arc.state.is_on_board) = (:catalog, false)
  expect arc.press(pasted(text)).contains(title) and arc.state.is_on_board == is_on_board
}

test "a typo that makes a spaced code look like a message is still refused" {
  var arc = Player.new(:archivist)
  before = copy arc.state.game
  screen = arc.press(pasted(each("6 {nine}", "{nine} y", "U-{their_card}")))
  expect screen.contains("A code has 15 letters and digits.") and arc.state.game == before
}

test "any other word of one character is ignored" {
  var arc = Player.new(:archivist)
  _ = arc.press(pasted(each("2 {nine}", "y {nine}", "{nine} x", "{nine} - 6", "6: {nine}")))
  expect numbers(arc.state.shown()) == nine_numbers
}

test "a message that's pasted over a refusal takes its place" {
  var arc = Player.new(:archivist)
  expect arc.press(pasted("Thanks for {own_card}!")).contains("from your own side")
  screen = arc.press(pasted("No code yet, sorry. Try me on 2027-01-09"))
  expect screen.contains("No code was found.") and not screen.contains("Thanks")
  expect screen.contains("0 exchanges") and not arc.state.game.has_card()

  _ = arc.press(pasted("{their_card}\n{nine}") + each("", "\r"))
  expect arc.state.game.has_card() and numbers(arc.state.shown()) == nine_numbers
  expect arc.state.dialog is none
}

const greeting = "My card is {their_card}, and here's {nine}"

test "a paste closes the help, your card or a notice, and is entered" {
  var arc = Player.new(:archivist)
  (keys, shown) = each(("?", "The aim"), ("k", own_card), ("s", "Your shortlist is empty"))
  expect arc.press(keys).contains(shown)

  screen = arc.press(pasted(greeting))
  for label in ["C1", "C2", "C3", "C4"] { expect screen.contains("  {label} ") }
  expect not screen.contains(shown) and screen.contains("1 exchange,")
  expect numbers(arc.state.shown()) == nine_numbers
}

test "the dialogs for naming, sending and choosing a list ignore a paste" {
  var arc = Player.new(:archivist)
  (keys, question) = each(
    ("n", "Is it No. 1,"),
    ("n{right}", "Now Enter"),
    (" s", "Make a code"),
    (pasted("{their_card} {five}") + "2", "Choose the list"),
  )
  screen = arc.press(keys)
  before = copy arc.state
  expect screen.contains(question) and arc.press(pasted(greeting)) == screen
  expect arc.state == before
}

test "whatever keys came before, a paste is entered as on the catalog, unless a question is open" (
  role: Role,
  choices: List<u8>,
) {
  set_time_limit(120s)
  start = Player.new(role).state
  var ben = Player.new(role.partner())
  _ = ben.press("a")
  (card, sent) = (ben.clue_card(), ben.send())
  texts = [sent, "My card is {card}, and here's {sent}", "{card} and {sent}X", "No code yet"]

  // The field that e opens has its own rules for a paste.
  drawn = choices.first_items(20).map(choice => busy_keys[Int(choice) % busy_keys.size])
  keys = drawn.filter(key => key != "e").join("")
  for last_key in ["", "?", "k", "s"] {
    for text in texts {
      var ann = Player.at(start, 24)
      _ = ann.press(keys + last_key)

      is_asking = ann.state.dialog is some(:send(_) | :name(..) | :choose_list(_))
      var expected = copy ann.state
      if not is_asking and expected.game.named is none {
        (expected.dialog, expected.is_reading_help) = (none, false)
        expected.enter_text(text)
      }

      _ = ann.press(pasted(text))
      expect ann.state == expected
    }
  }
}

type Pick = Int where 0 <= it < 4
type Piece = their_card | their_list(Pick) | my_card | my_list(Pick) | typo(Pick) | other_seed(Pick)

table Filler | text: Str {
  space      | " "
  stop       | "."
  dash       | "-"
  quote      | "\r\n> "
  clues      | " serves C2, C3 and 4: "
  script     | "码🙂"
  words      | " (never-ready-again) "
}

fn written(piece: Piece, current: Game) -> Text {
  (chosen, mine, theirs) = (current.seed, current.role, current.role.partner())
  match piece {
    :their_card => code.encode_card(chosen, theirs)
    :their_list(pick) => code.encode(chosen, theirs, just(pick))
    :my_card => current.clue_card()
    :my_list(pick) => code.encode(chosen, mine, just(pick))
    :typo(pick) => "Z" + code.encode(chosen, theirs, just(pick))[1..]
    :other_seed(pick) => code.encode(seed_of("moon"), theirs, just(pick))
  }
}

// The model enters the partner's new codes by hand, or else the last of their old ones.
test "drawn messages leave the desk as entering their codes one by one does" (
  role: Role,
  messages: List<List<(Filler, Piece, Bool)>>,
) {
  var pasting = Player.new(role).state
  var by_hand = copy pasting, seen = List<Piece>()
  for pieces in messages {
    var text = ""
    for (filler, piece, is_lower) in pieces {
      one = written(piece, pasting.game)
      text.add(filler.text + if is_lower { one.lower_ascii() } else { one })
    }

    pasting.enter_text("Hi{text}!")

    theirs = pieces.map(part => part.1).filter(piece => piece is :their_card | :their_list(_))
    var entered = List<Piece>()
    for piece in theirs {
      if not seen.has(piece) { entered.push(piece) }
      seen.push_unique(piece)
    }

    if entered.is_empty() { entered.extend(theirs.last_items(1)) }
    for piece in entered { by_hand.enter_text(written(piece, by_hand.game)) }

    expect pasting == Desk { ..by_hand, dialog: pasting.dialog }
    expect (pasting.dialog is some(:enter_code(_))) == theirs.is_empty()
    has_bad_code = pieces.any(part => part.1 is :typo(_) | :other_seed(_))
    expect (pasting.dialog is none) == (not theirs.is_empty() and not has_bad_code)

    (pasting.page, pasting.is_on_board) = (:catalog, false)
    (by_hand.page, by_hand.is_on_board) = (:catalog, false)
  }
}
