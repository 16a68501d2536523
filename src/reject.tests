import ./player { Player, pasted }
import ./samples { mistyped_five, nine, nine_numbers, numbers, own_card, own_list }

test "a message with only your own side's codes, or with none, is refused" {
  var arc = Player.new(:archivist)
  before = copy arc.state.game
  for (text, problem) in [
    ("Thanks for {own_card}!", "That code is from your own side."),
    ("No code yet, sorry. Try me on 2027-01-09.", "No code was found."),
    ("You sent {own_list}\nand {own_card}", "That code is from your own side."),
    ("Thanks", "No code was found."),
  ] {
    expect arc.press(pasted(text)).contains(problem)
    expect arc.press("\x1b").contains("0 exchanges") and arc.state.game == before
  }
}

test "a bad code beside good ones is named, and costs nothing" {
  (bad, rest, reason) = each(
    (mistyped_five, "", "A character is mistyped."),
    ("2426A-223J2-AHB1H", "", "A character is mistyped."),
    ("2426A-223J2-A0B1H", "", "Codes have only"),
    ("32222-22222-8UJA9", "", "That code is garbled"),
    (mistyped_five, "{own_list} 32222-22222-8UJA9", "and 1 more."),
  )
  var arc = Player.new(:archivist)
  if each(true, false) { _ = arc.press(pasted(nine) + "\t") }
  notice = arc.press(pasted("Here's C4: {bad} {rest}\n> {nine}"))
  expect notice.contains("{bad} was refused") and notice.contains(reason)
  screen = arc.press("\r")
  expect screen.contains("Code 1, received: 9 objects") and screen.contains("1 exchange,")
}

test "the notice names the first bad code of any kind, and counts the rest" {
  var arc = Player.new(:archivist)
  notice = arc.press(pasted("2426A-223J2-AHBL, 2323A-2A322-WTVQ9, A7N8E-N2M2A-DUW6X and {nine}"))
  expect notice.contains("2426A-223J2-AHBL was refused, and 2 more.")
  expect notice.contains("A character is mistyped.")
  screen = arc.press("\r")
  expect screen.contains("Code 1, received: 9 objects") and screen.contains("1 exchange,")
}

test "a message with just a bad code of your partner's says what's wrong with it" {
  var arc = Player.new(:archivist)
  before = copy arc.state.game
  screen = arc.press(pasted(each("C4: {mistyped_five}.", "> {own_list}\n{mistyped_five}")))
  expect screen.contains("A character is mistyped. No turn was used.") and arc.state.game == before
}

test "a code that's typed alone with a 1 in it is told what a code can have" {
  var arc = Player.new(:archivist)
  expect arc.press("e2426A-223J2-AHB1H\r").contains("Codes have only")
}

test "words, a date and punctuation around a good code get no notice" {
  var arc = Player.new(:archivist)
  _ = arc.press(pasted("black-white-green, 2027-01-09: {nine}."))
  expect numbers(arc.state.shown()) == nine_numbers and arc.state.dialog is none
}

test "hyphenated words aren't reported as a bad code" {
  var arc = Player.new(:archivist)
  expect arc.press(pasted("It's black-white-green")).contains("No code was found.")
  expect arc.press("\x1b" + pasted("cards-{own_card}")).contains("from your own side")

  _ = arc.press("\x1b" + pasted(each("Three-seven-eight {nine}", "these-lists-{nine}-serve-clues")))
  expect numbers(arc.state.shown()) == nine_numbers and arc.state.dialog is none
}

// The Conservator's card for "game 18" is psysr-caljx-lkcmp.
test "a lone code with no numeral is told from words by its seal or its capitals" {
  (typed, problem) = each(
    ("psysr-caljx-lkcmo", "Codes have only"),
    ("psysr-caljx-lkcmo.", "A character is mistyped."),
    ("BLACK-WHITE-GREEN", "Codes have only"),
    ("black-white-green", "No code was found."),
  )
  var arc = Player.new(:archivist, "game 18")
  expect arc.press(pasted(typed)).contains(problem)
}

test "what's joined on to a good code or a slip isn't a bad code too" {
  (text, named) = each(
    ("LISTS-{nine}-SERVE", ""),
    ("LISTS-{mistyped_five}-SERVE", mistyped_five),
    ("THESE-THREE-LISTS-{nine}", "THESE-THREE-LISTS"),
  )
  found = rejects_in(samples.seed_of("paper moon"), :conservator, text)
  expect found.map(bad => bad.written).join(" ") == named
}
