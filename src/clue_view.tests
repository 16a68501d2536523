// The clue card and the board, as two partners use them.
import ./facts { Facet, Role }
import ./player { Player, cells, confirm, down, left, pasted, right, single_spaced, up }
import ./samples { list_of, numbers }

// The four rows of clues, with single spaces.
fn clue_rows(screen: Str) -> List<Text> { screen.lines()[17..21].map(line => single_spaced(line)) }

test "the partner's clues show once their card is entered, and either may still begin" {
  var con = Player.new(:conservator), arc = Player.new(:archivist)
  for screen in [arc.press(""), arc.press("b")] {
    for held in con.state.game.half.clues { expect not screen.contains(held.sentence()) }
  }

  expect arc.press("").contains("You have no card yet")

  card = con.clue_card()
  screen = arc.press(each("be{card}\r", pasted(" {card.lower_ascii().replace("-", "")}\n")))
  expect clue_rows(screen) == [
    "C1 It is not remembered for a crime. 1 apply",
    "C2 Nothing made of brass has the same history. 2 apply",
    "C3 Nothing made by Hildreth has the same history. 3 apply",
    "C4 Nothing made of marble is in the same room. 4 apply",
  ]
  for shown in [screen, con.press("")] {
    expect shown.contains("0 exchanges") and shown.contains("Either of you may begin")
  }

  expect arc.press("b").contains("A1 It is not the work of a forger.")
}

test "your own card, or another seed's, is refused" {
  (words, role, problem) = each(
    ("paper moon", Role.archivist, "from your own side"),
    ("paper moons", Role.conservator, "it's for another"),
  )
  var other = Player.new(role, words), arc = Player.new(:archivist)
  before = copy arc.state.game
  expect arc.press(pasted(other.clue_card())).contains(problem)
  expect arc.state.game == before
}

test "every way to mistype one character of a card is refused" {
  var con = Player.new(:conservator), arc = Player.new(:archivist)
  card = con.clue_card()
  before = copy arc.state.game
  for at, meant in card.bytes {
    for byte in u8(' ')..='~' {
      if byte.upper_ascii() == meant or (byte == ' ' and meant == '-') { continue }
      arc.state.enter_text("{card[..at]}{Char(byte)}{card[at + 1..]}")
      expect arc.state.dialog is some(:enter_code(_)) and arc.state.game == before
    }
  }
}

test "a card is no exchange, however often or late it's entered" {
  var con = Player.new(:conservator), arc = Player.new(:archivist)
  _ = con.press(" ")
  _ = arc.press(pasted(con.send()))
  expect con.press(pasted(arc.clue_card()).repeat(2) + "\t").contains("Waiting for your partner")
  expect arc.press(pasted(con.clue_card()).repeat(2)).contains("It's your turn")
  for side in [con, arc] {
    expect side.state.game.has_card() and side.state.game.exchanges.size == 1
  }
}

test "a clue's key shortlists its group whatever is crossed out, or takes it off" {
  var con = Player.new(:conservator)
  _ = con.press("{left}" + "x{down}".repeat(10) + "123")
  expect numbers(con.state.shortlist) == [3, 8, 10, 12, 16, 19, 20, 38, 49]
  _ = con.press("2")
  expect numbers(con.state.shortlist) == [3, 10, 12, 38]
  _ = con.press("3")
  expect numbers(con.state.shortlist) == [3, 10, 12, 38, 49]
}

// A2 and A4 are about makers and A3 about materials. A3 and A4 both name the sunk objects.
test "a sent list's page says which clues it serves, and the partner's page doesn't" {
  (list, served) = each(
    (list_of([3, 8, 26, 28, 38]), "A3 and A4"),
    (list_of([3, 8, 26, 28, 38, 11, 30, 31, 39, 44]), "A2 and A4"),
    (list_of([8, 26, 28, 38]), "no clue"),
  )
  var arc = Player.new(:archivist, "game 2"), con = Player.new(:conservator, "game 2")
  arc.state.shortlist = list
  sent = arc.send()
  expect arc.press("").contains("This list serves {served}.")
  expect not con.press(pasted(arc.clue_card()) + pasted(sent)).contains("serves")
}

// The values of a facet that the filter doesn't cross out.
fn remaining(screen: Str, facet: Facet) -> Text {
  names = List.filled_by(10, value => facet.value_name(value))
  names.filter(name => not screen.contains("✗ {name}")).join(" ")
}

fn reasons_on(screen: Str) -> Text { screen.lines()[16][34..].trim() }

// The lines between the naming dialog's question and its last sentence.
fn warnings_on(screen: Str) -> List<Text> {
  (_, some(rest)) = screen.cut_text("Is it No. ") else panic("no question on {screen}")
  lines = rest.cut_text("Right or wrong").0.lines()
  lines[1..lines.size - 1]
    .map(line => "{cells(line)[2].trim()}")
    .filter(line => not line.is_empty())
}

fn Player.turn_to_catalog(edit self) -> Text {
  while not @press("").contains("Catalog: ") { _ = @press("\t") }
  @press("")
}

fn archivist_with_card(words: Str) -> Player {
  var con = Player.new(:conservator, words), arc = Player.new(:archivist, words)
  _ = arc.press(pasted(con.clue_card()))
  arc
}

test "two partners solve a puzzle on their boards" {
  var con = Player.new(:conservator), arc = archivist_with_card("paper moon")
  var screen = arc.press("1")
  expect remaining(screen, :history) == "bartered pawned wagered buried mislaid scorched sunk"
  expect screen.contains("35 of 50 left")
  expect arc.press("2").contains("C2 needs a list from your partner")
  screen = arc.press("\r" + pasted(con.clue_card()))
  expect clue_rows(screen)[0].ends_with("✓ applied") and clue_rows(screen)[1].ends_with("2 apply")

  _ = con.press("23")
  _ = arc.press(pasted(con.send()) + "2\r3\r")
  expect con.press("").contains("This list serves C2 and C3.")
  screen = arc.turn_to_catalog()
  expect remaining(screen, :history) == "scorched sunk" and screen.contains("10 of 50 left")
  expect clue_rows(screen)[1..3].all(row => row.contains("✓ code 1"))
  expect reasons_on(arc.press(left)) == "ransomed is out: C1, C2, C3"
  screen = arc.press("{right}1")
  expect remaining(screen, :history) == "stolen scorched sunk" and screen.contains("15 of 50 left")
  expect arc.press("1").contains("10 of 50 left")

  _ = arc.press("b234")
  expect con.press(pasted(arc.send()) + "4").contains("Code 2, received: 15 objects")
  expect arc.press("").contains("This list serves A2, A3 and A4.")
  expect numbers(con.state.shortlist) == [7, 18, 24, 36, 45]
  _ = arc.press(pasted(con.send()) + "b4\r")
  expect con.press("").contains("This list serves C4.")
  _ = arc.turn_to_catalog()
  expect numbers(arc.state.shown()) == [1, 5, 25, 28, 32, 41]

  _ = arc.press("a")
  _ = con.press(pasted(arc.send()) + pasted(arc.clue_card()) + "12{up}\r3{up}\r4{up}\r")
  expect arc.press("").contains("This list serves no clue.")
  _ = con.turn_to_catalog()
  expect numbers(con.state.shown()) == [14, 25, 34, 46, 47]
  expect warnings_on(con.press("\x1b[Zn")) == ["A1, A2, A3 and A4 rule it out."]
  screen = con.press("n{down}{down}n")
  expect screen.contains("Is it No. 25,") and warnings_on(screen).is_empty()
  expect con.press(confirm).contains("You found it: 4 exchanges")
}

// C4 is "Something made by Marchetti has the same history".
test "a wrong list is taken at its word, and choosing another replaces it" {
  var arc = archivist_with_card("blue heron")
  expect arc.press("1e2323A-2A322-WTVQ9\r").contains("5 objects, 2 ruled out")
  expect numbers(arc.state.shown()) == [6, 16, 24, 34, 36]
  expect remaining(arc.press("4\r"), :history) == "stolen bartered wagered sunk"
  expect arc.state.dialog is none

  _ = arc.press(" ")
  _ = arc.send()
  arc.receive(list_of([2, 15, 22, 32, 46]))
  offer = arc.press("4")
  expect offer.contains("Code 1, 5 objects: 6, 16, 24, 34, 36") and not offer.contains("Code 2")
  expect offer.contains("Code 3, 5 objects: 2, 15, 22, 32, 46")
  expect clue_rows(arc.press("{down}\x1b"))[3].contains("✓ code 1")
  expect clue_rows(arc.press("4{down}\r"))[3].contains("✓ code 3")

  screen = arc.turn_to_catalog()
  expect remaining(screen, :history) == "smuggled bartered buried mislaid sunk"
  expect screen.contains("18 of 50 left") and screen.contains("3 exchanges")
  expect not arc.press("4u").contains("✓ code")
}

test "any of a great many lists can be chosen" {
  var arc = archivist_with_card("paper moon")
  for number in 1..=30 { arc.receive(list_of([number])) }
  offer = arc.press("2")
  expect offer.contains("Code 30, 1 object: 30") and offer.contains("Enter apply")
  expect clue_rows(arc.press("{up.repeat(29)}\r"))[1].ends_with("✓ code 1")
}

test "the longest clue fits on both screens" {
  longest = "Something kept in the Orangery is of the same material."
  var con = Player.new(:conservator, "game 207"), arc = Player.new(:archivist, "game 207")
  expect arc.press("").contains(longest)
  expect con.press(pasted(arc.clue_card())).contains(longest)
  for number in 1..=10 { con.receive(list_of([number])) }
  screen = con.press("2\r3\r4\r")
  expect screen.contains(longest) and screen.count("✓ code 10") == 3
}

// No. 2 is shortlisted, stolen and sunk are marked by hand, and C1 rules out the crimes. The cursor
// is on smuggled.
fn archivist_with_marks() -> Player {
  var con = Player.new(:conservator), arc = Player.new(:archivist)
  _ = arc.press("{down} {left}{up}x{down.repeat(3)}x{up}")
  expect arc.press(pasted(con.clue_card()) + "1").contains("30 of 50 left")
  arc
}

test "x on a value that a clue rules out changes nothing, and names the clue" {
  (keys, reasons) = each(("", "smuggled is out: C1"), (down, "stolen is out: C1, your mark"))
  var arc = archivist_with_marks()
  expect reasons_on(arc.press(keys)) == reasons

  before = copy arc.state
  expect arc.press("x").contains("by C1.")
  expect arc.press("\r").contains("30 of 50 left") and arc.state == before
}

test "undoing a clue leaves your marks, and r leaves the clues" {
  (keys, crimes_and_deals, mishaps, count) = each(
    ("1", "ransomed smuggled bartered pawned wagered", "buried mislaid scorched", 40),
    ("r", "bartered pawned wagered", "buried mislaid scorched sunk", 35),
  )
  var arc = archivist_with_marks()
  screen = arc.press(keys)
  expect remaining(screen, :history) == "{crimes_and_deals} {mishaps}"
  expect screen.contains("{count} of 50 left")
}

test "naming warns of clues against the object and clues that aren't applied, but never stops you" {
  var arc = archivist_with_marks()
  screen = arc.press("\tn")
  expect screen.contains("Is it No. 2,")
  expect warnings_on(screen) == ["C1 rules it out.", "C2, C3 and C4 aren't applied."]
  expect arc.press(confirm).contains("not the Impatient Doorknob")
}

test "naming warns of clues about either fact, and not of your own marks" {
  var arc = archivist_with_marks()
  arc.receive(list_of([6, 19]))
  expect warnings_on(arc.press("n")) == ["C2, C3 and C4 aren't applied."]
  expect warnings_on(arc.press("n2\r4\rn")) == ["C2 and C4 rule it out.", "C3 isn't applied."]
}

test "naming says if you have no card" {
  var arc = Player.new(:archivist)
  expect warnings_on(arc.press("n")) == ["You have no card, so no clue is applied."]
}

test "in a narrow window, a clue's key gives way to its words" {
  var con = Player.new(:conservator)
  expect clue_rows(con.press(""))[2].ends_with("same history. 3 ★ its five")
  con.session.resize((56, 24))
  expect con.press("").contains("C3 Nothing made by Hildreth has the same history.")
}
