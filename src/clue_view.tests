// The clue card and the board, as two partners use them.
import ./facts { Role }
import ./player { Player, down, left, pasted }
import ./shortlist { Shortlist }

// The four rows of clues, with single spaces.
fn clue_rows(screen: Str) -> List<Text> {
  screen.lines()[17..21].map(line => line.words().list().join(" "))
}

test "the partner's clues show once their card is entered, and either may still begin" {
  var con = Player.new(:conservator), arc = Player.new(:archivist)
  for screen in [arc.press(""), arc.press("b")] {
    for held in con.state.game.half.clues { expect not screen.contains(held.sentence()) }
  }

  expect arc.press("").contains("You have no card yet")

  card = con.clue_card()
  screen = arc.press(each("be{card}\r", pasted(" {card.lower_ascii().replace("-", "")}\n")))
  expect clue_rows(screen) == [
    "C1 It is not remembered for a crime.",
    "C2 Nothing made of brass has the same history.",
    "C3 Nothing made by Hildreth has the same history.",
    "C4 Nothing made of marble is in the same room.",
  ]
  for shown in [screen, con.press("")] {
    expect shown.contains("0 exchanges") and shown.contains("Either of you may begin")
  }

  expect arc.press("b").contains("A1 It is not the work of a forger.")
}

test "your own card, or another seed's, is refused" {
  (words, role, problem) = each(
    ("paper moon", Role.archivist, "from your own side"),
    ("paper moons", Role.conservator, "it's for another"),
  )
  var other = Player.new(role, words), arc = Player.new(:archivist)
  before = copy arc.state.game
  expect arc.press(pasted(other.clue_card())).contains(problem)
  expect arc.state.game == before
}

test "every way to mistype one character of a card is refused" {
  var con = Player.new(:conservator), arc = Player.new(:archivist)
  card = con.clue_card()
  before = copy arc.state.game
  for at, meant in card.bytes {
    for byte in u8(' ')..='~' {
      if byte.upper_ascii() == meant or (byte == ' ' and meant == '-') { continue }
      arc.state.enter_code("{card[..at]}{Char(byte)}{card[at + 1..]}")
      expect arc.state.dialog is some(:enter_code(_)) and arc.state.game == before
    }
  }
}

test "a card is no exchange, however often or late it's entered" {
  var con = Player.new(:conservator), arc = Player.new(:archivist)
  _ = con.press(" ")
  _ = arc.press(pasted(con.send()))
  expect con.press(pasted(arc.clue_card()).repeat(2) + "\t").contains("Waiting for your partner")
  expect arc.press(pasted(con.clue_card()).repeat(2)).contains("It's your turn")
  for side in [con, arc] {
    expect side.state.game.has_card() and side.state.game.exchanges.size == 1
  }
}

// The objects' numbers, as players see them.
fn numbers(list: Shortlist) -> List<Int> { list.ids().map(id => id + 1) }

fn list_of(wanted: [Int]) -> Shortlist { Shortlist.matching(id => wanted.has(id + 1)) }

test "a clue's key shortlists its group whatever is crossed out, or takes it off" {
  var con = Player.new(:conservator)
  _ = con.press("{left}" + "x{down}".repeat(10) + "123")
  expect numbers(con.state.shortlist) == [3, 8, 10, 12, 16, 19, 20, 38, 49]
  _ = con.press("2")
  expect numbers(con.state.shortlist) == [3, 10, 12, 38]
  _ = con.press("3")
  expect numbers(con.state.shortlist) == [3, 10, 12, 38, 49]
}

// A2 and A4 are about makers and A3 about materials. A3 and A4 both name the sunk objects.
test "a sent list's page says which clues it serves, and the partner's page doesn't" {
  (list, served) = each(
    (list_of([3, 8, 26, 28, 38]), "A3 and A4"),
    (list_of([3, 8, 26, 28, 38, 11, 30, 31, 39, 44]), "A2 and A4"),
    (list_of([8, 26, 28, 38]), "no clue"),
  )
  var arc = Player.new(:archivist, "game 2"), con = Player.new(:conservator, "game 2")
  arc.state.shortlist = list
  sent = arc.send()
  expect arc.press("").contains("This list serves {served}.")
  expect not con.press(pasted(arc.clue_card()) + pasted(sent)).contains("serves")
}
