// Whole games, and how they end. Two scripted players solve puzzles as people would: they read the
// clues' words and the tallies off their screens, and never the program's own idea of a clue.
import tasks
import server/scenarios
import ./facts { Role }
import ./machine { leave, on_machine, press, screen_of, start }
import ./player { Player, cells, confirm, down, left, pasted, right }
import ./samples { five, nine, numbers, own_card, own_list, their_card }
import ./shortlist { Shortlist }

// A value in a filter panel, whose column is 0 or 1.
data Entry { column: Int, row: Int, name: Text, family: Text, is_out: Bool, is_on_page: Bool }

fn read_filters(screen: Str) -> List<Entry> {
  var entries = List<Entry>()
  for column in 0..2 {
    var family = ""
    for line in screen.lines()[2..15] {
      cell = cells(line)[3 + 2 * column].replace("✗", "x")
      if cell.starts_with(" ") or cell.starts_with("x ") {
        entries.push(Entry {
          column,
          row: entries.size % 10,
          name: cell[2..11].trim(),
          family,
          is_out: cell.starts_with("x"),
          is_on_page: not cell.ends_with("·"),
        })
      } else {
        family = cell.trim()
      }
    }
  }

  entries
}

fn read_clues(screen: Str) -> List<Text> {
  screen.lines()[17..21].map(line => "{line[5..line.find_or_end('.')]}")
}

fn column_of(sentence: Str) -> Int {
  if sentence.contains("same maker") or sentence.contains("same history") { 1 } else { 0 }
}

// Goes to a value, presses the key, and goes back.
fn press_on(edit who: Player, entry: Entry, key: Str) {
  steps = entry.column + 1
  _ = who.press(
    right.repeat(steps)
      + down.repeat(entry.row)
      + key
      + down.repeat(10 - entry.row)
      + left.repeat(steps)
  )
}

fn cross_out(edit who: Player, column: Int, should_go: fn(Entry) -> Bool) {
  for entry in read_filters(who.press("")) {
    if entry.column == column and not entry.is_out and should_go(entry) {
      press_on(edit who, entry, "x")
    }
  }
}

fn apply_family_clue(edit who: Player, sentence: Str) {
  entries = read_filters(who.press(""))
  named = entries.first_where(entry => sentence.contains(entry.family)) else panic("no family")
  cross_out(
    edit who,
    named.column,
    entry => (entry.family == named.family) == sentence.contains(" not "),
  )
}

// The clues that each code will be for.
fn plan_codes(clues: [Text]) -> List<List<Text>> {
  clues[1..]
    .group_by(sentence => if sentence.starts_with("Nothing") {
      "{column_of(sentence)}"
    } else {
      "{sentence}"
    })
    .values()
}

fn pass_groups(edit sender: Player, edit receiver: Player, clues: [Text]) {
  for entry in read_filters(sender.press("")) {
    if clues.any(sentence => sentence.contains(" {entry.name} ")) {
      press_on(edit sender, entry, " ")
    }
  }

  _ = receiver.press("e{sender.send()}\r")
  cross_out(
    edit receiver,
    column_of(clues[0]),
    entry => entry.is_on_page == clues[0].starts_with("Nothing"),
  )
}

// The sender's page says which clues the list serves, and the receiver applies just those.
fn pass_groups_by_board(edit sender: Player, edit receiver: Player, clues: [Text]) {
  // Two clues may name one group, and a second press would take it off again.
  var groups = Set<Text>()
  for at, sentence in read_clues(sender.press("")) {
    group = sentence.cut_text(" has the ").0.cut_text(" is ").0
    if clues.has(sentence) and groups.add(group) { _ = sender.press("{at + 1}") }
  }

  _ = receiver.press("e{sender.send()}\rb")
  (_, some(rest)) = sender.press("").cut_text("This list serves ") else panic("it doesn't say")
  for key in rest.cut('.').0.bytes {
    if key.is_digit() { _ = receiver.press("{Char(key)}\x1b[F\r") }
  }

  _ = receiver.press("b")
}

// Players have only the help to go by, so this turns the page only if the help says to.
fn finish_as_help_says(edit who: Player) {
  (_, some(advice)) = who.press("?").cut_text(" Finish ") else panic("no advice on finishing")
  _ = who.press("\r")
  if advice.contains("Tab to the catalog") {
    while not who.press("\t").contains("Catalog: ") {}
  }

  _ = who.press("a")
}

fn expect_found_at_par(words: Str, uses_board: Bool) {
  var mover = Player.new(:conservator, words), waiter = Player.new(:archivist, words)
  (mover_clues, waiter_clues) = (read_clues(mover.press("")), read_clues(waiter.press("")))
  if uses_board {
    _ = mover.press("e{waiter.clue_card()}\r1b")
    _ = waiter.press("e{mover.clue_card()}\r1b")
  } else {
    apply_family_clue(edit mover, waiter_clues[0])
    apply_family_clue(edit waiter, mover_clues[0])
  }

  var mover_plan = plan_codes(mover_clues), waiter_plan = plan_codes(waiter_clues)
  if mover_plan.size < waiter_plan.size {
    swap(edit mover, edit waiter)
    swap(edit mover_plan, edit waiter_plan)
  }

  while mover_plan.pop() is some(clues) {
    if uses_board {
      pass_groups_by_board(edit mover, edit waiter, clues)
    } else {
      pass_groups(edit mover, edit waiter, clues)
    }

    swap(edit mover, edit waiter)
    swap(edit mover_plan, edit waiter_plan)
  }

  finish_as_help_says(edit mover)
  expect waiter.press("e{mover.send()}\ra\t\t").contains("Your shortlist: 1 object,")

  screen = waiter.press("n{confirm}")
  expect screen.contains("You found it") and screen.contains("Not a stamp was wasted.")
}

test "partners who follow the clues' words find the object at par" {
  expect_found_at_par("game {each(0..30)}", uses_board: false)
}

test "partners who swap cards and use their boards find the object at par" {
  expect_found_at_par("game {each(0..30)}", uses_board: true)
}

// The answer to "paper moon" is No. 25, at a par of 4.
test "the object that's named is the one under the cursor, and only the answer wins" {
  var ann = Player.new(each(Role.all))
  id = each(0..50)
  name = ann.state.game.half.entries[id].name
  expect ann.press("{down.repeat(id)}n").contains("Is it No. {id + 1}, the {name}?")

  screen = ann.press(confirm)
  expect screen.contains(if id == 24 { "You found it" } else { "not the {name}:" })
  expect screen.contains("Tell your partner to name No. {id + 1} too.")
  expect screen.contains("No. 25") and screen.contains("Made of amber by Okafor.")
}

test "a wrong name's broken clues have their labels" {
  var ann = Player.new(each(Role.all))
  screen = ann.press("{down}n{confirm}")
  expect screen.contains("C1 It is not remembered") and screen.contains("A1 It is not the work")
  expect screen.contains("C4 Nothing made of marble")
    and screen.contains("A4 Nothing once ransomed")
}

test "an object can be named from a code's page, and the ending compares the score with par" {
  (count, remark) = each((3, "Under par!"), (4, "Not a stamp"), (5, "There was a shorter way"))
  var ann = Player.new(:conservator)
  for other in 0..count {
    ann.receive(Shortlist.matching(id => id == other or id == 24))
  }

  screen = ann.press("{down}n{confirm}")
  expect screen.contains("You found it: {count} exchanges, par 4.") and screen.contains(remark)
  expect not screen.contains("Your last code")
}

test "the ending still shows a code that may not have been passed on" {
  var ann = Player.new(:conservator)
  _ = ann.press(" ")
  sent = ann.send()
  expect ann.press("n{confirm}").contains("Your last code was {sent}")
}

// Keep these steps the same as the table in README.md.
test "the whole game in README.md plays as shown, with its codes pasted or typed" with scenarios {
  is_typed = each(false, true)
  left_over = "K222J-64232-RHAQN"
  on_machine(() => {
    (con, arc) = (start(`"paper moon" conservator`), start(`"paper moon" archivist`))
    press(con, "\rk", their_card)
    press(arc, "\rk", own_card)
    if is_typed {
      for window in [con, arc] { press(window, "\r", "Catalog: 50 of 50") }
    }

    press(con, entering(own_card, is_typed) + "1b23s{confirm}", nine)
    press(arc, entering(their_card, is_typed) + "1", "✓ applied")
    press(arc, entering(nine, is_typed) + "2\r3\rb234s{confirm}", own_list)
    press(con, entering(own_list, is_typed) + "b2\r3\r4\rb4s{confirm}", five)
    press(arc, entering(five, is_typed) + "b4\r\tas{confirm}", left_over)
    press(con, entering(left_over, is_typed) + down + down, "6 objects, 5 ruled out")
    press(con, "n{confirm}", "You found it: 4 exchanges, par 4.")
    press(arc, "{down}{down}n{confirm}", "You found it: 4 exchanges, par 4.")
  })
}

fn entering(sent: Str, is_typed: Bool) -> Text {
  if is_typed { "e{sent}\r" } else { pasted(sent) }
}

// The answer is never in a group that a clue names, and here that settles it.
test "some puzzles can be won under par with no guess" {
  var con = Player.new(:conservator, "game 293")
  _ = con.press(pasted("AMV7X-9K2GH-9JGNU C6265-3SL3A-7CXRN") + "12\r3\r4\r\t")
  expect con.press("b234").contains("Catalog: 5 of 50")
  catalog = numbers(con.state.shown())
  expect catalog == [6, 7, 13, 19, 50]
  expect catalog.filter(number => not con.state.shortlist.has(number - 1)) == [50]

  question = con.press("{down.repeat(4)}n")
  expect question.contains("Is it No. 50,")
  expect not question.contains("it out.") and not question.contains("applied.")
  expect con.press(confirm).contains("You found it: 1 exchange, par 4.")
}

test "the ending ignores a paste and the game's keys, and is the same when it's reopened"
    with scenarios {
  on_machine(() => {
    ann = start(`"paper moon" archivist`)
    press(ann, "\r{down.repeat(24)}n{confirm}", "You found it: 0 exchanges")
    before = screen_of(ann)
    for keys in [pasted("{their_card} {nine}"), "?", "e"] {
      ann.type_text(keys)
      _ = tasks.sleep(1s)
      expect screen_of(ann) == before
    }

    leave(ann, :quit)
    press(start(`"paper moon" archivist`), "", before)
  })
}
