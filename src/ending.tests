// Two players solve whole puzzles as people would: they read the clues' words and the tallies off
// their screens, and press keys. They never look at the program's own idea of a clue.
import ./player { Player, down, left, right }

// A value in a filter panel, whose column is 0 or 1.
data Entry { column: Int, row: Int, name: Text, family: Text, is_out: Bool, is_on_page: Bool }

fn read_filters(screen: Str) -> List<Entry> {
  var entries = List<Entry>()
  for column in 0..2 {
    var family = ""
    for line in screen.lines()[2..15] {
      cell = line.replace("│", "|").split('|').list()[3 + 2 * column].replace("✗", "x")
      if cell.starts_with(" ") or cell.starts_with("x ") {
        entries.push(Entry {
          column,
          row: entries.size % 10,
          name: cell[2..11].trim(),
          family,
          is_out: cell.starts_with("x"),
          is_on_page: not cell.ends_with("·"),
        })
      } else {
        family = cell.trim()
      }
    }
  }

  entries
}

fn read_clues(screen: Str) -> List<Text> {
  screen.lines().filter(line => line.contains("•")).map(line => line.replace("  • ", ""))
}

fn column_of(sentence: Str) -> Int {
  if sentence.contains("same maker") or sentence.contains("same history") { 1 } else { 0 }
}

// Goes to a value, presses the key, and goes back.
fn press_on(edit who: Player, entry: Entry, key: Str) {
  steps = entry.column + 1
  _ = who.press(
    right.repeat(steps)
      + down.repeat(entry.row)
      + key
      + down.repeat(10 - entry.row)
      + left.repeat(steps)
  )
}

fn cross_out(edit who: Player, column: Int, should_go: fn(Entry) -> Bool) {
  for entry in read_filters(who.press("")) {
    if entry.column == column and not entry.is_out and should_go(entry) {
      press_on(edit who, entry, "x")
    }
  }
}

fn apply_family_clue(edit who: Player, sentence: Str) {
  entries = read_filters(who.press(""))
  named = entries.first_where(entry => sentence.contains(entry.family)) else panic("no family")
  cross_out(
    edit who,
    named.column,
    entry => (entry.family == named.family) == sentence.contains(" not "),
  )
}

// The clues that each code will be for.
fn plan_codes(clues: [Text]) -> List<List<Text>> {
  clues[1..]
    .group_by(sentence => if sentence.starts_with("Nothing") {
      "{column_of(sentence)}"
    } else {
      "{sentence}"
    })
    .values()
}

fn pass_groups(edit sender: Player, edit receiver: Player, clues: [Text]) {
  for entry in read_filters(sender.press("")) {
    if clues.any(sentence => sentence.contains(" {entry.name} ")) {
      press_on(edit sender, entry, " ")
    }
  }

  _ = receiver.press("e{sender.send()}\r")
  cross_out(
    edit receiver,
    column_of(clues[0]),
    entry => entry.is_on_page == clues[0].starts_with("Nothing"),
  )
}

test "partners who follow the clues' words find the object at par" {
  words = "game {each(0..30)}"
  var mover = Player.new(:conservator, words), waiter = Player.new(:archivist, words)
  (mover_clues, waiter_clues) = (read_clues(mover.press("")), read_clues(waiter.press("")))
  apply_family_clue(edit mover, waiter_clues[0])
  apply_family_clue(edit waiter, mover_clues[0])

  var mover_plan = plan_codes(mover_clues), waiter_plan = plan_codes(waiter_clues)
  if mover_plan.size < waiter_plan.size {
    swap(edit mover, edit waiter)
    swap(edit mover_plan, edit waiter_plan)
  }

  while mover_plan.pop() is some(clues) {
    pass_groups(edit mover, edit waiter, clues)
    swap(edit mover, edit waiter)
    swap(edit mover_plan, edit waiter_plan)
  }

  while not mover.press("\t").contains("Catalog: ") {}
  _ = mover.press("a")
  expect waiter.press("e{mover.send()}\ra\t\t").contains("Your shortlist: 1 object,")

  screen = waiter.press("ny")
  expect screen.contains("You found it") and screen.contains("Not a stamp was wasted.")
}
