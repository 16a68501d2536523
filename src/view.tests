import ./facts { Facet, Role }
import ./player { Player, busy_keys, confirm, down, left, pasted, right, up }

test "each partner sees their own facts and clues" {
  role = each(Role.all)
  var ann = Player.new(role)
  screen = ann.press("")
  for held in ann.state.game.half.clues { expect screen.contains(held.sentence()) }
  for facet in Facet.all {
    for value in 0..10 {
      expect screen.contains(facet.value_name(value)) == role.sees(facet)
    }
  }
}

test "clues are labeled by their holder and their order" {
  (role, first, last) = each(
    (Role.conservator, "C1 It is not remembered", "C4 Nothing made of marble"),
    (Role.archivist, "A1 It is not the work", "A4 Nothing once ransomed"),
  )
  var ann = Player.new(role)
  expect ann.press("").contains(first) and ann.press("").contains(last)
}

test "crossing out narrows the catalog, and can be undone" {
  var ann = Player.new(:conservator)
  expect ann.press("{right}x{up}x").contains("40 of 50 left")
  expect ann.press("").contains("✗ ebony     ·")
  expect ann.press("x").contains("45 of 50 left")
  expect ann.press(right + "x{down}".repeat(10)).contains("Catalog: 0 of 50")
  expect ann.press("r").contains("45 of 50 left")
}

test "Space shortlists an object, or a whole group whatever the filter hides" {
  var ann = Player.new(:conservator)
  _ = ann.press(" {down} {down}  ")
  expect ann.state.shortlist.ids() == [0, 1]

  _ = ann.press("c{left}" + "x{down}".repeat(10))
  expect ann.press("{left} \t").contains("Your shortlist: 5 objects, 5 ruled out")
  expect ann.state.shortlist.ids().all(id => ann.state.game.half.entries[id].facts[0] == 0)
}

test "a shortlists just what's left" {
  var ann = Player.new(:archivist)
  expect ann.press("{right} xa\x1b[Z").contains("Your shortlist: 45 objects, 0 ruled out")
}

test "a shortlist arrives whole, whatever the partner has crossed out or shortlisted" {
  var ann = Player.new(:conservator), ben = Player.new(:archivist)
  _ = ann.press(" {down}{down} ")
  _ = ben.press("{down} {right}" + "x{down}".repeat(10))
  screen = ben.press("e{ann.send()}\r")
  expect screen.contains("Code 1, received: 2 objects, 2 ruled out")
  expect screen.contains("Hollow Spindle") and screen.contains("Sleepless Astrolabe")
  expect screen.contains("your turn") and screen.contains("1 exchange, par 4")
  expect ben.state.shortlist.ids() == [1] and ann.state.shortlist.is_empty()
}

test "a mistyped code costs no turn, and stays there to be corrected" {
  var ann = Player.new(:conservator), ben = Player.new(:archivist)
  _ = ann.press(" ")
  sent = ann.send()
  slip = if sent.ends_with("Q") { "R" } else { "Q" }
  screen = ben.press("e{sent[..16]}{slip}\r")
  expect screen.contains("A character is mistyped. No turn was used.")
  expect screen.contains("0 exchanges")
  expect ben.press("\x7f{sent[16..]}\r").contains("Code 1, received: 1 object,")
}

test "whitespace in place of any one character of a code isn't trimmed into a good one" {
  var ann = Player.new(:conservator), ben = Player.new(:archivist)
  _ = ann.press(" ")
  sent = ann.send()
  for at in 0..sent.size {
    for slip in ["\t", "\u{a0}", "\u{3000}"] {
      for padding in ["", " "] {
        ben.state.enter_text("{padding}{sent[..at]}{slip}{sent[at + 1..]}{padding}")
        expect ben.state.dialog is some(:enter_code(_)) and ben.state.game.exchanges.is_empty()
      }
    }
  }
}

test "a code can be pasted, with or without its dialog" {
  var ann = Player.new(:conservator), ben = Player.new(:archivist)
  _ = ann.press("a")
  paste = pasted("{ann.send()}\r")
  expect ben.press(each(paste, "e{paste}\r")).contains("received: 50 objects")
}

test "a code is accepted with the whitespace that a messaging app puts around it" {
  var ann = Player.new(:conservator), ben = Player.new(:archivist)
  _ = ann.press("{down} ")
  space = each(" ", "\t", "\r\n", "\u{a0}", "\u{2028}\u{3000}")
  screen = ben.press(pasted("{space}{ann.send().lower_ascii()}{space}"))
  expect screen.contains("received: 1 object,") and screen.contains("Impatient Doorknob")
}

test "nothing is sent from an empty shortlist, after Esc or out of turn" {
  var ann = Player.new(:conservator)
  expect ann.press("s").contains("Your shortlist is empty")
  expect ann.press("\r s\x1b").contains("0 exchanges")
  sent = ann.send()
  expect ann.press("\t{down} s").contains("It's your partner's turn")

  screen = ann.press("\r\t\t")
  expect screen.contains(sent) and screen.contains("1 exchange,")
}

// Two of the Archivist's clues for this seed name the same group, the sunk objects.
test "a shortlist that was sent before isn't passed off as a turn" {
  var ann = Player.new(:archivist, "game 2"), ben = Player.new(:conservator, "game 2")
  _ = ann.press("{left}{up} ")
  _ = ben.press("e{ann.send()}\r ")
  _ = ann.press("e{ben.send()}\r ")
  expect ann.press("s").contains("It's still your turn")

  screen = ann.press("\r")
  expect screen.contains("It's your turn") and screen.contains("★ 5")
  _ = ann.press("{up} ")
  expect ben.press("e{ann.send()}\r").contains("It's your turn")
}

test "naming needs confirming, and a wrong name shows the answer and the clues that it broke" {
  var ann = Player.new(:conservator)
  expect ann.press("n\r").contains("Is it No. 1, the Hollow Spindle?")
  expect ann.press("\x1b{confirm}").contains("50 of 50")

  screen = ann.press("n{confirm}")
  expect screen.contains("The Dowager's Compass") and screen.contains("not the Hollow Spindle")
  expect screen.contains("Once scorched, and now safe in the Gazebo.")
  expect screen.contains("It is not the work of a forger.")
}

test "there's nothing to name or shortlist on an empty page" {
  var ann = Player.new(:conservator)
  expect ann.press("\t n").contains("There's no object on this page")
  expect ann.press("{confirm}{confirm}").contains("Your shortlist: 0 objects")
    and ann.state.game.named is none
}

// With their card, the groups that their clues name may show. Without it, nothing may.
test "no keys and no size of window bring up the partner's facts" (
  role: Role,
  choices: List<u8>,
  size: (u8, u8)?,
) {
  set_time_limit(120s)
  for has_card in [false, true] {
    var ann = Player.new(role), ben = Player.new(role.partner()), allowed = ""
    _ = ben.press("a")
    _ = ann.press("e{ben.send()}\r")
    if has_card {
      _ = ann.press("e{ben.clue_card()}\r")
      allowed = ben.state.game.half.clues.map(held => held.sentence()).join(" ")
    }

    if size is some((columns, rows)) { ann.session.resize((columns, rows)) }
    for choice in choices.first_items(40) {
      screen = ann.press(busy_keys[Int(choice) % busy_keys.size])
      if ann.state.game.named is not none { break }
      for facet in role.partner().facets {
        for value in 0..10 {
          name = facet.value_name(value)
          expect allowed.contains(name) or not screen.contains(name)
        }
      }
    }
  }
}

test "the help fits on the screen, and closes again" {
  var ann = Player.new(each(Role.all))
  screen = ann.press("?")
  expect screen.contains("The aim") and screen.contains("begin.") and not screen.contains("┃")
  expect screen.contains("Paste a code or a whole message")
  expect ann.press("\r ").contains("★ 1")
}
