import server/scenarios { main_host }
import ./machine { on_machine, press, screen_of, start }
import ./player { down }

// Returns the choice, and whether the lobby has closed.
fn outcome(keys: Str) -> (Choice?, Bool) {
  var state = Lobby {}, session = ui.Session.new((80, 24))
  session.send_keys(keys)
  _ = session.render((edit provider) => with ui.View = edit provider { show(edit state) })
  (state.choice, session.has_quit())
}

test "Enter takes the seed and the side" {
  expect outcome("Quiet  Moon{down}{down}\r") is (some(choice), true)
    and choice.seed.words == "quiet moon"
    and choice.role is :archivist
}

test "a blank seed or no side is refused, and Esc leaves with no choice" {
  expect outcome(each(" {down}\r", "moon\r")) is (none, false)
  expect outcome("moon\x1b") is (none, true)
}

test "the lobby resumes a game by its seed" with scenarios {
  on_machine(() => {
    press(start("moon conservator"), "\r ", "★ 1")
    main_host().power_loss()
    press(start(""), "Moon{down}\r", "★ 1")
  })
}

test "a seed from the command line is filled in, and no side is chosen" with scenarios {
  on_machine(() => {
    ann = start(`"paper moon"`)
    press(ann, "", "│ paper moon")
    expect screen_of(ann).count("○") == 2
    press(ann, "\r", "Type a seed, and choose a side with ↑ or ↓.")
    press(ann, "{down}{down}\r", "Archivist · paper moon")
  })
}

test "a side that doesn't exist is refused on the command line" with scenarios {
  on_machine(() => {
    ann = start(`"paper moon" curator`)
    expect ann.wait_for_exit(5s) == 2
    expect ann.terminal_output().contains("SIDE has to be one of conservator, archivist")
  })
}
