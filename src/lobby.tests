import server/scenarios { main_host }
import ./machine { on_machine, press, start }
import ./player { down }

// Returns the choice, and whether the lobby has closed.
fn outcome(keys: Str) -> (Choice?, Bool) {
  var state = Lobby {}, session = ui.Session.new((80, 24))
  session.send_keys(keys)
  _ = session.render((edit provider) => with ui.View = edit provider { show(edit state) })
  (state.choice, session.has_quit())
}

test "Enter takes the seed and the side" {
  expect outcome("Quiet  Moon{down}{down}\r") is (some(choice), true)
    and choice.seed.words == "quiet moon"
    and choice.role is :archivist
}

test "a blank seed or no side is refused, and Esc leaves with no choice" {
  expect outcome(each(" {down}\r", "moon\r")) is (none, false)
  expect outcome("moon\x1b") is (none, true)
}

test "the lobby resumes a game by its seed" with scenarios {
  on_machine(() => {
    press(start("moon conservator"), "\r ", "★ 1")
    main_host().power_loss()
    press(start(""), "Moon{down}\r", "★ 1")
  })
}
