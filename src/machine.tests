// The whole program on a simulated machine, for the tests that start it, stop it or read its files.
import tasks
import extra/tui
import server/scenarios { HostProcess, becomes_true, main_host, start_command }
import ./main as program

pub fn on_machine(scene: fn()) { on_machine_with(["HOME=/home/ann"], scene) }

pub fn on_machine_with(variables: [Str], scene: fn()) {
  scenarios.run(program.main, autostart: false, settings: variables, scene)
}

pub fn start(arguments: Str) -> HostProcess { start_command(arguments, has_terminal: true) }

pub fn screen_of(window: HostProcess, rows: Size = 24) -> Text {
  var pane = tui.Pane.new(80, rows, 0)
  _ = pane.push(window.terminal_output().bytes)
  pane.frame(0).text()
}

// Types the keys, and waits for the screen to show the text.
pub fn press(window: HostProcess, keys: Str, expected: Str) {
  window.type_text(keys)
  _ = becomes_true(5s, () => screen_of(window).contains(expected))
  expect screen_of(window).contains(expected)
}

pub fn expect_failure(window: HostProcess, message: Str) {
  expect window.wait_for_exit(5s) == 1
  expect window.terminal_output().contains(message)
}

pub type Way = quit | ctrl_c | hang_up | terminate | kill | power_cut

pub fn leave(window: HostProcess, way: Way) {
  match way {
    :quit => window.type_text("q")
    :ctrl_c => window.type_text("\x03")
    :hang_up => window.signal(:hup)
    :terminate => window.signal(:term)
    :kill => window.signal(:kill)
    :power_cut => main_host().power_loss()
  }

  _ = tasks.sleep(10s)
}
