// These tests run the whole program on a simulated machine.
import tasks
import extra/tui
import server/scenarios {
  HostProcess, becomes_true, main_host, read_file, start_command, write_file,
}
import ./main as program
import ./player { code_on, down, left, right }

const save_path = "/home/ann/.local/state/half-a-catalog/9e78b43ea00edcac-archivist.json"

fn on_machine(scene: fn()) {
  scenarios.run(program.main, autostart: false, settings: ["HOME=/home/ann"], scene)
}

fn start(arguments: Str) -> HostProcess { start_command(arguments, has_terminal: true) }

fn screen_of(window: HostProcess) -> Text {
  var pane = tui.Pane.new(80, 24, 0)
  _ = pane.push(window.terminal_output().bytes)
  pane.frame(0).text()
}

// Types the keys, and waits for the screen to show the text.
fn press(window: HostProcess, keys: Str, expected: Str) {
  window.type_text(keys)
  _ = becomes_true(5s, () => screen_of(window).contains(expected))
  expect screen_of(window).contains(expected)
}

fn expect_failure(window: HostProcess, message: Str) {
  expect window.wait_for_exit(5s) == 1
  expect window.terminal_output().contains(message)
}

test "a game is as it was left, even after a power cut" with scenarios {
  on_machine(() => {
    (ann, ben) = (start("moon archivist"), start("moon conservator"))
    press(ben, "\r s\r", "to your partner: ")
    press(ann, "\re{code_on(screen_of(ben))}\r s\r{right}x {left}", "★ 5")
    before = screen_of(ann)
    expect before.contains("2 exchanges") and before.contains("✗ Attic")

    main_host().power_loss()
    again = start("MOON archivist")
    press(again, "", before)
    press(again, "ny", "Tell your partner to name")

    main_host().power_loss()
    press(start("moon archivist"), "", "Tell your partner to name")
    press(start("sun archivist"), "\r", "0 exchanges")
  })
}

test "a second window on the same side of a game is refused" with scenarios {
  on_machine(() => {
    press(start("moon archivist"), "\r ", "★ 1")
    expect_failure(start("moon archivist"), "open in another window")
  })
}

test "a damaged file is reported and left alone" with scenarios {
  on_machine(() => {
    press(start("moon archivist"), "\r s\r", "1 exchange")
    main_host().power_loss()
    saved = read_file(save_path) else panic("it wasn't saved")
    damaged = each(
      saved.first_bytes(40) + "",
      saved.replace("moon", "sun"),
      saved.replace(`"bits":1`, `"bits":1125899906842624`),
      saved.replace(`"exchanges":[`, `"exchanges":[{"sender":"archivist","list":{"bits":2}},`),
    )
    write_file(save_path, damaged)
    expect_failure(start("moon archivist"), "the saved game is damaged")
    expect read_file(save_path) == damaged
  })
}

fn set_free_bytes(count: Int) {
  main_host().edit_disk(disk => { disk.free_bytes = count })
}

test "a full disk is reported, and the save is tried again" with scenarios {
  on_machine(() => {
    ann = start("moon archivist")
    press(ann, "\r ", "★ 1")
    set_free_bytes(0)
    press(ann, "{down} ", "Not saved")

    set_free_bytes(1_000_000)
    _ = tasks.sleep(3s)
    expect not screen_of(ann).contains("Not saved")

    set_free_bytes(0)
    ann.type_text("cq")
    expect_failure(ann, "your latest moves weren't saved")
    press(start("moon archivist"), "", "★ 2")
  })
}

test "the lobby resumes a game by its seed" with scenarios {
  on_machine(() => {
    press(start("moon conservator"), "\r ", "★ 1")
    main_host().power_loss()
    press(start(""), "Moon{down}\r", "★ 1")
  })
}
