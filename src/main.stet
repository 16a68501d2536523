// half-a-catalog SEED SIDE
//
// Plays one side of a game on the terminal.
import cli
import io
import screen_io { ScreenIo }
import terminal
import extra/term_ui as ui
import ./desk { Desk }
import ./facts { Role }
import ./game { Game }
import ./seed { Seed }
import ./view

// A puzzle for two distant partners, who each see half of a museum's catalog.
data Options { seed: Text, side: Role }

Options is cli.Cli { seed as "SEED", side as "SIDE" }

// How long the program has to finish after a signal such as SIGTERM.
const time_to_stop = 5s

// Takes over the terminal, runs the view until it ends, and then puts the terminal back.
fn run_on_screen(edit state: Desk) -> ui.Ending {
  (ending, received) = terminal.full_screen(time_to_stop, screen => with ScreenIo = screen.io() {
    // With the mouse off, a code can be selected and copied as usual.
    ui.run(
      edit state,
      ui.Options { uses_mouse: false },
      (edit draft, edit provider) => with ui.View = edit provider { view.show(edit draft) },
    )
  })

  // If a signal stopped the program, it exits by that signal once main has returned.
  if received is some(signal) { Signals.exit_with_signal(signal) }
  ending
}

fn main() -> u8 {
  options = cli.read<Options>("half-a-catalog") catch e { return cli.report(e) }
  chosen =
    Seed.parse(options.seed) else return cli.report(cli.invalid("half-a-catalog", "SEED is blank"))
  var state = Desk { game: Game.new(chosen, options.side) }
  ending = run_on_screen(edit state) catch e {
    return io.report(1, "half-a-catalog: can't use the terminal: {e}")
  }

  match ending {
    :quit => 0
    :interrupted => 130  // as a shell reports Ctrl-C
  }
}
