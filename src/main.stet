// half-a-catalog [SEED [SIDE]]
//
// Plays one side of a game on the terminal, and saves it as it goes.
import cli
import io
import screen_io { ScreenIo }
import system
import terminal
import extra/term_ui as ui
import ./desk { Desk }
import ./facts { Role }
import ./game { Game }
import ./lobby { Choice, Lobby }
import ./saves { Progress, SaveFile }
import ./seed { Seed }
import ./styles
import ./view

// A puzzle for two distant partners, who each see half of a museum's catalog.
data Options {
  seed: Text?,  // any words, the same for both partners
  side: Role?,  // conservator or archivist, one for each partner
}

Options is cli.Cli { seed as "SEED", side as "SIDE" }

// How long the program has to finish after a signal such as SIGTERM.
const time_to_stop = 5s
const time_between_retries = 2s

// With the mouse off, a code can be selected and copied as usual.
fn screen_options() -> ui.Options { ui.Options { uses_mouse: false } }

data Failure { message: LogLine }

// `attempted` is what was last given to the file, which holds it unless there's a `problem`.
type Sitting { state: Desk, attempted: Progress, problem: LogLine? = none }

fn Sitting.save(edit self, file: SaveFile) {
  (@attempted, @problem) = (Progress.at(@state), none)
  file.save(@attempted) catch e { @problem = "{e}" }
}

// This runs before each frame is painted, so a code is saved by the time that it can be copied.
fn Sitting.autosave(edit self, file: SaveFile) {
  is_retry_due = @problem is not none and ui.every("retry", time_between_retries)
  if is_retry_due or Progress.at(@state) != @attempted { @save(file) }
  if @problem is some(problem) { ui.text("Not saved: {problem}", style: styles.bad) }
}

fn play(choice: Choice) -> ui.Ending {
  fresh = Game.new(choice.seed, choice.role)
  file = SaveFile.open(fresh) catch e {
    if e is io.Error { reason: :busy, .. } {
      fail Failure { message: "this side of this game is open in another window" }
    }

    fail Failure { message: "there's nowhere to save the game: {e}" }
  }

  saved = file.load(fresh) catch e {
    match e {
      io.Error(reason) => fail Failure { message: "can't read the saved game: {reason}" }
      saves.Damaged(_) => fail Failure {
        message: "the saved game is damaged. To start again, remove {file.path.display()}. To catch up, {system.unquoted_line(game.how_to_catch_up)}.",
      }
    }
  }

  state = saved else Desk { game: fresh, is_reading_help: true }
  var sitting = Sitting { attempted: Progress.at(state), state }
  ending = ui.run(
    edit sitting,
    screen_options(),
    (edit draft, edit provider) => with ui.View = edit provider {
      view.show(edit draft.state)
      draft.autosave(file)
    },
  )

  if sitting.problem is not none { as_cleanup(() => sitting.save(file)) }
  if sitting.problem is some(problem) {
    fail Failure { message: "your latest moves weren't saved: {problem}" }
  }

  ending
}

// The lobby is skipped if the command line has already answered it.
fn choose_and_play(options: Options) -> ui.Ending {
  var asking = Lobby { typed: options.seed else "" }
  if Seed.parse(asking.typed) is some(chosen) and options.side is some(role) {
    return play(Choice { seed: chosen, role })
  }

  ending = ui.run(
    edit asking,
    screen_options(),
    (edit draft, edit provider) => with ui.View = edit provider { lobby.show(edit draft) },
  )
  if asking.choice is some(choice) { play(choice) } else { ending }
}

pub fn main() -> u8 {
  options = cli.read<Options>("half-a-catalog") catch e { return cli.report(e) }
  (ending, received) = terminal.full_screen(time_to_stop, screen => with ScreenIo = screen.io() {
    choose_and_play(options)
  }) catch e {
    if e is Failure(failure) { return io.report(1, "half-a-catalog: {failure.message}") }
    return io.report(1, "half-a-catalog: can't use the terminal: {e}")
  }

  // If a signal stopped the program, it exits by that signal once main has returned.
  if received is some(signal) { Signals.exit_with_signal(signal) }

  match ending {
    :quit => 0
    :interrupted => 130  // as a shell reports Ctrl-C
  }
}
