// A game lasts for days, so each side of each seed has a file that's kept up to date.
import codec
import io
import json { Json }
import settings
import ./desk { CrossedOut, Desk }
import ./game { Exchange, Game }
import ./museum { ObjectId }
import ./shortlist { Shortlist }

// The puzzle isn't saved, since the seed gives it again. So a look at the file spoils nothing.
pub data Progress {
  seed: Text,
  exchanges: List<Exchange>,
  named: ObjectId?,
  shortlist: Shortlist,
  crossed_out: CrossedOut,
}

Progress is Json { is_saved = true }

pub type Damaged {}

pub fn Progress.at(state: Desk) -> Progress {
  Progress {
    seed: state.game.seed.words,
    exchanges: state.game.exchanges,
    named: state.game.named,
    shortlist: state.shortlist,
    crossed_out: state.crossed_out,
  }
}

// Plays the moves again in a new game, so that a file can't get around the rules.
fn Progress.resume(self, take fresh: Game) -> Desk {
  if @seed != fresh.seed.words { fail Damaged {} }
  for exchange in @exchanges {
    _ = fresh.record(exchange) catch _ { fail Damaged {} }
  }

  if @named is some(id) { fresh.name_object(id) }

  var state = Desk { game: fresh, shortlist: @shortlist, crossed_out: @crossed_out }
  if Size.of(state.game.exchanges.size - 1) is some(latest) { state.open_page(:exchange(latest)) }
  state
}

// The lock keeps a second window from overwriting this one's moves.
pub type SaveFile { pub readonly path: Path, lock: io.Lock }

// Fails with :busy if the game is open elsewhere.
pub fn SaveFile.open(current: Game) -> SaveFile {
  folder = settings.path("XDG_STATE_HOME/half-a-catalog")
    else settings.path("LOCALAPPDATA/half-a-catalog")
    else settings.path("HOME/.local/state/half-a-catalog")
    else fail settings.invalid("HOME", "it isn't set")
  io.make_private_folders(folder)

  name = "{codec.hex(current.seed.digest()[..8])}-{current.role.name}"
  SaveFile { path: "{folder}/{name}.json", lock: io.lock("{folder}/{name}.lock", 0s) }
}

// Returns none if nothing has been saved yet.
pub fn SaveFile.load(self, fresh: Game) -> Desk? {
  contents = io.read(@path) catch io.Error { reason: :missing, .. } { return none }
  progress = json.decode_saved<Progress>(contents) catch _ { fail Damaged {} }
  progress.resume(fresh)
}

pub fn SaveFile.save(self, progress: Progress) { io.save(@path, json.encode(progress)) }
