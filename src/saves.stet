// A game lasts for days, so each side of each seed has a file that's kept up to date.
import codec
import io
import json { Json }
import settings
import ./board { Applied }
import ./clue { clues_per_hand }
import ./desk { Marks, Desk }
import ./game { Exchange, Game }
import ./museum { ObjectId }
import ./shortlist { Shortlist }

// The puzzle isn't saved, since the seed gives it again. So a look at the file spoils nothing.
pub data Progress {
  seed: Text,
  exchanges: List<Exchange>,
  named: ObjectId?,
  shortlist: Shortlist,
  crossed_out: Marks,  // Saved files have the player's marks under this name.
  has_card: Bool = false,
  applied: Applied = board.nothing_applied,
}

Progress is Json { is_saved = true }

pub type Damaged {}

pub fn Progress.at(state: Desk) -> Progress {
  Progress {
    seed: state.game.seed.words,
    exchanges: state.game.exchanges,
    named: state.game.named,
    shortlist: state.shortlist,
    crossed_out: state.marks,
    has_card: state.game.has_card(),
    applied: state.game.applied,
  }
}

// `fresh` has no moves yet, and these could have been made in it.
spec fn Progress.is_playable_in(self, fresh: Game) -> Bool {
  fresh.exchanges.is_empty()
    and fresh.named is none
    and not fresh.has_card()
    and @seed == fresh.seed.words
    and game.is_fair_history(@exchanges, fresh.role)
    and game.is_fair_board(
      @applied,
      if @has_card { fresh.partner_hand() } else { [] },
      @exchanges,
      fresh.role,
    )
}

// Plays the moves again in a new game, so that a file can't get around the rules.
fn Progress.resume(self, take fresh: Game) -> Desk {
  spec is_playable = @is_playable_in(old fresh)
  claim if is_playable { succeeds and Progress.at(result) == self }
  claim if succeeds {
    result.game.seed == old fresh.seed and result.game.role == old fresh.role
  }

  if @seed != fresh.seed.words { fail Damaged {} }
  for at, exchange in @exchanges {
    invariant if is_playable { fresh.named is none and fresh.exchanges == @exchanges[..at] }

    _ = fresh.record(exchange) catch _ { fail Damaged {} }
  }

  if @has_card { fresh.record_card() }
  replay_board(edit fresh, @applied)
  if @named is some(id) { fresh.name_object(id) }

  var state = Desk { game: fresh, shortlist: @shortlist, marks: @crossed_out }
  if Size.of(state.game.exchanges.size - 1) is some(latest) { state.open_page(:exchange(latest)) }
  state
}

fn replay_board(edit current: Game, applied: Applied) {
  claim succeeds
    == old game.is_fair_board(applied, current.partner_clues, current.exchanges, current.role)
  claim if succeeds { current.applied == applied }
  claim current.seed == old current.seed and current.role == old current.role
  claim current.exchanges == old current.exchanges and current.named == old current.named
  claim current.partner_clues == old current.partner_clues

  for id, application in applied {
    if application is some(how) {
      if not current.can_apply(id, how) { fail Damaged {} }
      current.apply(id, how)
    } else {
      current.undo(id)
    }
  }
}

fn Progress.file_contents(self) -> Text {
  claim json.spells(result, self)

  json.encode(self)
}

fn read_game(contents: [u8], fresh: Game) -> Desk {
  claim every saved: Progress {
    if json.spells(contents, saved) and saved.is_playable_in(fresh) {
      succeeds and Progress.at(result) == saved
    }
  }

  claim if succeeds {
    result.game.seed == fresh.seed and result.game.role == fresh.role
  }

  progress = json.decode_saved<Progress>(contents) catch _ { fail Damaged {} }
  progress.resume(fresh)
}

// Whatever is saved is accepted again, and gives the same codes, board, answer, shortlist and
// marks.
pub fn resumes_as_left(left: Desk, fresh: Game) -> Bool {
  claim succeeds and result

  is_same_side = fresh.seed == left.game.seed and fresh.role == left.game.role
  is_new = fresh.exchanges.is_empty() and fresh.named is none and not fresh.has_card()
  if not is_same_side or not is_new { return true }

  progress = Progress.at(left)
  resumed = read_game(progress.file_contents(), fresh)
  resumed.game.seed == left.game.seed
    and resumed.game.role == left.game.role
    and resumed.game.exchanges == left.game.exchanges
    and resumed.game.named == left.game.named
    and resumed.game.has_card() == left.game.has_card()
    and resumed.game.applied == left.game.applied
    and resumed.shortlist == left.shortlist
    and resumed.marks == left.marks
}

// The lock keeps a second window from overwriting this one's moves.
pub type SaveFile { pub readonly path: Path, lock: io.Lock }

// Fails with :busy if the game is open elsewhere.
pub fn SaveFile.open(current: Game) -> SaveFile {
  folder = settings.path("XDG_STATE_HOME/half-a-catalog")
    else settings.path("LOCALAPPDATA/half-a-catalog")
    else settings.path("HOME/.local/state/half-a-catalog")
    else fail settings.invalid("HOME", "it isn't set")
  io.make_private_folders(folder)

  name = "{codec.hex(current.seed.digest()[..8])}-{current.role.name}"
  SaveFile { path: "{folder}/{name}.json", lock: io.lock("{folder}/{name}.lock", 0s) }
}

// Returns none if nothing has been saved yet.
pub fn SaveFile.load(self, fresh: Game) -> Desk? {
  contents = io.read(@path) catch io.Error { reason: :missing, .. } { return none }
  read_game(contents, fresh)
}

pub fn SaveFile.save(self, progress: Progress) { io.save(@path, progress.file_contents()) }
