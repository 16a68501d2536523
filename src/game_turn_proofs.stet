// Why partners are never both left waiting, and why catching up works. The game runs none of this.
part of game

// `reader` has entered every code that `writer` has sent.
spec fn has_caught_up(reader: Game, writer: Game) -> Bool {
  every exchange in writer.exchanges {
    if exchange.sender == writer.role { reader.exchanges.has(exchange) }
  }
}

// Every code that `reader` has entered is one that `writer` sent.
pub spec fn has_only_real_codes(reader: Game, writer: Game) -> Bool {
  every exchange in reader.exchanges {
    if exchange.sender == writer.role { writer.exchanges.has(exchange) }
  }
}

// Both sides of one game, for the rules that neither side can see by itself. Its methods are all
// that partners can do, so its claims hold after any play at all, however the codes cross, are
// delayed or are repeated.
pub type Partners { mine: Game, theirs: Game }
  claim @mine.seed == @theirs.seed and @mine.role != @theirs.role
  claim has_only_real_codes(@mine, @theirs) and has_only_real_codes(@theirs, @mine)
  // We're never both left waiting: unless a code is still on its way, it's someone's turn.
  claim if has_caught_up(@mine, @theirs) and has_caught_up(@theirs, @mine) {
    @mine.is_my_turn() or @theirs.is_my_turn()
  }

pub fn Partners.new(chosen: Seed) -> Partners {
  Partners { mine: Game.new(chosen, :conservator), theirs: Game.new(chosen, :archivist) }
}

pub fn Partners.change_places(edit self) { swap(edit @mine, edit @theirs) }

pub fn Partners.send(edit self, list: Shortlist) {
  _ = @mine.send(list) catch _ { return }
}

// Enters any code that either side has had so far.
pub fn Partners.enter(edit self, exchange: Exchange) {
  if not @theirs.exchanges.has(exchange) { return }

  // So only a code that the partner sent is accepted, and it's counted as what they sent.
  prove code.refuses_own_code(@theirs.seed, exchange.sender, exchange.list)
  prove code.restores_shortlist(@theirs.seed, exchange.sender, exchange.list)
  _ = @mine.receive(@theirs.code_for(exchange)) catch _ { return }
}

pub fn Partners.enter_card(edit self) { _ = @mine.receive_card(@theirs.clue_card()) }

pub fn Partners.apply(edit self, id: ClueId, how: Application) {
  if @mine.can_apply(id, how) { @mine.apply(id, how) }
}

pub fn Partners.undo(edit self, id: ClueId) { @mine.undo(id) }

pub fn Partners.name_object(edit self, id: ObjectId) { @mine.name_object(id) }

// Once every code has arrived, both sides have counted the same number of exchanges.
pub proof fn scores_agree(partners: Partners) {
  require has_caught_up(partners.mine, partners.theirs)
  require has_caught_up(partners.theirs, partners.mine)

  claim partners.mine.exchanges.size == partners.theirs.exchanges.size

  (mine, theirs) = (partners.mine.exchanges, partners.theirs.exchanges)
  pigeonhole(mine, exchange => exchange, theirs)
  pigeonhole(theirs, exchange => exchange, mine)
}

// A new game catches up with one that was lost, if each of the partner's codes is entered and each
// of this side's lists is sent again, in their first order. None of those steps is refused.
pub fn catches_up(lost: Game, take fresh: Game) -> Bool {
  claim succeeds and result

  is_same_side = fresh.seed == lost.seed and fresh.role == lost.role
  if not is_same_side or not fresh.exchanges.is_empty() or fresh.named is not none { return true }

  for at, exchange in lost.exchanges {
    // The new game is always the lost one's beginning, so the next code is new to it.
    invariant fresh.exchanges == lost.exchanges[..at]

    prove not lost.exchanges[..at].has(exchange)
    if exchange.sender == lost.role {
      _ = fresh.send(exchange.list)
    } else {
      prove code.restores_shortlist(lost.seed, exchange.sender, exchange.list)
      entered = fresh.receive(lost.code_for(exchange))
      prove fresh.exchanges[entered] == exchange
    }
  }

  fresh.exchanges == lost.exchanges and fresh.is_my_turn() == lost.is_my_turn()
}
