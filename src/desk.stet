// A partner's work in progress: what they've marked, what they've shortlisted and where they're
// looking.
part desk_proofs

import unicode
import ./board
import ./clue { ClueId, clue_ids }
import ./code { BadCode }
import ./facts { Column, Value, value_count }
import ./field { Field }
import ./game { Game, Refusal }
import ./message
import ./museum { ObjectId }
import ./reject { Reject }
import ./shortlist { Shortlist }

// The values that the player has ruled out by hand, in each column.
pub type Marks = [[Bool; value_count]; 2]

pub type Page = catalog | shortlist | exchange(Size)

// `problem` is why the field's text was last refused, and is empty if it never was.
pub data CodeEntry { field: Field, problem: Text = "" }

// `row` counts among the lists that were received.
pub data ListChoice { id: ClueId, row: Size }

// Whether the next Enter confirms, which it does only straight after a →.
pub type Confirmation = needs_arrow | needs_enter

pub type Dialog =
  | notice(Text)
  | send(Confirmation)
  | clue_card
  | enter_code(CodeEntry)
  | choose_list(ListChoice)
  | name(ObjectId, Confirmation)

pub data Desk {
  game: Game,
  marks: Marks = [[false; value_count]; 2],
  shortlist: Shortlist = Shortlist {},
  page: Page = :catalog,
  selected_row: Size = 0,
  selected_values: [Value; 2] = [0, 0],
  dialog: Dialog? = none,
  is_on_board: Bool = false,  // The partner's clues are showing, in place of this side's.
  is_reading_help: Bool = false,
}

pub fn Desk.is_out(self, column: Column, value: Value) -> Bool {
  claim result == (@marks[column][value] or any id in 0..4 { @game.rules_out(id, column, value) })

  @marks[column][value] or clue_ids.any(id => @game.rules_out(id, column, value))
}

pub fn Desk.clues_against(self, column: Column, value: Value) -> List<ClueId> {
  claim every id: ClueId { result.has(id) == @game.rules_out(id, column, value) }

  clue_ids.filter(id => @game.rules_out(id, column, value))
}

pub fn Desk.clues_against_object(self, object: ObjectId) -> List<ClueId> {
  claim every id: ClueId { result.has(id) == @game.rules_out_object(id, object) }

  clue_ids.filter(id => @game.rules_out_object(id, object))
}

pub fn Desk.passes_filter(self, id: ObjectId) -> Bool {
  [first, second] = @game.half.entries[id].facts
  not @is_out(0, first) and not @is_out(1, second)
}

// The filter hides objects only in the catalog. A shortlist is always shown whole, since a clue may
// depend on any object in it.
pub fn Desk.shown(self) -> Shortlist {
  claim if @page is :catalog {
    every id: ObjectId { result.has(id) == @passes_filter(id) }
  }

  claim if @page is :exchange(at) { result == @game.exchanges[at].list }

  match @page {
    :catalog => Shortlist.matching(id => @passes_filter(id))
    :shortlist => @shortlist
    :exchange(at) => @game.exchanges[at].list
  }
}

// The code to message to the partner, if this page is a shortlist that was sent.
pub fn Desk.code_on_page(self) -> Text? {
  :exchange(at) = @page else return none
  exchange = @game.exchanges[at]
  if exchange.sender == @game.role { @game.code_for(exchange) } else { none }
}

pub fn Desk.selected_object(self) -> ObjectId? { @shown().ids().get(@selected_row) }

// How many of the objects on this page have each value.
pub fn Desk.tallies(self, column: Column) -> [Size; value_count] {
  var counts: [Size; value_count] = [0; value_count]
  for id in @shown().ids() { counts[@game.half.entries[id].facts[column]] += 1 }
  counts
}

pub fn Desk.pages(self) -> List<Page> {
  var pages: List<Page> = [:catalog, :shortlist]
  for at in 0..@game.exchanges.size { pages.push(:exchange(at)) }
  pages
}

pub fn Desk.open_page(edit self, page: Page) { (@page, @selected_row) = (page, 0) }

pub fn Desk.turn_page(edit self, step: Int) {
  pages = @pages()
  at = pages.find(@page) else panic("exchanges are never removed")
  @open_page(pages[(at + step).floor_mod(pages.size)])
}

pub fn Desk.toggle_mark(edit self, column: Column) {
  spec selected = old @selected_values[column]
  spec is_locked = any id in 0..4 { (old @game).rules_out(id, column, selected) }

  // Only that one mark can change, and not while a clue rules its value out.
  claim identical(@game, old @game)
  claim every at: Column {
    every other: Value {
      (@marks[at][other] != old @marks[at][other])
        == (at == column and other == selected and not is_locked)
    }
  }

  value = @selected_values[column]
  against = @clues_against(column, value)
  if against.is_empty() {
    @marks[column][value] = not @marks[column][value]
    return
  }

  name = @game.role.facets[column].value_name(value)
  names = clue.labels(@game.role.partner(), against)
  @dialog =
    :notice("{name} is ruled out by {names}.\nx changes only your marks. Undo a clue on the board.")
}

pub fn Desk.clear_marks(edit self, column: Column) { @marks[column] = [false; value_count] }

pub fn Desk.toggle_selected_object(edit self) {
  selected = @selected_object() else return
  @shortlist.toggle(Shortlist.matching(id => id == selected))
}

// A clue's group includes objects that the filter hides, so this ignores the filter.
pub fn Desk.toggle_group(edit self, column: Column) {
  @shortlist.toggle(board.objects_with(@game.half, column, @selected_values[column]))
}

pub fn Desk.toggle_clue_group(edit self, id: ClueId) {
  if board.group_of(@game.half, id) is some(group) { @shortlist.toggle(group) }
}

// Applies an "It is…" clue or undoes it. For a group clue, it asks which list to use.
pub fn Desk.use_partner_clue(edit self, id: ClueId) {
  held = @game.partner_clues.get(id) else return
  if held.condition is :shared_with(_) {
    @ask_for_list(id)
  } else if @game.applied[id] is none {
    @game.apply(id, :outright)
  } else {
    @game.undo(id)
  }
}

fn Desk.ask_for_list(edit self, id: ClueId) {
  received = @game.received()
  latest = Size.of(received.size - 1) else {
    name = clue.label(@game.role.partner(), id)
    @dialog = :notice("{name} needs a list from your partner, and none has come.")
    return
  }

  in_use = received.find_where(at => @game.applied[id] == :to_list(at))
  @dialog = :choose_list(ListChoice { id, row: in_use else latest })
}

// Makes the shortlist exactly the objects on this page that pass the filter.
pub fn Desk.shortlist_passing(edit self) {
  shown = @shown()
  @shortlist = Shortlist.matching(id => shown.has(id) and @passes_filter(id))
}

pub fn Desk.ask_to_send(edit self) {
  @game.check_can_send(@shortlist) catch refusal {
    @dialog = :notice(refusal.message)
    return
  }

  @dialog = if @shortlist.is_empty() {
    :notice("Your shortlist is empty. Press Space to put objects on it.")
  } else {
    :send(:needs_arrow)
  }
}

// The list that's sent gets a page of its own, so the next one starts empty.
pub fn Desk.send(edit self) {
  at = @game.send(@shortlist) catch refusal {
    @dialog = :notice(refusal.message)
    return
  }

  (@shortlist, @dialog) = (Shortlist {}, none)
  @open_page(:exchange(at))
}

pub fn Desk.ask_for_code(edit self) {
  @dialog = :enter_code(CodeEntry { field: Field.holding("") })
}

// What a paste does, wherever it lands in a game that's still on.
pub fn Desk.paste(edit self, text: Str) {
  match edit @dialog {
    // It closes whatever is only there to be read.
    none | some(:notice(_) | :clue_card) => {
      @is_reading_help = false
      @enter_text(text)
    }
    some(:enter_code(entry)) => if entry.problem.is_empty() or field.is_fragment(text) {
      entry.field.insert(text)
    } else {
      // Added to what was refused, a new message would get its blame.
      entry.field = Field.holding(text)
      @enter_text(entry.field.text())
    }
    some(:send(_) | :name(..) | :choose_list(_)) => {}
  }
}

// Takes a code or a whole message. One that's refused stays in the dialog, to be corrected.
pub fn Desk.enter_text(edit self, typed: Str) {
  // A message that's longer than a code enters all of the partner's codes that are found in it.
  spec before = old @game
  spec text = unicode.trim(typed)
  spec codes = message.codes_from(before.seed, before.role.partner(), text)
  spec is_message = text.size > 17 and not code.stands_alone(before.seed, text)
  claim if before.named is none and is_message and not codes.is_empty() {
    game.has_entered(before, @game, code.card_digits(before.seed, before.role.partner()), codes)
  }

  trimmed = unicode.trim(typed)
  is_one_code = code.stands_alone(@game.seed, trimmed)
    or reject.stands_alone(@game.seed, @game.role.partner(), trimmed)
  (if is_one_code { @open_code(trimmed) } else { @open_message(trimmed) }) catch e {
    problem = match e {
      BadCode(bad) => bad.message
      Refusal(refusal) => refusal.message
    }

    @dialog = :enter_code(CodeEntry { field: @field_holding(typed), problem })
  }
}

// If the text came from the open field, that's kept, along with its cursor and what it can undo.
fn Desk.field_holding(self, typed: Str) -> Field {
  if @dialog is some(:enter_code(entry)) and entry.field.text() == typed { return entry.field }
  Field.holding(typed)
}

fn Desk.open_code(edit self, typed: Str) {
  if @game.receive_card(typed) {
    @is_on_board = true
  } else {
    @open_page(:exchange(@game.receive(typed)))
  }

  @dialog = none
}

// Replies quote earlier messages, so a code that's been entered opens only if nothing is new.
fn Desk.open_message(edit self, text: Str) {
  claim if not code.holds_code(text.bytes) { fails and identical(self, old self) }
  claim @game.seed == old @game.seed and @game.role == old @game.role
  claim @game.applied == old @game.applied and @game.named == old @game.named
  claim @marks == old @marks and @shortlist == old @shortlist
  claim if fails and old @game.named is none {
    identical(self, old self)
      and message.codes_from(@game.seed, @game.role.partner(), text).is_empty()
  }

  claim if succeeds and old @game.named is none {
    game.has_entered(
      old @game,
      @game,
      code.card_digits(@game.seed, @game.role.partner()),
      message.codes_from(@game.seed, @game.role.partner(), text),
    )
  }

  (chosen, partner) = (@game.seed, @game.role.partner())
  codes = message.codes_from(chosen, partner, text)
  last = codes.last() else fail reject.problem_with_message(chosen, partner, text)

  (had_card, had_count) = (@game.has_card(), @game.exchanges.size)
  @game.receive_each(codes)
  (has_new_card, has_new_list) = (@game.has_card() != had_card, @game.exchanges.size > had_count)
  if has_new_card { @is_on_board = true }
  if has_new_list { @open_page(:exchange(@game.exchanges.size - 1)) }
  if not has_new_card and not has_new_list { @open_code(last) }
  @dialog = notice_of(reject.rejects_in(chosen, partner, text))
}

// Without this, a quoted list that opened could be taken for the one that was mistyped.
fn notice_of(rejects: [Reject]) -> Dialog? {
  first = try rejects.first()
  more = if rejects.size == 1 { "" } else { ", and {rejects.size - 1} more" }
  :notice(
    "{field.on_one_line(first.written)} was refused{more}.\n{first.problem.message}\n"
      + "Your partner's good codes in that message still count."
  )
}

pub fn Desk.ask_to_name(edit self) {
  @dialog = if @selected_object() is some(id) {
    :name(id, :needs_arrow)
  } else {
    :notice("There's no object on this page to name.")
  }
}
