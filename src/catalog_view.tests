// Compares the whole catalog screen, after drawn keys, with a plain model of the rules in README.md
// and NOTES.md. The model shares only the catalog's entries, the clues and the codes with the
// program.
import ./clue { Clue, ClueId }
import ./code
import ./facts { Role }
import ./game { Game }
import ./player { Player, cells, confirm, down, left, pasted, right, single_spaced, tall, up }
import ./puzzle { CatalogEntry }
import ./shortlist { Shortlist }

data Model {
  role: Role,
  entries: List<CatalogEntry>,
  clues: List<Clue>,
  partner_clues: List<Clue>,
  // for each applied clue, the position of its code if it needs one
  applied: Map<Int, Int> = Map(),
  is_on_board: Bool = false,
  marks: Set<(Int, Int)> = Set(),  // (column, value)
  starred: Set<Int> = Set(),
  codes: List<(Bool, List<Int>)> = [],  // (was it sent?, its objects)
  page: Int = 0,                        // the catalog, the shortlist, and then each code
  value_cursors: [Int; 2] = [0, 0],
}

fn Model.of(state: Desk) -> Model {
  Model {
    role: state.game.role,
    entries: state.game.half.entries,
    clues: state.game.half.clues,
    partner_clues: Game.new(state.game.seed, state.game.role.partner()).half.clues,
  }
}

fn all_ids() -> List<Int> { List.filled_by(50, id => id) }

fn Model.clues_against(self, column: Int, value: Int) -> List<Text> {
  var names = List<Text>()
  for at, code_at in @applied {
    held = @partner_clues[at]
    is_named = match held.condition {
      :in_family(family) => min(value / 3, 2) == family
      :shared_with(_) => @codes[code_at].1.any(id => @entries[id].facts[column] == value)
    }

    is_against = if held.holds { not is_named } else { is_named }
    if held.facet == @role.facets[column] and is_against {
      names.push(label_of(@role.partner(), at))
    }
  }

  names.sorted()
}

fn Model.reasons(self, column: Int, value: Int) -> List<Text> {
  var names = @clues_against(column, value)
  if @marks.has((column, value)) { names.push("your mark") }
  names
}

fn Model.is_ruled_out(self, id: Int) -> Bool {
  [0, 1].any(column => not @reasons(column, @entries[id].facts[column]).is_empty())
}

fn Model.on_page(self) -> List<Int> {
  match @page {
    0 => all_ids().filter(id => not @is_ruled_out(id))
    1 => @starred.keys().sorted()
    else => @codes[@page - 2].1
  }
}

fn Model.toggle_stars(edit self, ids: [Int]) {
  if ids.all(id => @starred.has(id)) {
    @starred.retain(id => not ids.has(id))
  } else {
    @starred.extend(ids)
  }
}

fn Model.group(self, at: Int) -> List<Int> {
  :shared_with(named) = @clues[at].condition else return []
  column = @role.facets.find(named.facet) else panic("a holder sees their groups")
  all_ids().filter(id => @entries[id].facts[column] == named.value)
}

fn label_of(holder: Role, at: Int) -> Text {
  "{if holder is :archivist { "A" } else { "C" }}{at + 1}"
}

fn listed(names: [Text]) -> Text {
  (rest, some(last)) = names.join(", ").cut_last(',') else return names.join("")
  "{rest} and{last}"
}

// Tries every choice among the three group clues.
fn Model.served(self, ids: [Int]) -> Text {
  var names = Set<Text>()
  for choice in 1..8 {
    chosen = [1, 2, 3].filter(at => ((choice >> (at - 1)) & 1) == 1)
    can_share =
      chosen.all(at => not @clues[at].holds and @clues[at].facet == @clues[chosen[0]].facet)
    together = Set.of(chosen.flat_map(at => @group(at))).keys().sorted()
    if (chosen.size == 1 or can_share) and together == ids {
      names.extend(chosen.map(at => label_of(@role, at)))
    }
  }

  if names.is_empty() { "no clue" } else { listed(names.keys().sorted()) }
}

fn Model.open_code(edit self, entry: (Bool, List<Int>)) {
  @codes.push_unique(entry)
  @page = 2 + (@codes.find(entry) else panic("it was just added"))
}

// Returns the keys that go to a value in a filter, press `key` there and come back.
fn Model.visit(edit self, column: Column, value: Value, key: Str) -> Text {
  steps = value - replace(edit @value_cursors[column], value)
  arrows = if steps < 0 { up.repeat(-steps) } else { down.repeat(steps) }
  if column == 0 { "{right}{arrows}{key}{left}" } else { "{left}{arrows}{key}{right}" }
}

// The second has a "Something" clue, and the third names a group twice.
table Words | text: Str {
  moon      | "paper moon"
  heron     | "blue heron"
  game      | "game 2"
}

type Step =
  | cross_out(Column, Value)
  | restore(Column)
  | star_group(Column, Value)
  | star_clue(ClueId)
  | star_row(ObjectId)
  | star_what_is_left
  | clear
  | next_page
  | previous_page
  | send
  | receive(Shortlist)
  | apply(ClueId, u8)
  | undo(ClueId)

// Takes the step in the model, and returns the keys for it.
fn Model.play(edit self, step: Step, state: Desk) -> Text {
  match step {
    :cross_out(column, value) => {
      if not @clues_against(column, value).is_empty() { return @visit(column, value, "x\r") }
      if not @marks.add((column, value)) { @marks.retain(out => out != (column, value)) }

      @visit(column, value, "x")
    }
    :restore(column) => {
      @marks.retain(out => out.0 != column)
      @visit(column, 0, "r")
    }
    :star_group(column, value) => {
      @toggle_stars(all_ids().filter(id => @entries[id].facts[column] == value))
      @visit(column, value, " ")
    }
    :star_clue(at) => {
      @toggle_stars(@group(at))
      if replace(edit @is_on_board, false) { "b{at + 1}" } else { "{at + 1}" }
    }
    :star_row(choice) => {
      ids = @on_page()
      if ids.is_empty() { return " " }
      @toggle_stars([ids[choice % ids.size]])
      "\x1b[H{down.repeat(choice % ids.size)} "
    }
    :star_what_is_left => {
      @starred = Set.of(@on_page().filter(id => not @is_ruled_out(id)))
      "a"
    }
    :clear => {
      @starred = Set()
      "c"
    }
    :next_page => {
      @page = (@page + 1) % (@codes.size + 2)
      "\t"
    }
    :previous_page => {
      @page = (@page + @codes.size + 1) % (@codes.size + 2)
      "\x1b[Z"
    }
    :send => {
      entry = (true, @starred.keys().sorted())
      is_my_turn = @codes.last() is not some((true, _))
      if is_my_turn and not @starred.is_empty() and not @codes.has(entry) {
        @starred = Set()
        @open_code(entry)
      }

      "s{confirm}"
    }
    :receive(list) => {
      @open_code((false, all_ids().filter(id => list.has(id))))
      pasted(code.encode(state.game.seed, state.game.role.partner(), list))
    }
    :apply(at, choice) => @enter_card(state) + @apply(at, choice)
    :undo(at) => {
      keys = if @applied.swap_remove(at) is none { "" } else if at == 0 { "1" } else { "{at + 1}u" }
      @enter_card(state) + keys
    }
  }
}

fn Model.enter_card(edit self, state: Desk) -> Text {
  @is_on_board = true
  pasted(code.encode_card(state.game.seed, @role.partner()))
}

fn Model.apply(edit self, at: ClueId, choice: u8) -> Text {
  if at == 0 {
    keys = if @applied.has(0) { "" } else { "1" }
    @applied[0] = 0
    return keys
  }

  received =
    List.filled_by(@codes.size, code_at => code_at).filter(code_at => not @codes[code_at].0)
  if received.is_empty() { return "{at + 1}\r" }
  row = Int(choice) % received.size
  @applied[at] = received[row]
  "{at + 1}\x1b[H{down.repeat(row)}\r"
}

// The words of each line in a panel that has any. The panels are numbered from the left.
fn panel_lines(screen: Str, panel: Int) -> List<Text> {
  screen.lines()
    .filter(line => line.starts_with("│"))
    .map(line => single_spaced(cells(line)[1 + 2 * panel]))
    .filter(words => not words.is_empty())
}

fn expect_objects(model: Model, role: Role, frame: tui.Frame) {
  ids = model.on_page()
  rows = ids.map(id => {
    CatalogEntry { name, facts: [first, second] } = model.entries[id]
    star = if model.starred.has(id) { "★ " } else { "" }
    "{star}{id + 1} {name} {role.facets[0].value_name(first)} {role.facets[1].value_name(second)}"
  })

  var shown = panel_lines(frame.text(), 0)
  if model.codes.get(model.page - 2) is some((true, _)) {
    expect shown.pop() == "This list serves {model.served(ids)}."
  }

  expect shown[2..] == rows

  lines = frame.runs()
  for row, id in ids {
    expect lines[4 + row].any(run => run.style.strike) == model.is_ruled_out(id)
  }
}

fn expect_filter(model: Model, role: Role, screen: Str, column: Column) {
  lines = panel_lines(screen, column + 1)
  ids = model.on_page()
  for value in 0..10 {
    mark = if model.reasons(column, value).is_empty() { "" } else { "✗ " }
    count = ids.count(id => model.entries[id].facts[column] == value)
    tally = if count == 0 { "·" } else { "{count}" }
    expect lines.has("{mark}{role.facets[column].value_name(value)} {tally}")
  }
}

fn expect_status(model: Model, state: Desk, screen: Str) {
  expect screen.contains(" {model.codes.size.with_noun("exchange", "exchanges")}, par ")
  if model.codes.get(model.page - 2) is some((true, ids)) {
    expect code.decode(state.game.seed, state.game.role, player.code_on(screen)).ids() == ids
  } else if model.codes.last() is some((was_sent, _)) {
    expect screen.contains(if was_sent { "Waiting for your partner" } else { "It's your turn" })
  } else {
    expect screen.contains("Either of you may begin")
  }
}

fn expect_board(model: Model, screen: Str) {
  expect screen.contains("Board: ") == model.is_on_board
  if not model.is_on_board { return }

  for at, held in model.partner_clues {
    row = screen.lines()[tall - 7 + at]
    expect row.starts_with("  {label_of(model.role.partner(), at)} {held.sentence()}")
    expect row.trim().ends_with(match model.applied.get(at) {
      none => "apply"
      some(code_at) => if at == 0 { "✓ applied" } else { "✓ code {code_at + 1}" }
    })
  }
}

fn expect_reasons(edit model: Model, edit who: Player, column: Column, value: Value) {
  (there, some(back)) = model.visit(column, value, "|").cut('|') else panic("it has that key")
  shown = who.press(there).lines()[tall - 8].cut_text(" is out: ").1 else ""
  expect shown.trim() == model.reasons(column, value).join(", ")
  _ = who.press(back)
}

test "the objects, the filters, the board and the turn on the screen agree with a plain model" (
  role: Role,
  steps: List<Step>,
  words: Words,
) {
  set_time_limit(120s)
  var ann = Player.new(role, words.text, tall)
  var model = Model.of(ann.state)
  for step in steps.first_items(25) {
    frame = ann.frame_after(model.play(step, ann.state))
    expect_objects(model, role, frame)
    for column in 0..2 { expect_filter(model, role, frame.text(), column) }
    expect_status(model, ann.state, frame.text())
    expect_board(model, frame.text())
  }

  for column in 0..2 {
    for value in 0..10 { expect_reasons(edit model, edit ann, column, value) }
  }
}

// Drawn keys seldom make a list that serves a clue.
test "each mix of the clues' groups, and each one object off it, serves what the model says" {
  state = Player.new(each(Role.all), "game {each(0..20)}").state
  model = Model.of(state)
  mixes: List<List<Int>> = [[1], [2], [3], [1, 2], [1, 3], [2, 3], [1, 2, 3]]
  for mix in mixes {
    members = mix.flat_map(at => model.group(at))
    for odd_one in -1..50 {
      list = Shortlist.matching(id => members.has(id) != (id == odd_one))
      served = board.clues_served(state.game.half, list)
      names = if served.is_empty() { "no clue" } else { clue.labels(model.role, served) }
      expect names == model.served(all_ids().filter(id => list.has(id)))
    }
  }
}
