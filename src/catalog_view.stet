// The three panels for browsing: a page of objects, and a filter for each of the two facets.
import extra/term_ui as ui
import extra/tui { Run, Style }
import ./board
import ./clue
import ./desk { Desk, Page }
import ./facts { Column, Value, family_of, value_count }
import ./museum { ObjectId, object_count }
import ./styles

const panel_names: List<Text> = ["objects", "first filter", "second filter"]
const value_width = 9

pub fn show(edit state: Desk) {
  ui.row(height: :fill, () => {
    objects_panel(edit state)
    filter_panel(edit state, 0)
    filter_panel(edit state, 1)
  })

  if ui.is_pressed(:left) { move_focus(-1) }
  if ui.is_pressed(:right) { move_focus(1) }
}

pub fn focused_filter() -> Column? {
  Column.of(try panel_names[1..].find_where(name => ui.has_focus(name)))
}

fn move_focus(step: Int) {
  at = panel_names.find_where(name => ui.has_focus(name)) else return
  ui.focus(panel_names[(at + step).floor_mod(panel_names.size)])
}

fn objects_panel(edit state: Desk) {
  ids = state.shown().ids()
  [first, second] = state.game.role.facets
  (first_title, second_title) = (first.title(), second.title())
  columns = [
    ui.TableColumn { title: "  No", width: :fixed(4) },
    ui.TableColumn { title: "Object" },
    ui.TableColumn { title: first_title, width: :fixed(value_width - 1) },
    ui.TableColumn { title: second_title, width: :fixed(value_width) },
  ]

  ui.panel(page_title(state), width: :fill, () => {
    page_tabs(state)
    state.selected_row = ui.table_list(
      panel_names[0],
      columns,
      ids.size,
      state.selected_row,
      (row, column) => { object_cell(state, ids[row], column) },
    )
    if state.page is :exchange(at) and is_sent(state, at) { served_line(state) }
    if ui.is_pressed(:char(' ')) { state.toggle_selected_object() }
  })
}

fn served_line(state: Desk) {
  served = board.clues_served(state.game.half, state.shown())
  names = if served.is_empty() { "no clue" } else { clue.labels(state.game.role, served) }
  ui.text(" This list serves {names}.", style: styles.good)
}

fn page_title(state: Desk) -> Text {
  ids = state.shown().ids()
  counts = "{ids.size.with_noun("object", "objects")}, {ids.count(id => not state.passes_filter(id))} ruled out"
  match state.page {
    :catalog => "Catalog: {ids.size} of {object_count} left"
    :shortlist => "Your shortlist: {counts}"
    :exchange(at) =>
      "Code {at + 1}, {if is_sent(state, at) { "sent" } else { "received" }}: {counts}"
  }
}

fn is_sent(state: Desk, at: Size) -> Bool { state.game.exchanges[at].sender == state.game.role }

fn tab_title(state: Desk, page: Page) -> Text {
  match page {
    :catalog => "Catalog"
    :shortlist => "★ {state.shortlist.ids().size}"
    :exchange(at) => "{at + 1}{if is_sent(state, at) { "→" } else { "←" }}"
  }
}

fn page_tabs(state: Desk) {
  tabs = state.pages().map(page => {
    title = tab_title(state, page)
    if page == state.page {
      Run { text: "[{title}]", style: styles.heading }
    } else {
      Run { text: " {title} ", style: styles.muted }
    }
  })

  ui.styled_text(tabs, wraps: false)
}

fn object_cell(state: Desk, id: ObjectId, column: Size) {
  entry = state.game.half.entries[id]
  is_listed = state.shortlist.has(id)
  is_out = not state.passes_filter(id)
  content = match column {
    0 => (if is_listed { "★" } else { " " }) + "{id + 1}".pad_start(3)
    1 => entry.name
    else => state.game.role.facets[column - 2].value_name(entry.facts[column - 2])
  }

  ui.label(content, style: Style {
    color: if is_listed { :yellow } else { :usual },
    dim: is_out,
    strike: is_out,
  })
}

fn filter_panel(edit state: Desk, column: Column) {
  ui.panel(state.game.role.facets[column].title(), width: :fixed(value_width + 6), () => {
    ui.control(panel_names[column + 1], height: :fill, children: has_focus => {
      ui.canvas((edit frame) => draw_filter(edit frame, state, column, has_focus))
    })

    selected = state.selected_values[column]
    if ui.is_pressed(:up) {
      state.selected_values[column] = (selected - 1).floor_mod(value_count)
    }

    if ui.is_pressed(:down) { state.selected_values[column] = (selected + 1) % value_count }
    if ui.is_pressed(:char('x')) { state.toggle_mark(column) }
    if ui.is_pressed(:char('r')) { state.clear_marks(column) }
    if ui.is_pressed(:char(' ')) { state.toggle_group(column) }
  })
}

fn draw_filter(edit frame: tui.Frame, state: Desk, column: Column, has_focus: Bool) {
  facet = state.game.role.facets[column]
  counts = state.tallies(column)
  var lines = List<Run>(), selected_line = 0
  for value in 0..value_count {
    if value == 0 or family_of(value) != family_of(value - 1) {
      lines.push(Run {
        text: facet.family_name(family_of(value)),
        style: Style { color: :magenta, italic: true },
      })
    }

    is_selected = value == state.selected_values[column]
    if is_selected { selected_line = lines.size }
    lines.push(value_line(state, column, value, counts[value], has_focus and is_selected))
  }

  // In a short window, scroll just enough to show the selection.
  hidden = max(selected_line + 1 - frame.rows, 0)
  for at, line in lines { frame.put(0, at - hidden, line.text, line.style) }
}

fn value_line(state: Desk, column: Column, value: Value, count: Size, is_highlighted: Bool) -> Run {
  name = state.game.role.facets[column].value_name(value)
  is_out = state.is_out(column, value)
  mark = if is_out { "✗" } else { " " }
  tally = if count == 0 { "·" } else { "{count}" }
  Run {
    text: "{mark} {name.pad_end(value_width)} {tally}",
    style: Style { dim: is_out, reverse: is_highlighted },
  }
}
