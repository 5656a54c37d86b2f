// The seating page: a row for each household, and a column for each table.
import unicode
import extra/term_ui as ui
import extra/tui { Frame, Style }
import ./app { App }
import ./banquet { Banquet, Menu, Table }
import ./guest_list
import ./household { Household, Side, TableNumber }
import ./household_form
import ./picker { Picker }
import ./swap_form
import ./table_form
import ./widgets

const cell_width = 4
const header_rows = 2
const footer_rows = 2
const page_rows = 10

// The columns between a household's name and the tables.
const count_titles: List<Text> = ["All", "Kid", "Veg", "Hal", "Wait"]
const counts_width = 23

const bold = Style { bold: true }
const dim = Style { dim: true }

table side_color(side: Side) -> tui.Color {
  :bride => :magenta
  :groom => :cyan
}

table menu_mark(menu: Menu) -> Str {
  :standard   => ""
  :vegetarian => "V"
  :halal      => "H"
}

pub fn show(edit state: App) {
  ui.canvas((edit frame) => draw(edit frame, state))
  handle_keys(edit state)
}

fn handle_keys(edit state: App) {
  for digit in "0123456789".chars {
    if ui.is_pressed(:char(digit)) { state.type_digit(digit) }
  }

  if ui.is_pressed(:char(' ')) { state.seat_the_rest() }
  if ui.is_pressed(:delete) or ui.is_pressed(:backspace) { _ = state.set_count(0) }
  if ui.is_pressed(:enter) { guest_list.open(edit state) }
  if ui.is_pressed(:char('a')) { household_form.open_new(edit state) }
  if ui.is_pressed(:char('e')) { household_form.open_selected(edit state) }
  if ui.is_pressed(:char('x')) { state.remove_household() }
  if ui.is_pressed(:char('k')) and state.has_household() {
    state.dialog = :picker(Picker { tying: state.row })
  }

  if ui.is_pressed(:char('/')) { state.dialog = :picker(Picker {}) }
  if ui.is_pressed(:char('t')) { table_form.open_selected(edit state) }
  if ui.is_pressed(:char('n')) { table_form.open_new(edit state) }
  if ui.is_pressed(:char('X')) { state.remove_table() }
  if ui.is_pressed(:char('s')) { swap_form.open(edit state) }

  if ui.is_pressed(:up) { state.move_cursor(-1, 0) }
  if ui.is_pressed(:down) { state.move_cursor(1, 0) }
  if ui.is_pressed(:left) { state.move_cursor(0, -1) }
  if ui.is_pressed(:right) { state.move_cursor(0, 1) }
  if ui.is_pressed(:page_up) { state.move_cursor(-page_rows, 0) }
  if ui.is_pressed(:page_down) { state.move_cursor(page_rows, 0) }
  if ui.is_pressed(:home) { state.move_cursor(0, -state.column) }
  if ui.is_pressed(:end) { state.move_cursor(0, state.plan.tables.size) }
}

// Takes a key while a count is being typed, and returns true if that's all that the key does. As in
// a spreadsheet, an arrow or any other command enters the count first.
pub fn edit_count(edit state: App, key: tui.Key) -> Bool {
  match key {
    :char('0'..='9') => return false
    :backspace => _ = state.typed.pop()
    :escape => state.typed.clear()
    :enter => _ = state.enter_count()
    else => return not state.enter_count()
  }

  true
}

// Returns the positions to show when only `room` of `count` fit, with the cursor near the middle.
fn visible_range(cursor: Int, count: Int, room: Int) -> (Int, Int) {
  first = (cursor - room / 2).clamp(0, max(count - room, 0))
  (first, min(first + max(room, 0), count))
}

fn draw(edit frame: Frame, state: App) {
  plan = state.plan
  name_width = (frame.columns / 4).clamp(6, 32)
  tables_start = name_width + counts_width
  (first_row, end_row) =
    visible_range(state.row, plan.households.size, frame.rows - header_rows - footer_rows)
  footer = frame.rows - footer_rows

  frame.put(2, 1, "Household", bold)
  for at, title in count_titles {
    put_cell(edit frame, count_column(name_width, at), 1, title, bold)
  }

  frame.put(tables_start - 7, footer, "Seated", dim)
  frame.put(tables_start - 5, footer + 1, "Free", dim)
  if plan.households.is_empty() { frame.put(2, 3, "Press a to add a household.", Style {}) }
  if end_row - first_row < plan.households.size {
    frame.put(2, footer, "{first_row + 1}-{end_row} of {plan.households.size}", dim)
  }

  for row in first_row..end_row {
    line = header_rows + row - first_row
    draw_household(edit frame, line, name_width, plan.households[row], row == state.row)
  }

  numbers = plan.table_numbers()
  room = (frame.columns - tables_start - 1) / cell_width
  (first_column, end_column) = visible_range(state.column, numbers.size, room)
  if first_column > 0 { frame.put(tables_start - 1, 1, "<", bold) }
  if end_column < numbers.size { frame.put(frame.columns - 1, 1, ">", bold) }
  for column in first_column..end_column {
    left = tables_start + (column - first_column) * cell_width
    draw_table(edit frame, left, footer, plan, numbers[column], column == state.column)
    for row in first_row..end_row {
      is_cursor = row == state.row and column == state.column
      (text, style) = cell(plan.households[row], numbers[column])
      shown = if is_cursor and not state.typed.is_empty() { "{state.typed}_" } else { text }
      line = header_rows + row - first_row
      put_cell(
        edit frame,
        left,
        line,
        shown,
        if is_cursor { Style { reverse: true } } else { style },
      )
    }
  }
}

fn count_column(name_width: Int, at: Int) -> Int {
  // The last title fills its cell, so it needs a gap before it.
  name_width + at * cell_width + if at == count_titles.size - 1 { 1 } else { 0 }
}

fn put_cell(edit frame: Frame, left: Int, line: Int, text: Str, style: Style) {
  frame.put(left, line, unicode.pad_start(text, cell_width), style)
}

fn cell(household: Household, number: TableNumber) -> (Text, Style) {
  count = household.seated_at(number)
  if count == 0 { return ("·", dim) }
  if household.is_split() {
    ("/{count}", Style { color: :yellow, bold: true })
  } else {
    ("{count}", bold)
  }
}

fn draw_household(
  edit frame: Frame,
  line: Int,
  name_width: Int,
  household: Household,
  is_cursor: Bool,
) {
  is_coming = household.reply == :confirmed
  frame.put(0, line, household.side.label.first_bytes(1), Style {
    color: side_color(household.side),
  })

  name_style = Style { bold: is_cursor, underline: is_cursor, dim: not is_coming }
  frame.put(2, line, tui.truncate(household.name, max(name_width - 2, 0)), name_style)
  if not is_coming {
    put_cell(edit frame, name_width, line, "{household.guests.size}", dim)
    return frame.put(count_column(name_width, 1) + 1, line, household.reply.label, dim)
  }

  counts = [
    household.guests.size,
    household.guests.count(guest => guest.is_child),
    household.guests.count(guest => guest.diet.is_vegetarian),
    household.guests.count(guest => guest.diet.is_halal),
    household.waiting(),
  ]
  for at, count in counts {
    style = if at == counts.size - 1 { Style { color: :red, bold: true } } else { Style {} }
    if count > 0 {
      put_cell(edit frame, count_column(name_width, at), line, "{count}", style)
    }
  }
}

fn draw_table(
  edit frame: Frame,
  left: Int,
  footer: Int,
  plan: Banquet,
  number: TableNumber,
  is_cursor: Bool,
) {
  details = plan.table_at(number)
  seated = plan.seated_at(number)
  pin = if details.is_pinned { "*" } else { "" }
  put_cell(edit frame, left, 0, "{pin}{menu_mark(details.menu)}", Style { color: :green })
  put_cell(edit frame, left, 1, "{number}", Style { bold: true, underline: is_cursor })
  put_cell(edit frame, left, footer, "{seated}", if seated == 0 { dim } else { bold })
  put_cell(edit frame, left, footer + 1, "{details.seats - seated}", dim)
}

// Says where the cursor is, in one line. Only a circle may take it to more, so that the circle
// doesn't crowd out the table.
pub fn show_cursor(state: App) {
  parts = describe_cursor(state)
  if state.plan.households.get(state.row)?.circle is none {
    ui.label(parts.join(" · "))
  } else {
    widgets.wrap_between(parts, " · ")
  }
}

// The household comes first, since its name may be cut short in the grid.
fn describe_cursor(state: App) -> List<Text> {
  place = describe_table(state)
  household = state.plan.households.get(state.row) else return [place]
  if household.circle is some(circle) { return [household.name, circle, place] }
  if state.table_number() is none { [place] } else { [household.name, place] }
}

fn describe_table(state: App) -> Text {
  number = state.table_number() else return "There are no tables. Press n to add one."
  details = state.plan.table_at(number)
  var text = "Table {number}"
  if details.name is some(name) { text.add(" ({name})") }
  text.add(": {state.plan.seated_at(number)} of {details.seats}, {details.menu.label}")
  if details.is_pinned { text.add(", pinned") }
  text
}
