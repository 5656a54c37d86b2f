// The dialog that lists one household's guests, for saying exactly who eats what and sits where.
import extra/term_ui as ui
import extra/tui { Style }
import ./app { App, Dialog }
import ./household { Guest, Household, TableNumber, diet_of }
import ./widgets

const columns = [
  ui.TableColumn { title: "Guest", width: :fixed(5), align: :right },
  ui.TableColumn { title: "Age", width: :fixed(6) },
  ui.TableColumn { title: "Diet", width: :fixed(17) },
  ui.TableColumn { title: "Seat" },
]

const max_visible_guests = 10

pub fn open(edit state: App) {
  if state.has_household() { state.dialog = :guests(0) }
}

// Returns the dialog to show next.
pub fn show(edit state: App, was_selected: Size) -> Dialog {
  household = copy state.plan.households[state.row]
  var selected = was_selected, is_closing = false
  ui.dialog("guests", household.name, width: :fixed(64), () => {
    height = ui.Length.fixed(min(household.guests.size, max_visible_guests) + 1)
    selected = ui.table_list(
      "guests",
      columns,
      household.guests.size,
      selected,
      height: height,
      (row, column) => {
        ui.label(cell_text(household, row, column), align: columns[column].align)
      },
    )

    widgets.notice(state.notice)
    handle_keys(edit state, household, selected)
    if ui.is_pressed(:escape) or ui.is_pressed(:enter) { is_closing = true }
    show_keys(state.table_number())
  })

  if is_closing { :closed } else { :guests(selected) }
}

fn show_keys(table_number: TableNumber?) {
  dim = Style { dim: true }
  ui.label("c child  v vegetarian  h halal  + add a guest  - remove", style: dim)
  seating = if table_number is some(number) {
    "space seat or unseat at table {number}  ←→ table  "
  } else {
    ""
  }

  ui.label("{seating}esc close", style: dim)
}

fn cell_text(household: Household, row: Size, column: Size) -> Text {
  guest = household.guests[row]
  match column {
    0 => "{row + 1}"
    1 => if guest.is_child { "child" } else { "adult" }
    2 => guest.diet.label
    _ if guest.seat is some(number) => "table {number}"
    else => if household.reply == :confirmed { "waiting" } else { household.reply.label }
  }
}

fn handle_keys(edit state: App, household: Household, at: Size) {
  guest = household.guests[at]
  diet = guest.diet
  if ui.is_pressed(:char('c')) {
    put_guest(edit state, at, Guest { ..guest, is_child: not guest.is_child })
  }

  if ui.is_pressed(:char('v')) {
    put_guest(edit state, at, Guest {
      ..guest,
      diet: diet_of(not diet.is_vegetarian, diet.is_halal),
    })
  }

  if ui.is_pressed(:char('h')) {
    put_guest(edit state, at, Guest {
      ..guest,
      diet: diet_of(diet.is_vegetarian, not diet.is_halal),
    })
  }

  if state.table_number() is some(number) {
    is_here = guest.seat == some(number)
    if ui.is_pressed(:char(' ')) {
      put_guest(edit state, at, Guest { ..guest, seat: if is_here { none } else { number } })
    }
  }

  if ui.is_pressed(:left) { state.move_cursor(0, -1) }
  if ui.is_pressed(:right) { state.move_cursor(0, 1) }
  if ui.is_pressed(:char('+')) { put_guests(edit state, household.guests + [Guest {}]) }

  if ui.is_pressed(:char('-')) {
    put_guests(edit state, household.guests[..at] + household.guests[at + 1..])
  }
}

fn put_guest(edit state: App, at: Size, guest: Guest) {
  var guests: List<Guest> = copy state.plan.households[state.row].guests
  guests[at] = guest
  put_guests(edit state, guests)
}

fn put_guests(edit state: App, guests: [Guest]) {
  if guests.is_empty() {
    return state.notice.add("To remove the last guest, remove the household.")
  }

  row = state.row
  _ = state.change((edit plan) => {
    plan.put_household(row, Household { ..plan.households[row], guests: copy guests })
  })
}
