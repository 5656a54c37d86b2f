// The form that adds a table, or changes its name, seats, menu or pin.
import ./app { App, Dialog }
import ./banquet { Banquet, Menu, Seats, Table, max_seats, usual_seats }
import ./forms { BadField }
import ./household { Name, TableNumber, max_table_number }

pub data TableForm {
  is_new: Bool,
  // The table's number, or for a new one, the number that it gets if none is typed.
  number: TableNumber,
  typed_number: Text = "",
  name: Text = "",
  // The seats that it has if none are typed.
  seats: Seats = usual_seats,
  typed_seats: Text = "",
  menu: Size = 0,
  pin: Size = 0,
}

// The next number is offered, and not the first that's free, since many banquets leave out 4. If
// there's a table 999, it's the next after the run of numbers below that.
pub fn open_new(edit state: App) {
  following = state.plan.table_numbers().filter_map(used => TableNumber.of(used + 1))
  number = following.last_where(next => not state.plan.tables.has(next)) else 1
  state.dialog = :table(TableForm { is_new: true, number })
}

pub fn open_selected(edit state: App) {
  number = state.table_number() else return
  details = state.plan.table_at(number)
  state.dialog = :table(TableForm {
    is_new: false,
    number,
    name: details.name else "",
    seats: details.seats,
    menu: Int(details.menu),
    pin: if details.is_pinned { 1 } else { 0 },
  })
}

// Returns the dialog to show next.
pub fn show(edit state: App, take opened: TableForm) -> Dialog {
  var form = opened
  title = if form.is_new { "New table" } else { "Table {form.number}" }
  outcome = forms.dialog(title, state.notice, () => {
    if form.is_new {
      forms.text_field("Number", edit form.typed_number, "{form.number}")
    }

    forms.text_field("Seats", edit form.typed_seats, "{form.seats}")
    forms.choice_field("Shared dishes", Menu.all.map(menu => menu.label), edit form.menu)
    forms.choice_field("Pinned", ["no", "yes"], edit form.pin)
    forms.text_field("Name", edit form.name, "none")
  })

  if outcome == :canceled { return :closed }
  var saved = form.number
  if outcome == :submitted and state.change((edit plan) => saved = form.save(edit plan)) {
    state.go_to_table(saved)
    return :closed
  }

  :table(form)
}

fn TableForm.save(self, edit plan: Banquet) -> TableNumber {
  number = forms.read_number("The number", @typed_number, @number, 1, max_table_number)
  if @is_new and plan.tables.has(number) {
    fail BadField { message: "There's already a table {number}." }
  }

  name: Name? = if @name.is_blank() { none } else { forms.read_name(@name) }
  seats = forms.read_number("Seats", @typed_seats, @seats, 1, max_seats)
  plan.put_table(number, Table { name, seats, menu: Menu.all[@menu], is_pinned: @pin == 1 })
  number
}
