// The form that has the cursor's table change places with another.
import ./app { App, Dialog }
import ./banquet { Banquet }
import ./forms { BadField }
import ./household { TableNumber }

const swap_keys = "enter swap  esc cancel"

pub data SwapForm { from: TableNumber, typed_number: Text = "" }

pub fn open(edit state: App) {
  from = state.table_number() else return
  state.dialog = :swap(SwapForm { from })
}

// Returns the dialog to show next.
pub fn show(edit state: App, take opened: SwapForm) -> Dialog {
  var form = opened
  outcome = forms.dialog("Swap table {form.from}", state.notice, keys: swap_keys, () => {
    forms.text_field("With table number", edit form.typed_number)
  })

  if outcome == :canceled { return :closed }
  var to = form.from
  if outcome == :submitted and state.change((edit plan) => to = form.swap(edit plan)) {
    state.go_to_table(to)
    state.notice = "Swapped tables {form.from} and {to}."
    return :closed
  }

  :swap(form)
}

// Returns the number that was typed.
fn SwapForm.swap(self, edit plan: Banquet) -> TableNumber {
  typed = @typed_number.trim().to_int() else fail BadField { message: "Type a table's number." }
  to = TableNumber.of(typed) else fail BadField { message: "There's no table {typed}." }
  if to == @from {
    fail BadField { message: "Table {to} can't be swapped with itself." }
  }

  plan.swap_tables(@from, to)
  to
}
