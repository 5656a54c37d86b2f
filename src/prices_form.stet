// The form for the restaurant's prices and its minimum number of tables.
import ./app { App, Dialog }
import ./forms { BadField }
import ./household { max_table_number }
import ./prices { Price, Prices, Ringgit }

// A field that's left blank keeps its present value.
pub data PricesForm {
  standard_table: Text = "",
  vegetarian_table: Text = "",
  halal_table: Text = "",
  vegetarian_plate: Text = "",
  halal_plate: Text = "",
  min_tables: Text = "",
}

// Returns the dialog to show next.
pub fn show(edit state: App, take opened: PricesForm) -> Dialog {
  var form = opened
  now = state.plan.prices
  outcome = forms.dialog("Prices, with tax and service", state.notice, () => {
    price_field("Standard table", edit form.standard_table, now.standard_table)
    price_field("Vegetarian table", edit form.vegetarian_table, now.vegetarian_table)
    price_field("Halal table", edit form.halal_table, now.halal_table)
    price_field("One vegetarian meal", edit form.vegetarian_plate, now.vegetarian_plate)
    price_field("One halal meal", edit form.halal_plate, now.halal_plate)
    forms.text_field("Minimum tables", edit form.min_tables, "{now.min_tables}")
  })

  if outcome == :canceled { return :closed }
  if outcome == :submitted and state.change((edit plan) => plan.prices = form.read(now)) {
    return :closed
  }

  :prices(form)
}

fn price_field(label: Str, edit typed: Text, now: Price) {
  forms.text_field(label, edit typed, prices.format(now))
}

fn PricesForm.read(self, now: Prices) -> Prices {
  Prices {
    standard_table: read_price(@standard_table, now.standard_table),
    vegetarian_table: read_price(@vegetarian_table, now.vegetarian_table),
    halal_table: read_price(@halal_table, now.halal_table),
    vegetarian_plate: read_price(@vegetarian_plate, now.vegetarian_plate),
    halal_plate: read_price(@halal_plate, now.halal_plate),
    min_tables: forms.read_number("The minimum", @min_tables, now.min_tables, 0, max_table_number),
  }
}

// It takes an amount as the field shows one, such as RM 1,888.50, or just the number. A comma has
// to be in its usual place, so that 158,50 isn't taken for 15,850.
fn read_price(typed: Str, now: Price) -> Price {
  if typed.is_blank() { return now }
  written = typed.trim().upper_ascii()
  number = written.trim_prefix("RM").trim()
  digits = number.replace(",", "")
  if (number == digits or number == digits.with_commas())
      and Ringgit.read(digits) is some(amount)
      and Price.of(amount) is some(price) {
    return price
  }

  fail BadField { message: "{typed.trim()} isn't a price from RM 0 to RM 1,000,000." }
}
