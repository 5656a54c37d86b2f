// What to type to reach a page or fill in a form. No other test has to count tabs.
import ./app { Page }

pub const up = "\x1b[A"
pub const down = "\x1b[B"
pub const right = "\x1b[C"
pub const left = "\x1b[D"
pub const page_up = "\x1b[5~"
pub const page_down = "\x1b[6~"
pub const end = "\x1b[F"
pub const escape = "\x1b"
pub const tab = "\t"
pub const shift_tab = "\x1b[Z"

pub fn paste(text: Str) -> Text { "\x1b[200~{text}\x1b[201~" }

pub fn to_page(page: Page, from: Page = :seating) -> Text {
  tab.repeat((Int(page) - Int(from)).floor_mod(Page.all.size))
}

// Goes from the grid to that page, types there, and comes back.
pub fn on_page(page: Page, typed: Str) -> Text {
  to_page(page) + typed + to_page(:seating, from: page)
}

// Opens the form for a new household, and fills it in.
pub fn add_household(
  name: Str,
  guests: Str? = none,
  children: Str? = none,
  vegetarian: Str? = none,
  halal: Str? = none,
  both: Str? = none,
  side: Str? = none,
  reply: Str? = none,
  circle: Str? = none,
) -> Text {
  "a" + fill([name, guests, children, vegetarian, halal, both, side, reply, circle])
}

// These three are for a form that's already open, on its first field.
pub fn fill_household(
  name: Str? = none,
  side: Str? = none,
  reply: Str? = none,
  circle: Str? = none,
) -> Text {
  fill([name, side, reply, circle])
}

pub fn fill_table(
  seats: Str? = none,
  dishes: Str? = none,
  pinned: Str? = none,
  name: Str? = none,
) -> Text {
  fill([seats, dishes, pinned, name])
}

pub fn fill_prices(
  standard_table: Str? = none,
  vegetarian_table: Str? = none,
  halal_table: Str? = none,
  vegetarian_meal: Str? = none,
  halal_meal: Str? = none,
  min_tables: Str? = none,
) -> Text {
  fill([standard_table, vegetarian_table, halal_table, vegetarian_meal, halal_meal, min_tables])
}

// Takes the keys for each of a form's fields, and presses Enter in the last that's given any.
fn fill(fields: [Str?]) -> Text {
  last = fields.find_last_where(typed => typed is not none) else 0
  fields[..=last].map(typed => typed else "").join(tab) + "\r"
}

expect add_household("Tan", guests: "4", halal: "") == "aTan\t4\t\t\t\r"
expect on_page(:meals, "h") == "\t\th\t\t\t\t\t\t"
