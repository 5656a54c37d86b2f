// Works out what the lists and the top line should say, one guest at a time, and reads them as
// their users would. It mustn't call kitchen or bill, or a slip there would be on both sides.
import ./banquet { Banquet }
import ./door_list
import ./driver { Driver }
import ./household { Guest, Reply }
import ./order_sheet
import ./prices { Ringgit }

fn guests_who(plan: Banquet, reply: Reply) -> List<Guest> {
  plan.households
    .filter(household => household.reply == reply)
    .flat_map(household => household.guests)
}

fn seated_and_waiting(plan: Banquet) -> (Int, Int) {
  guests = guests_who(plan, :confirmed)
  (guests.count(guest => guest.seat is not none), guests.count(guest => guest.seat is none))
}

fn tables_in_use(plan: Banquet) -> List<household.TableNumber> {
  Set.of(guests_who(plan, :confirmed).filter_map(guest => guest.seat)).keys().sorted()
}

// Returns the individual meal that the guest needs, if any.
fn meal_for(guest: Guest, plan: Banquet) -> Text? {
  dishes = if guest.seat is some(number) { plan.table_at(number).menu.name } else { "" }
  if guest.diet == :ordinary or guest.diet.name == dishes { return none }
  guest.diet.name.replace("_", " ")
}

const meals: List<Text> = ["vegetarian", "halal", "halal vegetarian"]

data Item { name: Text, count: Int, price: Ringgit }

fn items(plan: Banquet) -> List<Item> {
  rates = plan.prices
  menus = tables_in_use(plan).map(number => Text(plan.table_at(number).menu.name))
  plates = guests_who(plan, :confirmed).filter_map(guest => meal_for(guest, plan))
  var all = List<Item>()
  for (menu, price) in [
    ("standard", rates.standard_table),
    ("vegetarian", rates.vegetarian_table),
    ("halal", rates.halal_table),
  ] {
    all.push(Item { name: "Table, {menu}", count: menus.count(each => each == menu), price })
  }

  unused = rates.min_tables - menus.size
  all.push(Item {
    name: "Unused table, to the minimum",
    count: unused,
    price: rates.standard_table,
  })

  for meal in meals {
    price = if meal == "vegetarian" { rates.vegetarian_plate } else { rates.halal_plate }
    all.push(Item {
      name: "Individual meal, {meal}",
      count: plates.count(each => each == meal),
      price,
    })
  }

  all.filter(item => item.count > 0)
}

pub fn total(plan: Banquet) -> Ringgit { items(plan).sum(item => item.price * item.count) }

fn cells(line: Str) -> List<Text> {
  line.split_text("  ").map(cell => Text(cell.trim())).filter(cell => not cell.is_empty())
}

fn door_notes(guests: [Guest]) -> Text {
  children = guests.count(guest => guest.is_child)
  var notes = List<Text>()
  if children > 0 { notes.push(children.with_noun("child", "children")) }
  for meal in meals {
    count = guests.count(guest => guest.diet.name.replace("_", " ") == meal)
    if count > 0 { notes.push("{count} {meal}") }
  }

  notes.join(", ")
}

pub fn expect_door_list_is_right(plan: Banquet) {
  sheet = door_list.text(plan)
  (seated, waiting) = seated_and_waiting(plan)
  expect sheet.lines()[1] == "{seated + waiting} confirmed: {seated} seated, {waiting} waiting"

  rows = sheet.lines().filter(line => line.starts_with("[ ]"))
  confirmed = plan.households.filter(household => household.reply == :confirmed)
  expect rows.size == confirmed.size
  for household in confirmed {
    [row] = rows.filter(line => line.starts_with("[ ]  {household.name}  "))
      else panic("{household.name} isn't listed once")
    details = cells(row.trim_prefix("[ ]  {household.name}"))
    expect details[0] == household.side.label and details[1] == "{household.guests.size}"
    expect details[3..].join("") == door_notes(household.guests)

    var listed = List<Text>()
    for part in details[2].split_text(", ") {
      (place, count) = part.cut(' ')
      size = if count is some(digits) {
        digits.trim_prefix("(").trim_suffix(")").to_int()
      } else {
        some(household.guests.size)
      }

      listed.append(List.filled(size else panic("a count is a number"), Text(place)))
    }

    seats: List<Text> =
      household.guests.map(guest => if guest.seat is some(number) { "{number}" } else { "WAITING" })
    expect listed.sorted() == seats.sorted()
  }
}

// Returns the last cells of a table's row, or of the waiting list's.
fn counts_at(seat: household.TableNumber?, plan: Banquet) -> List<Text> {
  guests = guests_who(plan, :confirmed).filter(guest => guest.seat == seat)
  var row: List<Text> = ["{guests.size}", "{guests.count(guest => guest.is_child)}"]
  var plates = List<Text>()
  for meal in meals {
    count = guests.count(guest => meal_for(guest, plan) == meal)
    if count > 0 { plates.push("{count} {meal}") }
  }

  if not plates.is_empty() { row.push(plates.join(", ")) }
  row
}

// Every line has to be as expected, so nothing can be ordered that nobody needs.
pub fn expect_kitchen_order_is_right(plan: Banquet) {
  (_, waiting) = seated_and_waiting(plan)
  awaited = guests_who(plan, :awaited).size
  var rows: List<List<Text>> = [["KITCHEN ORDER"]]
  if waiting > 0 {
    rows.push([
      "{waiting.with_noun("guest", "guests")} still to be seated, which may take more tables.",
    ])
  }

  if awaited > 0 {
    rows.push(["{awaited.with_noun("guest", "guests")} still to reply, and not included."])
  }

  rows.push(["Item", "Count", "Each", "Amount"])
  for item in items(plan) {
    rows.push([
      item.name,
      "{item.count}",
      prices.format(item.price),
      prices.format(item.price * item.count),
    ])
  }

  rows.push(["Total", prices.format(total(plan))])
  rows.push(["Table", "Shared dishes", "Guests", "Children", "Individual meals"])
  for number in tables_in_use(plan) {
    details = plan.table_at(number)
    place: List<Text> = ["{number} {details.name else ""}".trim(), details.menu.name]
    rows.push(place + counts_at(number, plan))
  }

  if waiting > 0 {
    place: List<Text> = ["WAITING"]
    rows.push(place + counts_at(none, plan))
  }

  expect order_sheet.text(plan).lines().filter(line => not line.is_empty()).map(line => cells(line))
    == rows
}

pub fn expect_top_line_is_right(plan: Banquet) {
  (seated, waiting) = seated_and_waiting(plan)
  split = plan.households.count(
    household => Set.of(household.guests.filter_map(guest => guest.seat)).size > 1
  )
  used = tables_in_use(plan).size
  paid = max(used, plan.prices.min_tables)
  tables = paid.with_noun("table", "tables") + if paid > used { " ({used} used)" } else { "" }
  expect Driver(plan, (120, 24)).screen.lines()[1].trim()
    == "{seated} seated, {waiting} waiting · {split} split · pay for {tables} · {prices.format(total(plan))}"
}
