// The kitchen order as it's printed for the restaurant.
import unicode
import ./banquet { Banquet, Menu }
import ./bill
import ./kitchen { Diners, Order, Plates, special_diets }
import ./prices { Price, Prices }

pub fn text(plan: Banquet) -> Text {
  order = kitchen.order_for(plan)
  var sheet = "KITCHEN ORDER\n"
  if order.waiting.guests > 0 {
    sheet.add("{guests(order.waiting.guests)} still to be seated, which may take more tables.\n")
  }

  awaited = plan.households.sum(household => if household.reply == :awaited {
    household.guests.size
  } else {
    0
  })

  if awaited > 0 {
    sheet.add("{guests(awaited)} still to reply, and not included.\n")
  }

  "{sheet}\n{totals(order, plan.prices)}\n{by_table(order, plan)}"
}

fn guests(count: Int) -> Text { count.with_noun("guest", "guests") }

fn totals(order: Order, rates: Prices) -> Text {
  cost = bill.bill_for(order, rates)
  var items = List<(Text, Int, Price)>()
  for menu in Menu.all {
    items.push(("Table, {menu.label}", order.tables_with(menu), rates.of_table(menu)))
  }

  items.push(("Unused table, to the minimum", cost.unused_tables, rates.standard_table))
  for diet in special_diets {
    items.push(("Individual meal, {diet.label}", order.plates_of(diet), rates.of_plate(diet)))
  }

  var rows: List<List<Text>> = [["Item", "Count", "Each", "Amount"]]
  for (item, count, price) in items {
    if count > 0 {
      rows.push([item, "{count}", prices.format(price), prices.format(price * count)])
    }
  }

  rows.push(["Total", "", "", prices.format(cost.total)])
  unicode.format_table(rows, [:left, :right, :right, :right])
}

fn by_table(order: Order, plan: Banquet) -> Text {
  var rows: List<List<Text>> = [
    ["Table", "Shared dishes", "Guests", "Children", "Individual meals"],
  ]
  for number in plan.table_numbers() {
    line = order.tables.get(number) else continue
    name = if plan.table_at(number).name is some(given) { "{number} {given}" } else { "{number}" }
    rows.push(row(name, line.menu.label, line.diners, line.plates))
  }

  if order.waiting.guests > 0 {
    rows.push(row("WAITING", "", order.waiting, order.waiting.needs))
  }

  unicode.format_table(rows, [:left, :left, :right, :right, :left])
}

fn row(place: Str, dishes: Str, diners: Diners, plates: Plates) -> List<Text> {
  [place, dishes, "{diners.guests}", "{diners.children}", plates.describe()]
}
