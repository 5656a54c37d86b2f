// How many tables the couple must pay for, and what the kitchen order costs.
import ./banquet { Banquet, Menu, is_swap }
import ./household { TableNumber }
import ./kitchen { Diners, Order, Plates, TableOrder, special_diets }
import ./prices { Prices, Ringgit }

pub data Bill {
  used_tables: Size,
  // Empty tables that make up the venue's minimum, at the standard price.
  unused_tables: Size,
  total: Ringgit,
}

pub fn Bill.paid_tables(self) -> Int { @used_tables + @unused_tables }

pub fn Bill.describe_tables(self) -> Text {
  used = if @unused_tables > 0 { " ({@used_tables} used)" } else { "" }
  "pay for {@paid_tables().with_noun("table", "tables")}{used}"
}

pub fn bill_for(order: Order, prices: Prices) -> Bill {
  claim result.paid_tables() == max(order.tables.size, prices.min_tables)
  claim result.used_tables == order.tables.size
  claim result.total == itemized(order, prices)

  unused_tables = max(prices.min_tables - order.tables.size, 0)
  tables =
    order.tables.values().sum(line => prices.of_table(line.menu) + plates_cost(line.plates, prices))
  proof add_up_by_item(order.tables.values(), prices)
  prove tables == order.tables.values().sum(line => line_total(line, prices))
  total = tables + prices.standard_table * unused_tables + plates_cost(order.waiting.needs, prices)
  Bill { used_tables: order.tables.size, unused_tables, total }
}

// Each count in the order, times its price. It names the prices itself, so that a slip in
// `of_table` or `of_plate` is caught.
spec fn itemized(order: Order, prices: Prices) -> Ringgit {
  waiting = order.waiting.needs
  itemized_tables(order.tables.values(), prices)
    + prices.standard_table * max(prices.min_tables - order.tables.size, 0)
    + prices.vegetarian_plate * waiting.vegetarian
    + prices.halal_plate * waiting.halal
    + prices.halal_plate * waiting.halal_vegetarian
}

spec fn itemized_tables(lines: [TableOrder], prices: Prices) -> Ringgit {
  prices.standard_table * lines.count(line => line.menu == :standard)
    + prices.vegetarian_table * lines.count(line => line.menu == :vegetarian)
    + prices.halal_table * lines.count(line => line.menu == :halal)
    + prices.vegetarian_plate * lines.sum(line => line.plates.vegetarian)
    + prices.halal_plate * lines.sum(line => line.plates.halal)
    + prices.halal_plate * lines.sum(line => line.plates.halal_vegetarian)
}

spec fn line_total(line: TableOrder, prices: Prices) -> Ringgit {
  prices.of_table(line.menu)
    + prices.vegetarian_plate * line.plates.vegetarian
    + prices.halal_plate * line.plates.halal
    + prices.halal_plate * line.plates.halal_vegetarian
}

proof fn add_up_by_item(lines: [TableOrder], prices: Prices) {
  claim lines.sum(line => line_total(line, prices)) == itemized_tables(lines, prices)

  if lines.size > 0 { add_up_by_item(lines[..lines.size - 1], prices) }
}

pub fn total_for(plan: Banquet) -> Ringgit { bill_for(kitchen.order_for(plan), plan.prices).total }

// Swapping two tables changes neither the tables to pay for nor the total.
pub proof fn swap_keeps_bill(
  before: Banquet,
  after: Banquet,
  one: TableNumber,
  other: TableNumber,
) {
  require is_swap(before, after, one, other)

  claim bill_for(kitchen.order_for(after), after.prices)
    == bill_for(kitchen.order_for(before), before.prices)

  kitchen.swap_keeps_order(before, after, one, other)
}

// The cost of these guests' table if it had that menu, with the plates that they'd then need.
pub fn table_cost(diners: Diners, menu: Menu, prices: Prices) -> Ringgit {
  prices.of_table(menu) + plates_cost(diners.plates(menu), prices)
}

fn plates_cost(plates: Plates, prices: Prices) -> Ringgit {
  claim result
    == prices.vegetarian_plate * plates.vegetarian
      + prices.halal_plate * plates.halal
      + prices.halal_plate * plates.halal_vegetarian

  special_diets.sum(diet => prices.of_plate(diet) * plates.of(diet))
}
