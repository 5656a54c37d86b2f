// How many tables the couple must pay for, and what the kitchen order costs.
import ./banquet { Banquet, Menu }
import ./kitchen { Diners, Order, Plates, special_diets }
import ./prices { Prices, Ringgit }

pub data Bill {
  used_tables: Size,
  // Empty tables that make up the venue's minimum, at the standard price.
  unused_tables: Size,
  total: Ringgit,
}

pub fn Bill.paid_tables(self) -> Int { @used_tables + @unused_tables }

pub fn bill_for(order: Order, prices: Prices) -> Bill {
  claim result.paid_tables() == max(order.tables.size, prices.min_tables)

  unused_tables = max(prices.min_tables - order.tables.size, 0)
  tables = order.tables.values().sum(line => table_cost(line.diners, line.menu, prices))
  total = tables + prices.standard_table * unused_tables + plates_cost(order.waiting.needs, prices)
  Bill { used_tables: order.tables.size, unused_tables, total }
}

pub fn total_for(plan: Banquet) -> Ringgit { bill_for(kitchen.order_for(plan), plan.prices).total }

// The cost of these guests' table if it had that menu, with the plates that they'd then need.
pub fn table_cost(diners: Diners, menu: Menu, prices: Prices) -> Ringgit {
  prices.of_table(menu) + plates_cost(diners.plates(menu), prices)
}

fn plates_cost(plates: Plates, prices: Prices) -> Ringgit {
  special_diets.sum(diet => prices.of_plate(diet) * plates.of(diet))
}
