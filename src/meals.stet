// Compares individual special meals with a whole special table.
import ./banquet { Banquet, Menu, Seats, usual_seats }
import ./bill
import ./kitchen { Diners, Order }
import ./prices { Prices, Ringgit }

// Vegetarian dishes are often the cheapest, but they're advised only if everyone asked for them.
fn is_fair(menu: Menu, diners: Diners) -> Bool {
  match menu {
    :standard => true
    :vegetarian => diners.needs.vegetarian > 0
      and diners.needs.vegetarian + diners.needs.halal_vegetarian == diners.guests
    :halal => diners.needs.halal > 0
  }
}

// The best menu for a table as it's seated now.
pub fn cheapest_menu(diners: Diners, rates: Prices) -> Menu {
  Menu.all
      .filter(menu => is_fair(menu, diners))
      .min_by(menu => bill.table_cost(diners, menu, rates))
    else panic("the standard menu is always fair")
}

// What one diet adds to the cost of a banquet of standard tables, served in each of two ways. It
// supposes that the confirmed guests are seated afresh, with no seat wasted. Halal vegetarians need
// their plates either way, so they aren't among its `guests`, but they take any spare seats at the
// special tables.
pub data Estimate {
  guests: Int,
  with_plates: Ringgit,
  with_tables: Ringgit,
  // The cheapest number of tables of their own, which is at least one, and the plates for whoever
  // doesn't fit at those.
  tables: Int,
  leftover_plates: Int,
}

// Returns none if no confirmed guest has that menu's diet.
pub fn estimate(plan: Banquet, order: Order, menu: Menu) -> Estimate? {
  everyone = order.tables.values().map(line => line.diners) + [order.waiting]
  total = everyone.sum(diners => diners.guests)
  guests = everyone.sum(diners => diners.needs.of(menu.diet))
  halal_vegetarians = everyone.sum(diners => diners.needs.halal_vegetarian)
  seats = commonest_seats(plan)
  rates = plan.prices
  baseline = banquet_cost(total, 0, menu, seats, rates)

  var options = List<Estimate>()
  for tables in 1..=guests.ceil_div(seats) {
    leftover_plates = max(guests - tables * seats, 0)
    others = total - min(guests + halal_vegetarians, tables * seats)
    options.push(Estimate {
      guests,
      with_plates: rates.of_plate(menu.diet) * guests,
      with_tables: banquet_cost(others, tables, menu, seats, rates)
        - baseline
        + rates.of_plate(menu.diet) * leftover_plates,
      tables,
      leftover_plates,
    })
  }

  options.min_by(option => option.with_tables)
}

// The cost of some special tables, and enough standard ones for the other guests and the minimum.
fn banquet_cost(
  others: Int,
  special_tables: Int,
  menu: Menu,
  seats: Seats,
  rates: Prices,
) -> Ringgit {
  standard_tables = max(others.ceil_div(seats), rates.min_tables - special_tables)
  rates.standard_table * standard_tables + rates.of_table(menu) * special_tables
}

pub fn commonest_seats(plan: Banquet) -> Seats {
  sizes = plan.tables.values().map(details => details.seats)
  Set.of(sizes).keys().max_by(seats => sizes.count(each => each == seats)) else usual_seats
}
