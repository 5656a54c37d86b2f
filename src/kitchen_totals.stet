// Proves the order's totals, which are on the top line of the screen and at the top of the printed
// order. The code adds them up by table, and these claims count them by guest.
part of kitchen

// Every confirmed guest is counted once, as seated or as waiting.
pub proof fn guests_add_up(plan: Banquet) {
  claim order_for(plan).seated()
    == count_confirmed(plan.households, guest => guest.seat is not none)
  claim order_for(plan).waiting.guests
    == count_confirmed(plan.households, guest => guest.seat is none)

  sum_by_table(order_for(plan), plan, line => line.diners.guests, _ => true)
}

// The kitchen cooks one plate of the right diet for each confirmed guest who needs one.
pub proof fn plates_add_up(plan: Banquet, diet: Diet) {
  claim order_for(plan).plates_of(diet)
    == count_confirmed(plan.households, guest => needs_plate(guest, diet, plan))

  order = order_for(plan)
  prove every number, line in order.tables {
    line.plates.of(diet) == count_confirmed(
      plan.households,
      guest => guest.seat == some(number) and needs_plate(guest, diet, plan),
    )
  } by {
    plates_at(plan, number, diet, not can_share(line.menu, diet))
  }

  sum_by_table(order, plan, line => line.plates.of(diet), guest => needs_plate(guest, diet, plan))
  prove order.waiting.needs.of(diet) == count_confirmed(
    plan.households,
    guest => guest.seat is none and needs_plate(guest, diet, plan),
  ) by {
    plates_at(plan, none, diet, diet != :ordinary)
  }

  prove count_confirmed(plan.households, guest => needs_plate(guest, diet, plan))
    == count_confirmed(
      plan.households,
      guest => guest.seat is none and needs_plate(guest, diet, plan),
    )
      + count_confirmed(
        plan.households,
        guest => guest.seat is not none and needs_plate(guest, diet, plan),
      )
}

// It cooks each menu once for each table that has that menu and a guest.
pub proof fn tables_add_up(plan: Banquet, menu: Menu) {
  claim order_for(plan).tables_with(menu) == plan.tables.entry_list()
    .count(entry => entry.value.menu == menu and headcount(plan.households, entry.key) > 0)

  order = order_for(plan)
  ordered = order.tables.entry_list().filter(entry => entry.value.menu == menu)
  in_use = plan.tables.entry_list()
    .filter(entry => entry.value.menu == menu and headcount(plan.households, entry.key) > 0)
  prove every entry in ordered {
    in_use.has(MapEntry { key: entry.key, value: plan.tables[entry.key] })
  }

  prove every entry in in_use {
    ordered.has(MapEntry { key: entry.key, value: order.tables[entry.key] })
  }

  pigeonhole(ordered, entry => entry.key, in_use.map(entry => entry.key))
  pigeonhole(in_use, entry => entry.key, ordered.map(entry => entry.key))
}

spec fn count_confirmed(households: [Household], matches: fn(Guest) -> Bool) -> Int {
  households.sum(household => if household.reply == :confirmed {
    household.guests.count(matches)
  } else {
    0
  })
}

// The guest has that special diet, and is waiting or can't eat the shared dishes at their table.
spec fn needs_plate(guest: Guest, diet: Diet, plan: Banquet) -> Bool {
  if guest.diet != diet { return false }
  number = guest.seat else return diet != :ordinary
  plan.tables.get(number) is some(details) and not can_share(details.menu, diet)
}

// At any one place, either everyone with a diet needs a plate or nobody does.
proof fn plates_at(plan: Banquet, seat: TableNumber?, diet: Diet, is_needed: Bool) {
  require needs_plate(Guest { diet, seat }, diet, plan) == is_needed

  claim count_confirmed(
    plan.households,
    guest => guest.seat == seat and needs_plate(guest, diet, plan),
  ) == if is_needed { eaters(plan.households, seat, diet) } else { 0 }
}

// If each table's line counts the guests there who match, the lines add up to all who are seated.
proof fn sum_by_table(
  order: Order,
  plan: Banquet,
  amount: fn(TableOrder) -> Int,
  matches: fn(Guest) -> Bool,
) {
  require every number: TableNumber {
    order.tables.has(number) == (headcount(plan.households, number) > 0)
  }

  require every number, line in order.tables {
    amount(line)
      == count_confirmed(plan.households, guest => guest.seat == some(number) and matches(guest))
  }

  claim order.tables.values().sum(amount)
    == count_confirmed(plan.households, guest => guest.seat is not none and matches(guest))

  numbers = order.tables.keys()
  everyone_is_counted(plan.households)
  count_by_table(plan.households, numbers, matches)
  prove order.tables.values().sum(amount) == numbers.sum(
    number => count_confirmed(
      plan.households,
      guest => guest.seat == some(number) and matches(guest),
    )
  )
  prove every household in plan.households {
    every guest in household.guests {
      if guest.seat is some(number) { numbers.has(number) }
    }
  }
}

// Counting table by table misses nobody at those tables, and counts nobody twice.
proof fn count_by_table(
  households: [Household],
  numbers: [TableNumber],
  matches: fn(Guest) -> Bool,
) {
  require every j in 0..numbers.size {
    every i in 0..j { numbers[i] != numbers[j] }
  }

  claim numbers.sum(
    number => count_confirmed(households, guest => guest.seat == some(number) and matches(guest))
  )
    == count_confirmed(
      households,
      guest => guest.seat is some(number) and numbers.has(number) and matches(guest),
    )

  if numbers.size > 0 {
    count_by_table(households, numbers[..numbers.size - 1], matches)
  }
}
