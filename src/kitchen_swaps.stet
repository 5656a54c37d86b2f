// Proves that swapping two tables does no harm: to the guests' company, their meals or the order.
part of kitchen

// Any two guests share a table exactly if they did before, and the same guests are waiting.
pub proof fn swap_keeps_company(
  before: Banquet,
  after: Banquet,
  one: TableNumber,
  other: TableNumber,
) {
  require is_swap(before, after, one, other)

  claim every row, household in before.households {
    every at, guest in household.guests {
      (after.households[row].guests[at].seat is none) == (guest.seat is none)
        and every their_row, theirs in before.households {
          every their_at, neighbor in theirs.guests {
            (after.households[row].guests[at].seat
                == after.households[their_row].guests[their_at].seat)
              == (guest.seat == neighbor.seat)
          }
        }
    }
  }
}

// Each guest has the same diet and the same shared dishes, and so the same plate if they need one.
pub proof fn swap_keeps_meals(
  before: Banquet,
  after: Banquet,
  one: TableNumber,
  other: TableNumber,
) {
  require is_swap(before, after, one, other)

  claim every row, household in before.households {
    every at, guest in household.guests {
      after.households[row].guests[at].diet == guest.diet
        and dishes_of(after.households[row].guests[at], after) == dishes_of(guest, before)
    }
  }
}

spec fn dishes_of(guest: Guest, plan: Banquet) -> Menu? { plan.tables.get(try guest.seat)?.menu }

// The order has the same lines, though two of them are under each other's numbers.
pub proof fn swap_keeps_order(
  before: Banquet,
  after: Banquet,
  one: TableNumber,
  other: TableNumber,
) {
  require is_swap(before, after, one, other)

  claim order_for(after).waiting == order_for(before).waiting
  claim is_permutation(order_for(after).tables.values(), order_for(before).tables.values())

  (had, has) = (order_for(before).tables, order_for(after).tables)
  headcounts_swap(before.households, after.households, one, other)
  diners_swap(before, after, one, other, none)
  prove every number: TableNumber { has.get(number) == had.get(swapped(number, one, other)) } by {
    diners_swap(before, after, one, other, number)
  }

  prove every line: TableOrder { has.values().count_of(line) == had.values().count_of(line) } by {
    no_fewer_lines(had, has, one, other, line)
    no_fewer_lines(has, had, one, other, line)
  }
}

proof fn diners_swap(
  before: Banquet,
  after: Banquet,
  one: TableNumber,
  other: TableNumber,
  seat: TableNumber?,
) {
  require is_swap(before, after, one, other)

  spec was = swapped_seat(seat, one, other)
  claim confirmed_at(after.households, seat) == confirmed_at(before.households, was)
  claim children_at(after.households, seat) == children_at(before.households, was)
  claim every diet: Diet {
    eaters(after.households, seat, diet) == eaters(before.households, was, diet)
  }
}

proof fn no_fewer_lines(
  had: Map<TableNumber, TableOrder>,
  has: Map<TableNumber, TableOrder>,
  one: TableNumber,
  other: TableNumber,
  line: TableOrder,
) {
  require every number: TableNumber { has.get(swapped(number, one, other)) == had.get(number) }

  claim had.values().count_of(line) <= has.values().count_of(line)

  earlier = had.entry_list().filter(entry => entry.value == line)
  later = has.entry_list().filter(entry => entry.value == line)
  prove every entry in earlier {
    later.has(MapEntry { key: swapped(entry.key, one, other), value: line })
  }

  pigeonhole(earlier, entry => swapped(entry.key, one, other), later.map(entry => entry.key))
}
