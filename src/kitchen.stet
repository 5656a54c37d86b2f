// What the kitchen has to cook: shared dishes for each table in use, and an individual meal, called
// a plate here, for each guest who can't eat those.
part kitchen_swaps, kitchen_totals

import ./banquet { Banquet, Menu, headcount, headcounts_swap, is_swap }
import ./household { Diet, Guest, Household, TableNumber, swapped, swapped_seat }

pub fn suits(dish: Diet, need: Diet) -> Bool {
  // Nobody is given meat, or food that isn't halal, who has said that they can't eat it.
  claim result == (need == :ordinary or dish == need or dish == :halal_vegetarian)

  (dish.is_vegetarian or not need.is_vegetarian) and (dish.is_halal or not need.is_halal)
}

pub const special_diets: List<Diet> = [:vegetarian, :halal, :halal_vegetarian]

// A count for each special diet.
pub data Plates { vegetarian: Int = 0, halal: Int = 0, halal_vegetarian: Int = 0 }

pub fn Plates.of(self, diet: Diet) -> Int {
  match diet {
    :ordinary => 0
    :vegetarian => @vegetarian
    :halal => @halal
    :halal_vegetarian => @halal_vegetarian
  }
}

// Such as "2 vegetarian, 1 halal".
pub fn Plates.describe(self) -> Text {
  special_diets.filter(diet => @of(diet) > 0).map(diet => "{@of(diet)} {diet.label}").join(", ")
}

// The guests at one table, or those who are waiting.
pub data Diners { guests: Int = 0, children: Int = 0, needs: Plates = Plates {} }

// The plates that these guests need if their table has that menu.
pub fn Diners.plates(self, menu: Menu) -> Plates {
  Plates {
    vegetarian: if suits(menu.diet, :vegetarian) { 0 } else { @needs.vegetarian },
    halal: if suits(menu.diet, :halal) { 0 } else { @needs.halal },
    halal_vegetarian: if suits(menu.diet, :halal_vegetarian) { 0 } else { @needs.halal_vegetarian },
  }
}

pub data TableOrder { menu: Menu, diners: Diners, plates: Plates }

// A guest who's waiting may end up at any table, so each need in `waiting` is ordered as a plate.
pub data Order { tables: Map<TableNumber, TableOrder>, waiting: Diners }

pub fn Order.seated(self) -> Int { @tables.values().sum(line => line.diners.guests) }

pub fn Order.tables_with(self, menu: Menu) -> Int {
  @tables.values().count(line => line.menu == menu)
}

// All the plates of one diet that the kitchen has to cook.
pub fn Order.plates_of(self, diet: Diet) -> Int {
  @tables.values().sum(line => line.plates.of(diet)) + @waiting.needs.of(diet)
}

// The confirmed guests with that diet at a table, or with a `seat` of none, on the waiting list.
spec fn eaters(households: [Household], seat: TableNumber?, diet: Diet) -> Int {
  households.sum(household => {
    if household.reply == :confirmed {
      household.guests.count(guest => guest.seat == seat and guest.diet == diet)
    } else {
      0
    }
  })
}

spec fn confirmed_at(households: [Household], seat: TableNumber?) -> Int {
  households.sum(household => {
    if household.reply == :confirmed {
      household.guests.count(guest => guest.seat == seat)
    } else {
      0
    }
  })
}

spec fn children_at(households: [Household], seat: TableNumber?) -> Int {
  households.sum(household => {
    if household.reply == :confirmed {
      household.guests.count(guest => guest.seat == seat and guest.is_child)
    } else {
      0
    }
  })
}

// These are the true counts for that table, or for the waiting list.
spec fn is_counted(diners: Diners, households: [Household], seat: TableNumber?) -> Bool {
  diners.guests == confirmed_at(households, seat)
    and diners.children == children_at(households, seat)
    and diners.needs.vegetarian == eaters(households, seat, :vegetarian)
    and diners.needs.halal == eaters(households, seat, :halal)
    and diners.needs.halal_vegetarian == eaters(households, seat, :halal_vegetarian)
}

// Who can eat the shared dishes. It doesn't use `suits` or `Menu.diet`, so a slip in one is caught.
spec fn can_share(menu: Menu, need: Diet) -> Bool {
  match need {
    :ordinary => true
    :vegetarian => menu == :vegetarian
    :halal => menu == :halal
    :halal_vegetarian => false
  }
}

// The table has its own menu, its true counts, and exactly one plate for each guest whom that menu
// doesn't suit.
spec fn is_right(line: TableOrder, plan: Banquet, number: TableNumber) -> Bool {
  plan.tables.get(number) is some(details)
    and line.menu == details.menu
    and line.diners.guests == headcount(plan.households, number)
    and is_counted(line.diners, plan.households, number)
    and every diet: Diet {
      line.plates.of(diet)
        == if can_share(line.menu, diet) { 0 } else { eaters(plan.households, number, diet) }
    }
}

// The order has something for this guest to eat, at the place where they are.
spec fn feeds(order: Order, guest: Guest) -> Bool {
  number = guest.seat else return order.waiting.needs.of(guest.diet) > 0
  order.tables.get(number) is some(line)
    and (can_share(line.menu, guest.diet) or line.plates.of(guest.diet) > 0)
}

pub fn order_for(plan: Banquet) -> Order {
  // Shared dishes are ordered for each table that has a guest, and for no other.
  claim every number: TableNumber {
    result.tables.has(number) == (headcount(plan.households, number) > 0)
  }

  claim every number, line in result.tables { is_right(line, plan, number) }
  claim is_counted(result.waiting, plan.households, none)
  claim every diet: Diet {
    diet == :ordinary or result.waiting.needs.of(diet) == eaters(plan.households, none, diet)
  }

  // No confirmed guest with a dietary need goes hungry.
  claim every household in plan.households {
    every guest in household.guests {
      if household.reply == :confirmed and guest.diet != :ordinary { feeds(result, guest) }
    }
  } by {
    everyone_is_counted(plan.households)
  }

  by_seat = count_diners(plan.households)
  prove every number: TableNumber {
    confirmed_at(plan.households, number) == headcount(plan.households, number)
  }

  var tables = Map<TableNumber, TableOrder>()
  for number, details in plan.tables {
    invariant every done, line in tables { is_right(line, plan, done) }
    invariant every done: TableNumber {
      tables.has(done)
        == (plan.tables.has(done) and not _rest.has(done) and headcount(plan.households, done) > 0)
    }

    diners = by_seat.get(number) else Diners {}
    if diners.guests > 0 {
      tables[number] = TableOrder {
        menu: details.menu,
        diners,
        plates: diners.plates(details.menu),
      }
    }
  }

  Order { tables, waiting: by_seat.get(none) else Diners {} }
}

proof fn everyone_is_counted(households: [Household]) {
  claim every household in households {
    every guest in household.guests {
      if household.reply == :confirmed {
        eaters(households, guest.seat, guest.diet) > 0
          and if guest.seat is some(number) { headcount(households, number) > 0 }
      }
    }
  }

  if households.size > 0 { everyone_is_counted(households[..households.size - 1]) }
}

spec fn diners_at(by_seat: Map<TableNumber?, Diners>, seat: TableNumber?) -> Diners {
  by_seat.get(seat) else Diners {}
}

fn count_diners(households: [Household]) -> Map<TableNumber?, Diners> {
  claim every seat: TableNumber? {
    diners_at(result, seat).guests == confirmed_at(households, seat)
  }

  claim every seat: TableNumber? {
    diners_at(result, seat).children == children_at(households, seat)
  }

  claim every seat: TableNumber? {
    every diet: Diet {
      diet == :ordinary or diners_at(result, seat).needs.of(diet) == eaters(households, seat, diet)
    }
  }

  var by_seat = Map<TableNumber?, Diners>()
  for household in households {
    if household.reply == :confirmed { add_diners(edit by_seat, household.guests) }
  }

  by_seat
}

fn add_diners(edit by_seat: Map<TableNumber?, Diners>, guests: [Guest]) {
  claim has_added(old by_seat, by_seat, guests)

  for at, guest in guests {
    invariant has_added(old by_seat, by_seat, guests[..at])

    edit diners = by_seat.get_or_insert(guest.seat, Diners {})
    diners.guests += 1
    if guest.is_child { diners.children += 1 }
    match guest.diet {
      :ordinary => {}
      :vegetarian => diners.needs.vegetarian += 1
      :halal => diners.needs.halal += 1
      :halal_vegetarian => diners.needs.halal_vegetarian += 1
    }
  }
}

spec fn has_added(
  before: Map<TableNumber?, Diners>,
  after: Map<TableNumber?, Diners>,
  guests: [Guest],
) -> Bool {
  every seat: TableNumber? {
    diners_at(after, seat).guests
        == diners_at(before, seat).guests + guests.count(guest => guest.seat == seat)
      and diners_at(after, seat).children
        == diners_at(before, seat).children
          + guests.count(guest => guest.seat == seat and guest.is_child)
      and every diet: Diet {
        diet == :ordinary
          or diners_at(after, seat).needs.of(diet)
            == diners_at(before, seat).needs.of(diet)
              + guests.count(guest => guest.seat == seat and guest.diet == diet)
      }
  }
}
