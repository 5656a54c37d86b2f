// The seating plan: the tables, and the households that sit at them. Every change to either goes
// through this module, which refuses one that would break its claims.
import unicode
import ./household {
  Diet, Household, Name, TableNumber, has_swapped_seats, is_reseated_at, look_key, nobody_leaves,
  swapped,
}
import ./prices { Prices }

pub const usual_seats = 10
pub const max_seats = 99

pub type Seats = Int where 1 <= it <= max_seats

// The shared dishes that a table orders.
pub table Menu | label: Str   | diet: Diet {
  standard     | "standard"   | :ordinary
  vegetarian   | "vegetarian" | :vegetarian
  halal        | "halal"      | :halal
}

// Only vegetarians are ever sent to a vegetarian table. Anyone can eat at the others, if need be
// with a meal of their own.
pub fn Menu.admits(self, is_vegetarian: Bool) -> Bool { self != :vegetarian or is_vegetarian }

pub data Table {
  name: Name? = none,
  seats: Seats = usual_seats,
  menu: Menu = :standard,
  is_pinned: Bool = false,
}

// What two households want. They're together if they share a table, and apart if they share none.
pub table Wish | label: Str {
  together     | "together with"
  apart        | "apart from"
}

pub type Banquet {
  pub readonly tables: Map<TableNumber, Table> = Map(),
  pub readonly households: List<Household> = [],
  // The key is the positions of two households, the lower first.
  pub readonly wishes: Map<(Size, Size), Wish> = Map(),
  pub prices: Prices = Prices {},
}
  // No table has more guests than seats.
  claim every number, details in @tables { headcount(@households, number) <= details.seats }
  // Whoever has a seat has confirmed, and their table exists.
  claim every household in @households { is_seated_properly(household, @tables) }
  // No two households have the same name. The door list and the saved wishes go by name.
  claim every j in 0..@households.size {
    every i in 0..j {
      unicode.name_key(@households[i].name) != unicode.name_key(@households[j].name)
    }
  }
  // A wish is between two households that exist.
  claim every pair, _ in @wishes { pair.0 < pair.1 < @households.size }

pub spec fn headcount(households: [Household], number: TableNumber) -> Int {
  households.sum(household => household.guests.count(guest => guest.seat == some(number)))
}

// The guests at a table, and the waiting guests of their households.
pub spec fn seats_needed(households: [Household], number: TableNumber) -> Int {
  households.sum(household => household.seats_needed_at(number))
}

// Claims use this and not `is_pinned`, so that a slip there isn't on both sides.
pub spec fn has_pin(plan: Banquet, number: TableNumber) -> Bool {
  plan.tables.get(number) is some(details) and details.is_pinned
}

spec fn is_seated_properly(household: Household, tables: Map<TableNumber, Table>) -> Bool {
  every guest in household.guests {
    if guest.seat is some(number) { household.reply == :confirmed and tables.has(number) }
  }
}

pub spec fn differ_only_in_households(before: Banquet, after: Banquet) -> Bool {
  identical(after.tables, before.tables)
    and identical(after.wishes, before.wishes)
    and after.prices == before.prices
}

spec fn differ_only_in_table(before: Banquet, after: Banquet, number: TableNumber) -> Bool {
  after.households == before.households
    and identical(after.wishes, before.wishes)
    and after.prices == before.prices
    and every other: TableNumber {
      other == number or after.tables.get(other) == before.tables.get(other)
    }
}

pub Banquet is Equal

pub type Refusal =
  | overfull(number: TableNumber, seats: Int, guests: Int)
  | no_room_for_waiting(TableNumber)
  | no_such_table(TableNumber)
  | table_in_use(TableNumber)
  | pinned(TableNumber)
  | not_confirmed(Text)
  | name_taken(Text)
  | seat_lost(Text)
  | wish_broken(Text, Text)

pub fn Refusal.message(self) -> Text {
  match self {
    :overfull(number, seats, guests) =>
      "Table {number} would have {guests} guests in {seats.with_noun("seat", "seats")}."
    :no_room_for_waiting(number) => "Table {number} would have no room for its waiting guests."
    :no_such_table(number) => "There's no table {number}."
    :table_in_use(number) => "Table {number} still has guests."
    :pinned(number) => "Table {number} is pinned."
    :not_confirmed(name) => "{name} can't be seated until they've confirmed."
    :name_taken(name) => "There's already a household called {name}."
    :seat_lost(name) => "{name} would lose their seats."
    :wish_broken(one, other) => "That would break the wish about {one} and {other}."
  }
}

pub fn Banquet.empty() -> Banquet { Banquet {} }

// An empty table costs nothing, so a new plan comes with some to fill.
pub fn Banquet.new() -> Banquet {
  var plan = Banquet.empty()
  plan.put_table(1, Table { name: "Elders", is_pinned: true }) catch _ { panic("nobody is seated") }
  for number in 2..=10 {
    plan.put_table(number, Table {}) catch _ { panic("nobody is seated") }
  }

  plan
}

pub fn Banquet.table_numbers(self) -> List<TableNumber> { @tables.keys().sorted() }

pub fn Banquet.table_at(self, number: TableNumber) -> read Table {
  require @tables.has(number)

  @tables.get(number) else panic("it's required to exist")
}

pub fn Banquet.is_pinned(self, number: TableNumber) -> Bool {
  @tables.get(number) is some(details) and details.is_pinned
}

pub fn Banquet.seated_at(self, number: TableNumber) -> Int {
  claim result == headcount(@households, number)

  @households.sum(household => household.seated_at(number))
}

// Adds a table, or changes the one with that number.
pub fn Banquet.put_table(edit self, number: TableNumber, take details: Table) {
  claim fails == (headcount(@households, number) > details.seats)
  claim @tables.get(number) == if succeeds { some(details) } else { (old @tables).get(number) }
  claim differ_only_in_table(old self, self, number)

  guests = @seated_at(number)
  if guests > details.seats { fail Refusal.overfull(number, details.seats, guests) }
  @tables[number] = details
}

pub fn Banquet.remove_table(edit self, number: TableNumber) {
  claim fails == (headcount(@households, number) > 0)
  claim @tables.get(number) == if succeeds { none } else { (old @tables).get(number) }
  claim differ_only_in_table(old self, self, number)

  if @households.any(household => household.seated_at(number) > 0) {
    fail Refusal.table_in_use(number)
  }

  _ = @tables.swap_remove(number)
}

// The guests of two tables change places, and take all but the seats with them.
pub fn Banquet.swap_tables(edit self, one: TableNumber, other: TableNumber) {
  claim succeeds == (old self).can_swap(one, other)
  claim if succeeds { is_swap(old self, self, one, other) } else { identical(self, old self) }

  new_one = @after_move(from: other, to: one)
  new_other = @after_move(from: one, to: other)
  @tables[one] = new_one
  @tables[other] = new_other
  for edit household in @households { household.swap_tables(one, other) }
  proof headcounts_swap(old @households, @households, one, other)
}

// Both tables exist, and each has seats for the other's guests.
pub spec fn Banquet.can_swap(self, one: TableNumber, other: TableNumber) -> Bool {
  @tables.get(one) is some(first)
    and @tables.get(other) is some(second)
    and headcount(@households, one) <= second.seats
    and headcount(@households, other) <= first.seats
}

// The two tables have each other's guests, dishes, name and pin, and all else is as it was.
pub spec fn is_swap(before: Banquet, after: Banquet, one: TableNumber, other: TableNumber) -> Bool {
  identical(after.wishes, before.wishes)
    and after.prices == before.prices
    and have_swapped_seats(before.households, after.households, one, other)
    and every number: TableNumber {
      if before.tables.get(number) is some(here) {
        before.tables.get(swapped(number, one, other)) is some(there)
          and after.tables.get(number) == some(Table { ..there, seats: here.seats })
      } else {
        not after.tables.has(number)
      }
    }
}

pub spec fn have_swapped_seats(
  before: [Household],
  after: [Household],
  one: TableNumber,
  other: TableNumber,
) -> Bool {
  after.size == before.size
    and every row, household in before { has_swapped_seats(household, after[row], one, other) }
}

pub proof fn headcounts_swap(
  before: [Household],
  after: [Household],
  one: TableNumber,
  other: TableNumber,
) {
  require have_swapped_seats(before, after, one, other)

  claim every number: TableNumber {
    headcount(after, number) == headcount(before, swapped(number, one, other))
  }
}

// The same two tables can always be swapped again, and that gives back the plan as it was.
pub proof fn swap_undoes_itself(
  before: Banquet,
  after: Banquet,
  again: Banquet,
  one: TableNumber,
  other: TableNumber,
) {
  require before.can_swap(one, other), is_swap(before, after, one, other)

  claim after.can_swap(one, other) and after.can_swap(other, one)
  claim if is_swap(after, again, one, other) or is_swap(after, again, other, one) {
    again == before
  }

  headcounts_swap(before.households, after.households, one, other)
}

// Returns table `to` as it would be with the guests of table `from`, and fails if they don't fit.
fn Banquet.after_move(self, from: TableNumber, to: TableNumber) -> Table {
  moving = @tables.get(from) else fail Refusal.no_such_table(from)
  seats = @tables.get(to)?.seats else fail Refusal.no_such_table(to)
  guests = @seated_at(from)
  if guests > seats { fail Refusal.overfull(to, seats, guests) }
  Table { ..moving, seats }
}

pub fn Banquet.add_household(edit self, take household: Household) {
  claim succeeds
    == ((old self).is_name_free(household.name)
      and (old self).looks_different(household.name, none)
      and (old self).has_seats_for(household, none))
  claim @households == if succeeds { old @households + [household] } else { old @households }
  claim differ_only_in_households(old self, self)

  @check_look(household.name, replacing: none)
  @restore_household(household)
}

// Adds a household from a saved plan, which may have names that look alike.
pub fn Banquet.restore_household(edit self, take household: Household) {
  claim succeeds
    == ((old self).is_name_free(household.name) and (old self).has_seats_for(household, none))
  claim @households == if succeeds { old @households + [household] } else { old @households }
  claim differ_only_in_households(old self, self)

  @check_name(household.name)
  @check_seats(household, replacing: none)
  @households.push(household)
}

pub fn Banquet.put_household(edit self, index: Size, take household: Household) {
  require index < @households.size

  claim succeeds
    == ((unicode.name_key(household.name) == unicode.name_key((old @households)[index].name)
        or (old self).is_name_free(household.name))
      and (household.name == (old @households)[index].name
        or (old self).looks_different(household.name, index))
      and (old self).has_seats_for(household, (old @households)[index]))
  claim @households.size == old @households.size and differ_only_in_households(old self, self)
  claim if succeeds { @households[index] == household } else { @households == old @households }
  claim every other in 0..@households.size {
    other == index or @households[other] == (old @households)[other]
  }

  current = @households[index]
  if household.name != current.name { @check_look(household.name, replacing: index) }
  if unicode.name_key(household.name) != unicode.name_key(current.name) {
    @check_name(household.name)
  }

  @check_seats(household, replacing: current)
  @households[index] = household
}

pub fn Banquet.remove_household(edit self, index: Size) {
  require index < @households.size

  claim @households == (old @households)[..index] + (old @households)[index + 1..]
  claim identical(@tables, old @tables) and @prices == old @prices

  // Any two households that remain have the wish that they had, or still have none.
  claim every one in 0..@households.size {
    every other in 0..@households.size {
      @wish_between(one, other)
        == (old self).wish_between(position_before(one, index), position_before(other, index))
    }
  }

  _ = @households.remove(index)

  var kept = Map<(Size, Size), Wish>()
  for (first, second), wish in @wishes {
    invariant every pair, _ in kept { pair.0 < pair.1 < @households.size }
    invariant every one in 0..@households.size {
      every other in 0..@households.size {
        was = (position_before(one, index), position_before(other, index))
        kept.get((one, other)) == if _rest.has(was) { none } else { @wishes.get(was) }
      }
    }

    if first != index and second != index {
      kept[(position_after(first, index), position_after(second, index))] = wish
    }
  }

  @wishes = kept
}

fn position_after(position: Size, removed: Size) -> Size {
  if position > removed { position - 1 } else { position }
}

spec fn position_before(position: Int, removed: Int) -> Int {
  if position < removed { position } else { position + 1 }
}

pub fn Banquet.wish_between(self, one: Size, other: Size) -> Wish? {
  @wishes.get((min(one, other), max(one, other)))
}

pub fn Banquet.set_wish(edit self, one: Size, other: Size, wish: Wish?) {
  require one < @households.size, other < @households.size, one != other

  claim @wish_between(one, other) == wish and @wish_between(other, one) == wish
  claim every pair: (Size, Size) {
    pair == (one, other) or pair == (other, one) or @wishes.get(pair) == (old @wishes).get(pair)
  }

  claim @households == old @households
    and identical(@tables, old @tables)
    and @prices == old @prices

  pair = (min(one, other), max(one, other))
  if wish is some(chosen) { @wishes[pair] = chosen } else { _ = @wishes.swap_remove(pair) }
}

// The people at the door have only the name to go by.
fn Banquet.check_name(self, name: Str) {
  claim succeeds == @is_name_free(name)

  key = unicode.name_key(name)
  if @households.first_where(household => unicode.name_key(household.name) == key) is some(other) {
    fail Refusal.name_taken(other.name)
  }
}

spec fn Banquet.is_name_free(self, name: Str) -> Bool {
  every household in @households { unicode.name_key(household.name) != unicode.name_key(name) }
}

fn Banquet.check_look(self, name: Str, replacing: Size?) {
  claim succeeds == @looks_different(name, replacing)

  key = look_key(name)
  for row, other in @households {
    if replacing != some(row) and look_key(other.name) == key {
      fail Refusal.name_taken(other.name)
    }
  }
}

spec fn Banquet.looks_different(self, name: Str, replacing: Size?) -> Bool {
  every row, other in @households {
    replacing == some(row) or look_key(other.name) != look_key(name)
  }
}

// Fails unless the household's seats are free, once those of the one it's replacing are given up.
fn Banquet.check_seats(self, household: Household, replacing: read Household?) {
  claim succeeds == @has_seats_for(household, replacing)

  for guest in household.guests {
    number = guest.seat else continue
    if household.reply != :confirmed { fail Refusal.not_confirmed(household.name) }
    details = @tables.get(number) else fail Refusal.no_such_table(number)
    leaving = if replacing is some(current) { current.seated_at(number) } else { 0 }
    guests = @seated_at(number) - leaving + household.seated_at(number)
    if guests > details.seats { fail Refusal.overfull(number, details.seats, guests) }
  }
}

spec fn Banquet.has_seats_for(self, household: Household, replacing: Household?) -> Bool {
  every guest in household.guests { @can_seat(guest.seat, household, replacing) }
}

spec fn Banquet.can_seat(
  self,
  seat: TableNumber?,
  household: Household,
  replacing: Household?,
) -> Bool {
  number = seat else return true
  leaving = if replacing is some(current) { current.seated_at(number) } else { 0 }
  household.reply == :confirmed
    and @tables.get(number) is some(details)
    and headcount(@households, number) - leaving + household.seated_at(number) <= details.seats
}

// Sets one cell of the grid: how many of a household sit at a table.
pub fn Banquet.set_count(edit self, index: Size, number: TableNumber, count: Size) {
  require index < @households.size

  // A count is accepted exactly when it fits.
  claim succeeds == (old self).count_fits((old @households)[index], number, count)
  claim @households.size == old @households.size and differ_only_in_households(old self, self)
  claim if succeeds {
    @households[index].seated_at(number) == count
  } else {
    @households == old @households
  }

  // Everyone else keeps their seat, and everyone keeps their diet.
  claim every other in 0..@households.size {
    other == index or @households[other] == (old @households)[other]
  }

  claim is_recounted((old @households)[index], @households[index], number, count)

  details = @tables.get(number) else fail Refusal.no_such_table(number)
  var household = @households[index]
  household.set_count(number, count, details.menu.diet)
  @put_household(index, household)
}

// The table exists and has room, and that many of the household are there or are waiting.
spec fn Banquet.count_fits(self, household: Household, number: TableNumber, count: Int) -> Bool {
  here = household.guests.count(guest => guest.seat == some(number))
  waiting = if household.reply == :confirmed {
    household.guests.count(guest => guest.seat is none)
  } else {
    0
  }

  @tables.get(number) is some(details)
    and count <= here + waiting
    and headcount(@households, number) - here + count <= details.seats
}

// It's the same household, and guests only went one way between that table and the waiting list.
spec fn is_recounted(before: Household, after: Household, number: TableNumber, count: Int) -> Bool {
  after == Household { ..before, guests: after.guests }
    and is_reseated_at(before.guests, after.guests, number)
    and if count >= before.seated_at(number) {
      nobody_leaves(before.guests, after.guests)
    } else {
      nobody_leaves(after.guests, before.guests)
    }
}
