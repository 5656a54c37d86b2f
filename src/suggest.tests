import ./banquet { Menu, Table, Wish }
import ./driver { Driver }
import ./household { Diet, Household }
import ./keys { down }
import ./model
import ./random_plans
import ./samples { household_of, plan_of }

// Returns where each household at table 2 is sent, or none if that table can't be emptied.
fn destinations(plan: Banquet) -> List<Int>? {
  suggestion = suggestions(plan).first_where(each => each.from == 2) else panic("table 2 is sparse")
  :way(proposed, _) = suggestion.finding else return none
  proposed.map(move => Int(move.to))
}

test "only an unpinned table that's half full or less is looked at" {
  expect suggestions(plan_of(["1", "5@2", "6@3"])).map(each => each.from) == [2]
}

test "nobody is sent to a pinned table or an empty one, and a household isn't shared out" {
  expect destinations(plan_of(["2 2", "1", "9@3", "9@5"])) is none
}

test "it backs out of a first choice that leaves no room for the rest" {
  // A would rather join the rest of its household, but then B and C don't both fit.
  plan = plan_of(["2 2 2 3", "2 2", "2 2", "5@3", "7@5"])
  var larger = plan
  larger.put_table(2, Table { seats: 14 })
  expect destinations(larger) == [5, 3, 3]
}

test "a table with their own people is preferred, and then one with their own dishes" {
  expect destinations(plan_of(["2 5", "9@3", "5@5"])) == [5]
  var plan = plan_of(["2h", "9@3", "6@5h"])
  plan.put_table(5, Table { menu: :halal })
  expect destinations(plan) == [5]
  plan.set_wish(0, 1, :together)
  expect destinations(plan) == [3]
}

test "a halal vegetarian is sent to a halal or vegetarian table before a standard one" {
  var plan = plan_of(["2vh", "9@3", "6@5"])
  plan.put_table(5, Table { menu: each(Menu.halal, Menu.vegetarian) })
  expect destinations(plan) == [5]
}

test "after that, their own side is preferred, and then the tightest fit" {
  var plan = plan_of(["2", "6@3", "8@5", "7@6"])
  expect destinations(plan) == [5]
  plan.put_household(2, Household { ..plan.households[2], side: :groom })
  expect destinations(plan) == [6]
  plan.put_table(6, Table { menu: :halal })
  plan.put_table(3, Table { menu: :halal })
  expect destinations(plan) == [5]
}

test "the saving counts the plates that are needed afterward, and the venue's minimum" {
  var plan = plan_of(["2h 2h", "8@3"])
  plan.put_table(2, Table { menu: :halal })
  expect suggestions(plan)[0].finding == :way([Move { row: 0, to: 3 }], 2088 - 416)
  plan.prices.min_tables = 2
  expect suggestions(plan)[0].finding == :way([Move { row: 0, to: 3 }], 200 - 416)
}

test "a search that's cut short doesn't say that there's no way" {
  expect suggestions(plan_of(["2", "2", "8@3"]), max_steps: 1)[0].finding == :gave_up
}

test "a large table is kept, with no long search, if waiting guests need too many of the seats" {
  // Twenty households of one would fit in the free seats, but not in those that are left over.
  (each_moving, staying) = each(("2", "30@3 21@-"), ("2 -", "30@3 -"))
  var plan = plan_of([])
  for number in 2..=4 { plan.put_table(number, Table { seats: 60 }) }
  plan.add_household(household_of("Lim", staying))
  plan.add_household(household_of("Ong", "50@4"))
  for index in 0..20 { plan.add_household(household_of("Tan {index}", each_moving)) }

  expect suggestions(plan).first_where(found => found.from == 2)?.finding == :no_way
}

test "the tightest fit goes by free seats, and the diets of waiting guests play no part" {
  expect destinations(plan_of(["2", "6@3 - - -", "7@5"])) == [5]
  var plan = plan_of(["2v -", "6@3"])
  plan.put_table(3, Table { menu: :vegetarian })
  expect destinations(plan) == [3]
}

// The rest compares the search with trying every assignment, on a few small tables.
type Spot = Int where 1 <= it <= 5
type Few = Int where 1 <= it <= 3
data Draw { spot: Spot, size: Few, diet: Diet, also_at: Spot?, waiting: Few? }

fn drawn_plan(
  draws: [Draw],
  tables: [Table; 5],
  pins: [Spot?],
  wishes: [(u8, u8, Wish)],
) -> Banquet {
  var plan = Banquet.empty()
  for index, details in tables {
    seats = 2 + details.seats % 9
    is_pinned = pins.any(pin => pin is some(spot) and spot == index + 1)
    plan.put_table(index + 1, Table { seats, menu: details.menu, is_pinned })
  }

  for index, draw in draws.first_items(9) {
    var guests = List.filled(draw.size, Guest { diet: draw.diet, seat: TableNumber(draw.spot) })
    if draw.also_at is some(spot) { guests.push(Guest { seat: TableNumber(spot) }) }
    if draw.waiting is some(count) { guests.grow_by(count, Guest {}) }
    plan.add_household(Household { name: "{index}", side: :bride, guests }) catch Refusal(_) {}
  }

  count = plan.households.size
  for (one, other, wish) in wishes.first_items(6) {
    if count > 0 and one % count != other % count {
      plan.set_wish(one % count, other % count, wish)
    }
  }

  plan
}

fn rows_at(plan: Banquet, number: TableNumber) -> List<Size> {
  var rows = List<Size>()
  for row, household in plan.households {
    if household.guests.any(guest => guest.seat == some(number)) { rows.push(row) }
  }

  rows
}

fn is_allowed(plan: Banquet, from: TableNumber, proposed: [Move]) -> Bool {
  proposed.map(move => move.row) == rows_at(plan, from) and proposed.all(move => {
    details = plan.table_at(move.to)
    arriving = proposed.filter(other => other.to == move.to)
    load =
      plan.seated_at(move.to) + arriving.sum(other => plan.households[other.row].seated_at(from))
    neighbors = rows_at(plan, move.to) + arriving.map(other => other.row)
    waiting = Set.of(neighbors).keys().sum(row => {
      plan.households[row].guests.count(guest => guest.seat is none)
    })

    eats_meat = plan.households[move.row].guests.any(guest => {
      guest.seat == some(from) and guest.diet is :ordinary | :halal
    })

    move.to != from
      and not details.is_pinned
      and plan.seated_at(move.to) > 0
      and load + waiting <= details.seats
      and not (details.menu == :vegetarian and eats_meat)
      and neighbors.all(other => plan.wish_between(move.row, other) != :apart)
      and proposed.all(
        other => other.to == move.to or plan.wish_between(move.row, other.row) != :together
      )
  })
}

fn has_any_way(plan: Banquet, from: TableNumber, chosen: [Move]) -> Bool {
  row = rows_at(plan, from).get(chosen.size) else return is_allowed(plan, from, chosen)
  plan.table_numbers().any(to => has_any_way(plan, from, chosen + [Move { row, to }]))
}

// Returns the plan with those guests' seats rewritten, without using the moves module.
fn carried_out(plan: Banquet, from: TableNumber, proposed: [Move]) -> Banquet {
  var after = copy plan
  for move in proposed {
    var household = plan.households[move.row]
    for edit guest in household.guests {
      if guest.seat == some(from) { guest.seat = move.to }
    }

    after.put_household(move.row, household)
  }

  after
}

// Seats the waiting guests of each household at the table, as Space would.
fn expect_everyone_can_join(plan: Banquet, number: TableNumber) {
  var joined = copy plan
  for row in rows_at(plan, number) {
    household = plan.households[row]
    expect joined.set_count(row, number, household.seated_at(number) + household.waiting()) succeeds
  }
}

fn expect_suggestions_are_right(plan: Banquet) {
  found = suggestions(plan)
  sparse = plan.table_numbers().filter(number => {
    details = plan.table_at(number)
    not details.is_pinned and 0 < plan.seated_at(number) <= details.seats / 2
  })

  expect found.map(each => each.from).sorted() == sparse

  var savings = List<Ringgit>()
  for at, suggestion in found {
    if suggestion.finding is :way(proposed, saving) {
      expect is_allowed(plan, suggestion.from, proposed)
      after = carried_out(plan, suggestion.from, proposed)
      expect saving == model.total(plan) - model.total(after)
      for move in proposed { expect_everyone_can_join(after, move.to) }

      // The ways come first, and the largest saving is at the top.
      expect at == savings.size and savings.all(earlier => earlier >= saving)
      savings.push(saving)
    } else {
      expect suggestion.finding == :no_way and not has_any_way(plan, suggestion.from, [])
    }
  }
}

test "every sparse table is reported, with a way exactly when there is one that keeps every wish" (
  draws: [Draw; 9],
  tables: [Table; 5],
  pins: [Spot?; 3],
  wishes: List<(u8, u8, Wish)>,
) {
  expect_suggestions_are_right(drawn_plan(draws, tables, pins, wishes))

  // With nobody waiting, more of the answers turn on the wishes.
  all_seated = draws.map(draw => Draw { ..draw, waiting: none })
  expect_suggestions_are_right(drawn_plan(all_seated, tables, pins, wishes))
}

test "that's also so with any prices and table numbers, and with guests who have no seat" (
  seed: u64,
) {
  expect_suggestions_are_right(random_plans.mostly_seated(seed))
}

test "Enter on any line makes just the moves that it shows, and leaves pinned tables alone" (
  seed: u64,
) {
  plan = random_plans.mostly_seated(seed)
  for at, suggestion in suggestions(plan) {
    var user = Driver(plan)
    user.go_to(:moves)
    user.press(down.repeat(at))
    proposed = if suggestion.finding is :way(way, _) { way } else { [] }
    for move in proposed {
      household = plan.households[move.row]
      expect user.shows(
        "{household.name} ({household.seated_at(suggestion.from)}) to table {move.to}"
      )
    }

    user.press("\r")
    after = user.state.plan.value
    expect after == carried_out(plan, suggestion.from, proposed)
    for number, details in plan.tables {
      expect not details.is_pinned or rows_at(after, number) == rows_at(plan, number)
    }
  }
}

test "wishes decide who moves with whom" {
  var plan = plan_of(["2", "2", "8@3", "9@5"])
  plan.set_wish(0, 1, :together)
  expect destinations(plan) == [3, 3]
  plan.set_wish(1, 2, :apart)
  expect destinations(plan) is none
  plan.set_wish(0, 1, :apart)
  expect destinations(plan) == [3, 5]
}
