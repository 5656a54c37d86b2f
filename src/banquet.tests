import ./household { Guest }
import ./model
import ./plan_file
import ./random_plans
import ./samples { household_of, plan_of }
import ./bill

test "a table can be filled, but not overfilled" {
  var plan = plan_of(["2 2 2 2 2 2 2", "- - - -"])
  plan.set_count(1, 2, 3)
  expect plan.seated_at(2) == 10
  expect plan.set_count(1, 2, 4) fails Refusal.overfull(2, 10, 11)
  expect plan.put_table(2, Table { seats: 9 }) fails Refusal.overfull(2, 9, 10)
  expect plan.add_household(household_of("C", "2")) fails Refusal.overfull(2, 10, 11)
  plan.put_table(2, Table { seats: 11 })
  plan.set_count(1, 2, 4)
}

test "a count takes first the guests whose diet matches that table's dishes" {
  (menu, seated) =
    each((Menu.standard, "-h -v 2"), (Menu.vegetarian, "-h 2v -"), (Menu.halal, "2h -v -"))
  var plan = plan_of(["-h -v -"])
  plan.put_table(2, Table { menu })
  plan.set_count(0, 2, 1)
  expect plan.households[0] == household_of("A", seated)
}

test "a count leaves at a table as many as it can of those whom its dishes are meant for" (
  drawn: [(Diet, Bool); 5],
  menu: Menu,
) {
  guests = drawn.map(((diet, is_seated)) => Guest { diet, seat: if is_seated { 2 } else { none } })
  for count in 0..=guests.size {
    var plan = Banquet.empty()
    plan.put_table(2, Table { menu })
    plan.add_household(Household { name: "A", side: :bride, guests })
    is_raised = count > plan.seated_at(2)
    plan.set_count(0, 2, count)

    // First those who can share the dishes, and then all whom the grid counts under that diet.
    for diets in [[menu.diet], Diet.all.filter(diet => diet.label.contains(menu.diet.label))] {
      theirs = guests.filter(guest => diets.has(guest.diet))
      others_here = guests.count(guest => guest.seat is not none and not diets.has(guest.diet))
      most = if is_raised {
        min(theirs.size, count - others_here)
      } else {
        min(theirs.count(guest => guest.seat is not none), count)
      }

      after = plan.households[0].guests
      expect after.count(guest => guest.seat is not none and diets.has(guest.diet)) == most
    }
  }
}

test "only an empty table can be removed, and then nobody can sit there" {
  var plan = plan_of(["2 -"])
  expect plan.remove_table(2) fails Refusal.table_in_use(2)
  plan.remove_table(4)
  expect plan.table_numbers() == [1, 2, 3, 5, 6, 7, 8, 9, 10]
  expect plan.set_count(0, 4, 1) fails Refusal.no_such_table(4)
}

test "a swap takes the guests, dishes, name and pin, and leaves the seats and everyone else" {
  var plan = plan_of(["1 2v 3 -", "2c 2"])
  plan.put_table(2, Table { seats: 12, menu: :halal })
  plan.swap_tables(1, 2)
  expect plan.households == [household_of("A", "2 1v 3 -"), household_of("B", "1c 1")]
  expect plan.table_at(1) == Table { menu: :halal }
  expect plan.table_at(2) == Table { name: "Elders", seats: 12, is_pinned: true }
}

test "a swap can fill a table, but not overfill it or use one that isn't there" {
  (one, other): (TableNumber, TableNumber) = each((2, 5), (5, 2))
  var plan = plan_of(["2 2", "2 -", "5"])
  plan.put_table(5, Table { seats: 2 })
  before = plan
  expect plan.swap_tables(one, other) fails Refusal.overfull(5, 2, 3)
  expect plan.swap_tables(one, 11) fails Refusal.no_such_table(11)
  expect plan.swap_tables(11, other) fails Refusal.no_such_table(11)
  expect plan == before
  plan.put_table(5, Table { seats: 3 })
  plan.swap_tables(one, other)
  expect plan.seated_at(5) == 3 and plan.seated_at(2) == 1
}

// For each guest: their shared dishes, if they have a seat, and which guests are in the same place.
fn dishes_and_company(plan: Banquet) -> List<(Guest, Menu?, List<Bool>)> {
  guests = plan.households.flat_map(each => each.guests)
  guests.map(
    guest => (
      Guest { ..guest, seat: none },
      guest.seat.map(number => plan.table_at(number).menu),
      guests.map(other => other.seat == guest.seat),
    )
  )
}

test "no swap changes anyone's company or meal, or the bill, and a second one undoes it" (
  seed: u64,
) {
  plan = random_plans.mostly_seated(seed)
  for one, first in plan.tables {
    for other, second in plan.tables {
      var after = copy plan
      if plan.seated_at(one) > second.seats or plan.seated_at(other) > first.seats {
        expect after.swap_tables(one, other) fails Refusal.overfull(_, _, _)
      } else {
        after.swap_tables(one, other)
        expect after.seated_at(one) == plan.seated_at(other)
        expect dishes_and_company(after) == dishes_and_company(plan)
        expect bill.total_for(after) == model.total(plan)
        after.swap_tables(one, other)
      }

      expect plan_file.encode(after) == plan_file.encode(plan)
    }
  }
}

test "a household has to confirm before it's seated" {
  var plan = Banquet.new()
  plan.add_household(household_of("Lim", "-", reply: :awaited))
  expect plan.set_count(0, 2, 1) fails Refusal.not_confirmed("Lim")
}

test "two households can't have one name, but one can respell its own" {
  var plan = plan_of(["-", "-"])
  expect plan.add_household(household_of("a", "-")) fails Refusal.name_taken("A")
  expect plan.put_household(1, household_of("a", "-")) fails Refusal.name_taken("A")
  plan.put_household(0, household_of("a", "-"))
}

// Returns each way to type that ASCII character, in either case and either width.
fn ways_to_type(code: Int) -> List<Text> {
  ascii = "{Char(u8(code))}"
  wide = List.filled_by(0x70, at => 0xff00 + at) + [0x3000]
  chars: List<Text> = wide.filter_map(each => Char.of(u32(each))).map(char => "{char}")
  [ascii.lower_ascii(), ascii.upper_ascii()]
    + chars.filter(char => unicode.nfkc(char).equals_no_case_ascii(ascii))
}

test "a new or changed name is refused in any case and width of any ASCII character" {
  ways = ways_to_type(each(0x20..=0x7e))
  expect ways.size > 2
  for first in ways {
    for second in ways {
      var plan = plan_of(["-"])
      plan.add_household(household_of("陈{first}家", "-"))
      twin = household_of("陈{second}家", "-")
      expect plan.add_household(twin) fails Refusal.name_taken("陈{first}家")
      expect plan.put_household(0, twin) fails Refusal.name_taken("陈{first}家")
      expect plan.put_household(1, twin) succeeds
    }
  }
}

test "names that differ in any other way are both accepted" {
  var plan = Banquet.new()
  for code in 0x21..=0x7e {
    if code is not 0x41..=0x5a {
      plan.add_household(household_of(ways_to_type(code).last() else "", "-"))
    }
  }

  for name in ["①", "²", "ｶ", "カ", "￥", "¥", "｟", "⦅", "é", "【"] {
    expect plan.add_household(household_of(name, "-")) succeeds
  }
}

test "removing a household frees its seats" {
  var plan = plan_of(["2 2", "2"])
  plan.remove_household(0)
  expect plan.seated_at(2) == 1 and plan.households.map(each => each.name) == ["B"]
}

test "wishes stay with their households when another is removed" {
  var plan = plan_of(["-", "-", "-", "-"])
  plan.set_wish(1, 0, :together)
  plan.set_wish(1, 2, :together)
  plan.set_wish(3, 0, :apart)
  plan.remove_household(1)
  expect plan.wishes.size == 1 and plan.wish_between(0, 2) == :apart
}
