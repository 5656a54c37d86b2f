import ./banquet { Table }
import ./driver { Driver }
import ./household { Diet, Guest, Household, TableNumber }
import ./model
import ./random_plans
import ./samples { plan_of }

fn halal_estimate(halal: Size, others: Size, min_tables: prices.TableCount = 0) -> Estimate? {
  var plan = plan_of(["{halal}@-h {others}@-"])
  plan.prices.min_tables = min_tables
  estimate(plan, kitchen.order_for(plan), :halal)
}

test "a table of their own is dear if it's one more table, and cheap if it replaces one" {
  expect halal_estimate(0, 5) is none
  expect halal_estimate(4, 16)
    == Estimate { guests: 4, with_plates: 832, with_tables: 2088, tables: 1, leftover_plates: 0 }
  expect halal_estimate(4, 20)?.with_tables == 200
  expect halal_estimate(4, 16, min_tables: 3)?.with_tables == 200
}

test "a few who don't fit at the special table get plates" {
  expect halal_estimate(12, 18)
    == Estimate { guests: 12, with_plates: 2496, with_tables: 616, tables: 1, leftover_plates: 2 }
}

test "the estimate uses the size that most tables have" {
  var plan = plan_of([])
  for number in 2..=7 { plan.put_table(number, Table { seats: 12 }) }
  expect commonest_seats(plan) == 12 and commonest_seats(Banquet.empty()) == 10
}

test "the page gives each table's costs, and a key orders the advised menu" {
  var user = Driver(plan_of(["2h 2h 2", "3v 3v", "5v 5", "6"]))
  user.go_to(:meals)
  expect user.shows("2 halal 2 individual meals +RM 416 cheaper")
  expect user.shows("1 whole table +RM 2,088")
  expect user.shows("2 3 0 2 [2,304] 2,004 2,088 halal saves RM 216")
  expect user.shows("3 2 2 0 [2,204] 1,588 2,404 vegetarian saves RM 616")
  expect user.shows("5 2 1 0 [2,046] 1,588 2,246") and not user.shows("2,246 vegetarian")
  user.press("h")
  expect user.shows("2 3 0 2 2,304 2,004 [2,088]") and not user.shows("halal saves")
}

test "a table's cost of RM 10,000 or more is shown with its cents" {
  var plan = plan_of(["6@2h"])
  plan.prices = Prices { standard_table: 8888.80, halal_plate: 688.80 }
  var user = Driver(plan)
  user.go_to(:meals)
  expect user.shows("[13,021.60]") and user.shows("halal saves RM 10,933.60")
}

test "ordering a menu keeps the table's pin, name and seats" {
  menu = each(Menu.all)
  var plan = plan_of(["1h 1v", "2v"])
  elders = Table { name: "Elders", seats: 12, menu: :halal, is_pinned: true }
  plan.put_table(1, elders)
  var user = Driver(plan)
  user.go_to(:meals)
  user.press(menu.name.first_bytes(1))
  plan.put_table(1, Table { ..elders, menu })
  expect user.state.plan.value == plan
}

test "special dishes are advised only for guests who need them, however cheap they are" {
  (guests, advised) = each(
    ("2 2", Menu.standard),
    ("2v 2", Menu.standard),
    ("2v 2vh", Menu.vegetarian),
    ("2vh 2vh", Menu.standard),
    ("2h 2v 2", Menu.halal),
  )
  [line] = kitchen.order_for(plan_of([guests])).tables.values() else panic("one table is in use")
  expect cheapest_menu(line.diners, Prices { vegetarian_table: 1, halal_table: 2 }) == advised
}

test "the estimate is the same whether the guests are seated or waiting" {
  plan = plan_of(["2h 2h 2 2 2", "3h 3 3 3 3 3 3 3 3 3", "5 5 5 5 -h"])
  expect estimate(plan, kitchen.order_for(plan), :halal) == halal_estimate(4, 16)
}

test "halal vegetarians help to fill a halal table" {
  var user = Driver(plan_of(["8@-h", "-vh -vh", "10@-"]))
  user.go_to(:meals)
  expect user.shows("1 whole table +RM 200 cheaper")
}

test "halal vegetarians need neither kind of table, and the page still counts them" {
  var user = Driver(plan_of(["-vh -vh -"]))
  user.go_to(:meals)
  expect user.shows("Nobody needs a halal table.")
    and user.shows("Nobody needs a vegetarian table.")
  expect user.shows("2 halal vegetarian, with individual meals at any table.")
}

// The rest compares the estimate with the bills for real seatings.
type TableSize = Int where 1 <= it <= 6

// Fills tables of that menu with the `special` guests, and then standard ones with the `others`.
fn seated(special: [Diet], others: [Diet], menu: Menu, seats: Seats, rates: Prices) -> Banquet {
  var plan = Banquet.empty()
  plan.prices = rates
  for (diets, dishes) in [(special, menu), (others, Menu.standard)] {
    for tableful in diets.chunks(seats) {
      number = TableNumber(plan.tables.size + 1)
      plan.put_table(number, Table { seats, menu: dishes })
      guests = tableful.map(diet => Guest { diet, seat: number })
      plan.add_household(Household { name: "{number}", side: :bride, guests })
    }
  }

  plan
}

test "the estimate is what the best seating at special tables would really add to the bill" (
  diets: [Diet; 12],
  seats: TableSize,
  is_halal: Bool,
  seed: u64,
) {
  (menu, rates) =
    (if is_halal { Menu.halal } else { Menu.vegetarian }, random_plans.mostly_seated(seed).prices)
  theirs = diets.filter(diet => diet.name == menu.name)
  both = diets.filter(diet => diet == :halal_vegetarian)
  rest = diets.filter(diet => diet.name != menu.name and diet != :halal_vegetarian)
  plain = seated([], diets, menu, seats, rates)
  found = estimate(plain, kitchen.order_for(plain), menu) else {
    expect theirs.is_empty()
    return
  }

  var bills = List<Ringgit>()
  for some_theirs in 1..=theirs.size {
    for some_both in 0..=both.size {
      special = theirs[..some_theirs] + both[..some_both]
      others = theirs[some_theirs..] + both[some_both..] + rest

      // No table is added just for halal vegetarians, who wouldn't eat its dishes.
      if special.size.ceil_div(seats) <= theirs.size.ceil_div(seats) {
        bills.push(model.total(seated(special, others, menu, seats, rates)))
      }
    }
  }

  without_the_diet = theirs.map(_ => Diet.ordinary) + both + rest
  baseline = model.total(seated([], without_the_diet, menu, seats, rates))
  expect baseline + found.with_plates == model.total(plain)
  expect bills.min() == baseline + found.with_tables
}
