import ./driver { Driver }
import ./keys { fill_prices, tab }
import ./samples { plan_of }

test "new prices change the total, and blank fields stay as they were" {
  var user = Driver(plan_of(["2 2v 3 -"]))
  expect user.shows("3 seated, 1 waiting · 1 split · pay for 2 tables · RM 3,934")
  user.press("$" + fill_prices(standard_table: "2000", vegetarian_meal: "100.50", min_tables: "3"))
  expect user.state.plan.prices
    == Prices { standard_table: 2000, vegetarian_plate: 100.5, min_tables: 3 }
  expect user.shows("pay for 3 tables (2 used) · RM 6,100.50")
}

test "each field sets the price that its label names" {
  var user = Driver(plan_of([]))
  user.press("$" + ["11", "22", "33", "44", "55", "6"].join(tab))
  expect user.shows("Standard table 11") and user.shows("Vegetarian table 22")
  expect user.shows("Halal table 33") and user.shows("Minimum tables 6")
  expect user.shows("One vegetarian meal 44") and user.shows("One halal meal 55")
  user.press("\r")
  expect user.state.plan.prices == Prices {
    standard_table: 11,
    vegetarian_table: 22,
    halal_table: 33,
    vegetarian_plate: 44,
    halal_plate: 55,
    min_tables: 6,
  }
}

expect read_price(each("1888.5", " RM 1,888.50", "rm1888.50"), 0) == 1888.5

expect read_price(each("-1", "1.005", "158,50", "1000000.01", "RM", "a,b", ","), 0) fails BadField {
  ..,
}
