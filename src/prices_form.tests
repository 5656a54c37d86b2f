import ./driver { Driver }
import ./samples { plan_of }

test "new prices change the total, and blank fields stay as they were" {
  var user = Driver(plan_of(["2 2v 3 -"]))
  expect user.shows("3 seated, 1 waiting · 1 split · pay for 2 tables · RM 3,934")
  user.press("$2000\t\t\t100.50\t\t3\r")
  expect user.state.plan.prices
    == Prices { standard_table: 2000, vegetarian_plate: 100.5, min_tables: 3 }
  expect user.shows("pay for 3 tables (2 used) · RM 6,100.50")
}

expect read_price(each("1888.5", " RM 1,888.50", "rm1888.50"), 0) == 1888.5

expect read_price(each("-1", "1.005", "158,50", "1000000.01", "RM", "a,b", ","), 0) fails BadField {
  ..,
}
