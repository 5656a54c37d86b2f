import ./banquet { Table }
import ./driver { Driver, right }
import ./prices { Prices }
import ./samples { plan_of }

test "Enter makes the moves, the other suggestions are worked out again, and u takes them back" {
  plan = plan_of(["2 2", "3 3 3", "5 5 5 5 5 5 5", "-"])
  var user = Driver(plan)
  user.press("\t\t\t")
  expect user.shows("Empty table 2 (2 of 10): saves RM 1,888") and user.shows("A (2) to table 5")
  expect user.shows("B (3) to table 5") and user.shows("1 still waiting")
  user.press("\r")
  expect user.shows("pay for 2 tables") and user.shows("Keep table 3 (3 of 10)")
  user.press("\r")
  expect user.state.plan.value == plan_of(["5 5", "3 3 3", "5 5 5 5 5 5 5", "-"])
  user.press("u")
  expect user.state.plan.value == plan and user.shows("Empty table 2")
}

test "a move that saves nothing, or costs more, says so" {
  (guests, effect) = each(("2", "the bill stays the same"), ("2h 2h", "costs RM 416 more"))
  var plan = plan_of([guests, "3 3 3 3 3 3"])
  plan.put_table(2, Table { menu: :halal })
  plan.prices = Prices { halal_table: 1888, min_tables: 2 }
  var user = Driver(plan)
  user.press("\t\t\t")
  expect user.shows("of 10): {effect}")
}

test "a table that has just been pinned isn't in the moves" {
  var user = Driver(plan_of(["2", "3 3 3 3 3 3"]))
  user.press("\t\t\t")
  expect user.shows("A (1) to table 3")
  user.press("\t\t\t\t{right}{right}t\t\t{right}\r\t\t\t\r")
  expect user.shows("Keep table 2") and user.state.plan.seated_at(2) == 1
}
