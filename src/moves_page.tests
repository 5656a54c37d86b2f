import ./driver { Driver }
import ./samples { plan_of }

test "Enter makes the moves, the other suggestions are worked out again, and u takes them back" {
  plan = plan_of(["2 2", "3 3 3", "5 5 5 5 5 5 5", "-"])
  var user = Driver(plan)
  user.press("\t\t\t")
  expect user.shows("Empty table 2 (2 of 10): saves RM 1,888") and user.shows("A (2) to table 5")
  expect user.shows("B (3) to table 5") and user.shows("1 still waiting")
  user.press("\r")
  expect user.shows("pay for 2 tables") and user.shows("Keep table 3 (3 of 10)")
  user.press("\r")
  expect user.state.plan.value == plan_of(["5 5", "3 3 3", "5 5 5 5 5 5 5", "-"])
  user.press("u")
  expect user.state.plan.value == plan and user.shows("Empty table 2")
}
