import ./driver { Driver }
import ./keys { down, escape }
import ./samples { household_of, plan_of }

test "finding a household puts the cursor on it, at its table" {
  var plan = plan_of(["-", "-"])
  plan.add_household(household_of("Uncle Lim", "7"))
  var user = Driver(plan)
  user.press("/zz\r")
  expect user.state.dialog is :picker(_)
  user.press("\x7f\x7fLIM\r")
  expect user.state.row == 2 and user.state.table_number() == 7 and user.state.dialog is :closed
}

test "Enter steps through together, apart and neither" {
  var user = Driver(plan_of(["-", "-", "-"]))
  user.press("k{down}\r")
  expect user.shows("together with C")
  user.press("\r{escape}")
  expect user.state.plan.wish_between(2, 0) == :apart and user.state.plan.wishes.size == 1
  user.press("kc\r")
  expect user.state.plan.wishes.is_empty()
}
