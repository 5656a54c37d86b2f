import ./driver { Driver, down, escape, right }
import ./samples { plan_of }

test "one guest's age, diet and seat can be changed" {
  var user = Driver(plan_of(["2 2"]))
  user.press("\r{down}cvh{right}{right} ")
  expect user.shows("2 child halal vegetarian table 3")
  expect user.state.plan.value == plan_of(["2 3vhc"])
  user.press("v {escape}")
  expect user.state.plan.value == plan_of(["2 -hc"]) and user.state.dialog is :closed
}

test "guests can be added and removed, down to the last one" {
  var user = Driver(plan_of(["2v 3"]))
  user.press("\r+-")
  expect user.state.plan.value == plan_of(["3 -"])
  user.press("{down}--")
  expect user.state.plan.value == plan_of(["3"]) and user.shows("remove the household")
}

test "a guest can't be put at a full table" {
  var user = Driver(plan_of(["2", "1 1 1 1 1 1 1 1 1 1"]))
  user.press("\r ")
  expect user.shows("Table 1 would have 11 guests") and user.shows("1 adult ordinary table 2")
}
