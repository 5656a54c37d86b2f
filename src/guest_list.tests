import ./driver { Driver }
import ./keys { down, escape, right }
import ./samples { plan_of }

test "one guest's age, diet and seat can be changed" {
  var user = Driver(plan_of(["2 2"]))
  user.press("\r{down}cvh{right}{right} ")
  expect user.shows("2 child halal vegetarian table 3")
  expect user.state.plan.value == plan_of(["2 3vhc"])
  user.press("v {escape}")
  expect user.state.plan.value == plan_of(["2 -hc"]) and user.state.dialog is :closed
}

test "v, h and c each change one thing about one guest" {
  (is_vegetarian, is_halal, is_child, key) =
    (each(false, true), each(false, true), each(false, true), each("v", "h", "c"))
  var user = Driver(plan_of(["3h 2{marks(is_vegetarian, is_halal, is_child)} -v"]))
  user.press("\r{down}{key}")
  changed = marks(is_vegetarian != (key == "v"), is_halal != (key == "h"), is_child != (key == "c"))
  expect user.state.plan.value == plan_of(["3h 2{changed} -v"])
}

fn marks(is_vegetarian: Bool, is_halal: Bool, is_child: Bool) -> Text {
  "{if is_vegetarian { "v" } else { "" }}{if is_halal { "h" } else { "" }}{if is_child { "c" } else { "" }}"
}

test "guests can be added and removed, down to the last one" {
  var user = Driver(plan_of(["2v 3"]))
  user.press("\r+-")
  expect user.state.plan.value == plan_of(["3 -"])
  user.press("{down}--")
  expect user.state.plan.value == plan_of(["3"]) and user.shows("remove the household")
}

test "a guest can't be put at a full table" {
  var user = Driver(plan_of(["2", "1 1 1 1 1 1 1 1 1 1"]))
  user.press("\r ")
  expect user.shows("Table 1 would have 11 guests") and user.shows("1 adult ordinary table 2")
}
