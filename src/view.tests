import ./driver { Driver }
import ./samples { plan_of }

test "Tab and Shift-Tab go round the pages" {
  var user = Driver(plan_of(["2 2v"]))
  user.press("\x1b[Z\x1b[Z")
  expect user.shows("KITCHEN ORDER")
  user.press("\x1b[Z")
  expect user.shows("[ ] A Bride 2 2 1 vegetarian")
  user.press("\t\t\t")
  expect user.shows("B A 2 1 · 2 ·")
}

test "leaving the grid enters the count that was being typed" {
  var user = Driver(plan_of(["- -"]))
  user.press("2\t")
  expect user.state.page != :seating and user.state.plan.seated_at(1) == 2
}

test "? shows every key on one screen" {
  var user = Driver(plan_of([]))
  user.press("?")
  expect user.shows("ON THE SEATING GRID") and user.shows("q Quit.")
}
