import ./driver { Driver }
import ./keys { fill_table, right }
import ./samples { plan_of }

test "a new table gets the next number, or a free one that's typed" {
  var user = Driver(plan_of(["-"]))
  user.press("{right}{right}{right}Xn\r")
  expect user.state.plan.table_numbers() == [1, 2, 3, 5, 6, 7, 8, 9, 10, 11]
  expect user.state.table_number() == 11
  user.press("n5\r")
  expect user.shows("There's already a table 5.")
  user.press("\x7f4\r")
  expect user.state.table_number() == 4
}

test "after a lucky table 999, a new table is still offered a free number" {
  var user = Driver(plan_of([]))
  user.press("{right}{right}{right}Xn999\rn\r")
  expect user.state.plan.table_numbers() == [1, 2, 3, 5, 6, 7, 8, 9, 10, 11, 999]
}

test "the number that's offered is accepted, whichever tables there are" {
  var plan = Banquet.empty()
  for number in [1, 2, 997, 998, 999] {
    if each(false, true) { plan.put_table(number, Table {}) }
  }

  var user = Driver(plan)
  user.press("n\r")
  expect user.state.plan.tables.size == plan.tables.size + 1
}

test "a table's seats, menu, pin and name can be changed" {
  var user = Driver(plan_of(["2 2 2"]))
  user.press("{right}t2\r")
  expect user.shows("Table 2 would have 3 guests in 2 seats.")
  user.press(fill_table(seats: "\x7f12", dishes: right + right, pinned: right, name: "Colleagues"))
  expect user.state.plan.table_at(2)
    == Table { name: "Colleagues", seats: 12, menu: :halal, is_pinned: true }
  expect user.shows("* *H")
  user.press("t\r")
  expect user.state.past.size == 1
}

test "a table with guests isn't removed" {
  var user = Driver(plan_of(["1"]))
  user.press("X")
  expect user.shows("Table 1 still has guests.")
}

test "with every table removed, one can still be added" {
  var user = Driver(plan_of(["-"]))
  user.press("X".repeat(11) + " 1\rt")
  expect user.shows("There are no tables.")
  user.press("n\r ")
  expect user.state.plan.seated_at(1) == 1
}
