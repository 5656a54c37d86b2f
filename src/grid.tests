import ./driver { Driver }
import ./keys { down, end, escape, page_down, page_up, right }
import ./samples { household_of, plan_of }

test "typing counts seats a household, and marks it as split" {
  var user = Driver(plan_of(["- -v -h -c -c"]))
  expect user.shows("B A 5 2 1 1 5 · · ·")
  user.press("{right}3")
  expect user.shows("· 3_ ·")
  user.press("{right}1\r")
  expect user.shows("B A 5 2 1 1 1 · /3 /1 ·")
  expect user.shows("Seated 0 3 1 0") and user.shows("Free 10 7 9 10")
}

test "a guest with both diets is in both columns, and free seats are the table's own" {
  var plan = plan_of(["2vh 2h 2h 2v -c"])
  plan.put_table(2, Table { seats: 12 })
  user = Driver(plan)
  expect user.shows("B A 5 1 2 3 1 · 4 ·") and user.shows("Free 10 8 10")
}

test "typing a household's two halal guests at a halal table seats those two" {
  var plan = plan_of(["-v -vh -h"])
  plan.put_table(1, Table { menu: :halal })
  var user = Driver(plan)
  user.press("2\r")
  expect user.state.plan.households[0] == household_of("A", "-v 1vh 1h")
}

test "Space seats the rest of a household, and Delete sends them back to wait" {
  var user = Driver(plan_of(["1 - - 2"]))
  user.press(" ")
  expect user.state.plan.seated_at(1) == 3
  user.press("\x1b[3~")
  expect user.state.plan.households[0].waiting() == 3
}

test "a count that's refused says why, and leaves the cursor on its cell" {
  var user = Driver(plan_of(["- - -", "1 1 1 1 1 1 1 1"]))
  user.press("3{down}")
  expect user.shows("Table 1 would have 11 guests in 10 seats.") and user.state.row == 0
  user.press("{right}4\r")
  expect user.shows("Only 3 of them")
  user.press("100\r")
  expect user.shows("Only 3 of them")
  user.press("2{escape}")
  expect not user.shows("Only 3") and user.state.plan.households[0].waiting() == 3
}

test "the grid scrolls to keep the cursor in sight" {
  var plan = Banquet.new()
  for number in 11..=40 { plan.put_table(number, Table {}) }
  for number in 1..=50 { plan.add_household(household_of("Family {number}", "- -")) }
  var user = Driver(plan)
  user.press(down.repeat(60) + "{end}2\r")
  expect user.shows("Family 50 2 · · · · · · · · 2") and user.shows("39 40")
}

test "a count can be typed on a screen of any size" {
  var user = Driver(plan_of(["- 2", "-"]), (each(0, 1, 12, 30, 200), each(0, 1, 5, 9, 70)))
  user.press("1\r")
  expect user.state.plan.seated_at(1) == 1
}

test "undo and redo step through the changes, and skip what changed nothing" {
  var user = Driver(plan_of(["- -", "-"]))
  user.press("2\r2\r{down}x")
  expect user.shows("Removed B.") and user.state.row == 0
  user.press("uu")
  expect user.state.plan.value == plan_of(["- -", "-"])
  user.press("U")
  expect user.state.plan.value == plan_of(["1 1", "-"])
  user.press("1\rU")
  expect user.shows("nothing to redo") and user.state.plan.value == plan_of(["1 -", "-"])
}

test "a long name and circle don't crowd out the table under the grid" {
  var plan = plan_of([])
  name = "Ah Gong & Ah Ma Tan, with Auntie Mei Ling"
  plan.add_household(household_of(name, "1", circle: "Mum's cousins from Ipoh"))
  user = Driver(plan)
  expect user.shows("{name} · Mum's cousins from Ipoh")
  expect user.shows("Table 1 (Elders): 1 of 10, standard, pinned")
}

test "with no circle, the line under the grid is cut short, and doesn't wrap" {
  var plan = plan_of([])
  plan.add_household(household_of("Ah Gong & Ah Ma Tan, with Auntie Mei Ling", "1"))
  user = Driver(plan)
  expect user.shows("Mei Ling · Table 1 (Elders): 1 of 10") and not user.shows("pinned")
}

test "Page Down and Page Up go ten rows, Backspace unseats, and the last side is offered" {
  var plan = Banquet.new()
  for number in 1..=24 {
    plan.add_household(household_of("H{number}", if number == 11 { "2" } else { "-" }))
  }

  plan.add_household(household_of("H25", "-", side: :groom))
  var user = Driver(plan)
  user.press(right + page_down)
  expect user.shows("H11 · Table 2: 1 of 10") and user.shows("4-18 of 25")
  user.press("\x7f")
  expect user.state.plan.households[10] == household_of("H11", "-")
  user.press(page_down + page_down)
  expect user.shows("H25 · Table 2")
  user.press(page_up)
  expect user.shows("H15 · Table 2")
  user.press("aOng\r")
  expect user.state.plan.households[25] == household_of("Ong", "-", side: :groom)
}
