import ./banquet { Table }
import ./door_list
import ./driver { Driver }
import ./household { Household }
import ./keys { down, escape, right }
import ./order_sheet
import ./samples { household_of, plan_of, plan_with }

fn tan_lim_and_ong(tan_and_lim_at: TableNumber, ong_at: TableNumber) -> Banquet {
  plan_with([
    household_of("Tan", "6@{tan_and_lim_at}"),
    household_of("Lim", "4@{tan_and_lim_at}"),
    household_of("Ong", "3@{ong_at}"),
  ])
}

// Looks for a whole line of a printed list, however it's spaced.
fn has_line(sheet: Str, words: Str) -> Bool {
  sheet.lines().any(line => line.words().list().join(" ") == words)
}

test "two tables change places as one undo step, and the cursor follows its household" {
  var user = Driver(tan_lim_and_ong(2, 7))
  user.press("{down}{right}s")
  expect user.shows("Swap table 2")
  user.press("7\r")
  expect user.state.plan.value == tan_lim_and_ong(7, 2) and user.state.dialog is :closed
  expect user.shows("Swapped tables 2 and 7.")
  expect user.shows("13 seated, 0 waiting · 0 split · pay for 2 tables · RM 3,776")
  user.press(escape)
  expect user.shows("Lim · Table 7: 10 of 10")

  for line in ["[ ] Tan Bride 6 7", "[ ] Lim Bride 4 7", "[ ] Ong Bride 3 2"] {
    expect has_line(door_list.text(user.state.plan), line)
  }

  for line in ["2 standard 3 0", "7 standard 10 0"] {
    expect has_line(order_sheet.text(user.state.plan), line)
  }

  user.press("u")
  expect user.state.plan.value == tan_lim_and_ong(2, 7)
  user.press("U")
  expect user.state.plan.value == tan_lim_and_ong(7, 2)
}

test "a table's dishes and name go with its guests" {
  var plan = plan_with([
    household_of("Aziz", "4@9h"),
    household_of("Devi", "9v"),
    household_of("Tan", "3h 3 3 3 3"),
  ])
  plan.put_table(9, Table { name: "Office", menu: :halal })
  var user = Driver(plan)
  expect user.shows("RM 4,342")
  user.press("{right.repeat(8)}s3\r")
  for line in ["3 Office halal 5 0 1 vegetarian", "9 standard 5 0 1 halal", "Total RM 4,342"] {
    expect has_line(order_sheet.text(user.state.plan), line)
  }
}

test "a split household's guests each go with their own table, and one who's waiting still waits" {
  var user = Driver(plan_with([household_of("Ng", "2v 2 3 3 3 -")]))
  user.press("{right}s3\r")
  plan = user.state.plan
  expect has_line(door_list.text(plan), "[ ] Ng Bride 6 2 (3), 3 (2), WAITING (1) 1 vegetarian")
  expect has_line(order_sheet.text(plan), "2 standard 3 0")
  expect has_line(order_sheet.text(plan), "3 standard 2 0 1 vegetarian")
}

fn with_twelve_seats_at_table_5(households: [Household]) -> Banquet {
  var plan = Banquet.new()
  plan.put_table(5, Table { seats: 12 })
  for each in households { plan.add_household(each) }
  plan
}

test "each number keeps its seats" {
  var user =
    Driver(with_twelve_seats_at_table_5([household_of("Lee", "7@5"), household_of("Tan", "8@2")]))
  user.press("{right}s5\r")
  expect user.state.plan.households == [household_of("Lee", "7@2"), household_of("Tan", "8@5")]
  expect user.shows("Free 10 3 10 10 4 10")
}

test "a swap that would overfill either table is refused" {
  plan = with_twelve_seats_at_table_5([household_of("Lee", "11@5")])
  var user = Driver(plan)
  user.press(each("{right}s5\r", "{right.repeat(4)}s2\r"))
  expect user.shows("Table 2 would have 11 guests in 10 seats.") and user.state.dialog is :swap(_)
  expect user.state.plan.value == plan and user.state.past.is_empty()
}

test "a swap may leave too few seats for waiting relatives, as typing may" {
  var user = Driver(with_twelve_seats_at_table_5([household_of("Lee", "10@5 2@-")]))
  user.press("{right}s5\r")
  expect user.state.plan.households == [household_of("Lee", "10@2 2@-")]
}

test "anything but another table's number is refused, and can then be corrected" {
  (typed, reason) = each(
    ("2", "Table 2 can't be swapped with itself."),
    ("11", "There's no table 11."),
    ("0", "There's no table 0."),
    ("-7", "There's no table -7."),
    ("1000", "There's no table 1000."),
    ("x", "Type a table's number."),
    ("7 8", "Type a table's number."),
    ("99999999999999999999", "Type a table's number."),
    ("", "Type a table's number."),
    (" ", "Type a table's number."),
  )
  var user = Driver(tan_lim_and_ong(2, 7))
  user.press("{right}s{typed}\r")
  expect user.shows("Swap table 2") and user.shows(reason)
  expect user.state.plan.value == tan_lim_and_ong(2, 7) and user.state.past.is_empty()
  expect user.state.table_number() == 2
  user.press("\x7f".repeat(typed.size) + " 7\r")
  expect user.state.plan.value == tan_lim_and_ong(7, 2)
}

test "Esc cancels a swap" {
  var user = Driver(tan_lim_and_ong(2, 7))
  user.press("{right}s7")
  user.press(escape)
  expect user.state.dialog is :closed and user.state.table_number() == 2
  expect user.state.plan.value == tan_lim_and_ong(2, 7) and user.state.past.is_empty()
}

test "a swap that changes nothing leaves undo and redo alone, even if the seats differ" {
  var user = Driver(each(tan_lim_and_ong(2, 7), with_twelve_seats_at_table_5([])))
  user.press("n\ru\x1b[H{right.repeat(3)}s5\r")
  expect user.shows("Swapped tables 4 and 5.") and user.state.table_number() == 5
  expect user.state.past.is_empty() and user.state.future.size == 1
}

test "tables are swapped by number, and not by their place in the grid" {
  var plan = plan_of(["5"])
  plan.remove_table(4)
  plan.put_table(999, Table {})
  var user = Driver(plan)
  user.press("{right.repeat(3)}s4\r")
  expect user.shows("Swap table 5") and user.shows("There's no table 4.")
  user.press("\x7f999\r")
  expect user.state.plan.seated_at(999) == 1 and user.state.table_number() == 999
}

test "s enters a half-typed count first" {
  var user = Driver(plan_of(["- - -"]))
  user.press("2s3\r")
  expect user.state.plan.households == [household_of("A", "3 3 -")]
}

test "with no tables, s does nothing" {
  var user = Driver(Banquet.empty())
  before = user.screen
  user.press("s")
  expect user.screen == before and user.state.dialog is :closed
}
