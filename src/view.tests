import ./driver { Driver }
import ./plan_file
import ./samples { plan_of }

test "Tab and Shift-Tab go round the pages" {
  var user = Driver(plan_of(["2 2v"]))
  user.press("\x1b[Z\x1b[Z")
  expect user.shows("KITCHEN ORDER")
  user.press("\x1b[Z")
  expect user.shows("[ ] A Bride 2 2 1 vegetarian")
  user.press("\t\t\t")
  expect user.shows("B A 2 1 · 2 ·")
}

test "leaving the grid enters the count that was being typed" {
  var user = Driver(plan_of(["- -"]))
  user.press("2\t")
  expect user.state.page != :seating and user.state.plan.seated_at(1) == 2
}

test "? shows every key on one screen" {
  var user = Driver(plan_of([]))
  user.press("?")
  expect user.shows("ON THE SEATING GRID") and user.shows("q Quit.")
}

// The rest presses keys at random, and then reads the printed lists as their users would.
table Keys        | bytes: Str {
  up              | "\x1b[A"
  down            | "\x1b[B"
  right           | "\x1b[C"
  left            | "\x1b[D"
  enter           | "\r"
  escape          | "\x1b"
  tab             | "\t"
  space           | " "
  backspace       | "\x7f"
  one             | "1"
  three           | "3"
  add             | "a"
  change          | "e"
  remove          | "x"
  wish            | "k"
  find            | "/"
  new_table       | "n"
  change_table    | "t"
  remove_table    | "X"
  prices          | "$"
  undo            | "u"
  redo            | "U"
  child           | "c"
  vegetarian      | "v"
  halal           | "h"
  more            | "+"
  fewer           | "-"
  take_suggestion | "\t\t\t\r\t\t\t\t"
  order_halal     | "\t\th\t\t\t\t\t"
  decline         | "e\t\t\x1b[C\r"
}

fn cells(line: Str) -> List<Text> {
  line.split_text("  ").map(cell => Text(cell.trim())).filter(cell => not cell.is_empty())
}

fn expect_door_list_is_right(plan: Banquet) {
  rows = door_list.text(plan).lines().filter(line => line.starts_with("[ ]"))
  confirmed = plan.households.filter(party => party.reply == :confirmed)
  expect rows.size == confirmed.size
  for party in confirmed {
    [row] = rows.filter(line => line.starts_with("[ ]  {party.name}  "))
      else panic("{party.name} isn't listed once")
    var listed = List<Text>()
    for part in cells(row.trim_prefix("[ ]  {party.name}"))[2].split_text(", ") {
      (place, count) = part.cut(' ')
      size = if count is some(digits) {
        digits.trim_prefix("(").trim_suffix(")").to_int()
      } else {
        some(party.guests.size)
      }

      listed.append(List.filled(size else panic("a count is a number"), Text(place)))
    }

    seats: List<Text> =
      party.guests.map(guest => if guest.seat is some(number) { "{number}" } else { "WAITING" })
    expect listed.sorted() == seats.sorted()
  }
}

fn expect_kitchen_order_is_right(plan: Banquet) {
  sheet = order_sheet.text(plan)
  rates = plan.prices
  var total = prices.Ringgit(0), used = Set<Int>(), meals = Map<(Text, Text), Int>()
  for guest in plan.households
      .filter(party => party.reply == :confirmed)
      .flat_map(party => party.guests) {
    (place, dishes) = if guest.seat is some(number) {
      ("{number}", plan.table_at(number).menu.name)
    } else {
      ("WAITING", "")
    }

    if guest.seat is some(number) and not used.has(number) {
      used.add(number)
      total += match dishes {
        "standard" => rates.standard_table
        "halal" => rates.halal_table
        else => rates.vegetarian_table
      }
    }

    if guest.diet != :ordinary and guest.diet.name != dishes {
      meals.increment((place, guest.diet.label))
      total += if guest.diet == :vegetarian { rates.vegetarian_plate } else { rates.halal_plate }
    }
  }

  total += rates.standard_table * max(rates.min_tables - used.size, 0)
  expect sheet.lines().any(line => cells(line) == ["Total", prices.format(total)])
  for (place, diet), count in meals {
    row = sheet.lines().last_where(line => line.starts_with("{place} "))
      else panic("{place} isn't listed")
    expect (cells(row).last() else "").split_text(", ").has("{count} {diet}")
  }
}

test "whatever is pressed, the lists are right, the plan can be saved, and all of it can be undone" (
  presses: [Keys; 40],
) {
  set_time_limit(120s)
  start = plan_of(["1 1v", "2 2c -", "3h 3vh", "3 5 5 5 5 5 5v", "-h -v"])
  var user = Driver(start)
  for keys in presses { user.press(keys.bytes) }

  plan = copy user.state.plan.value
  expect_door_list_is_right(plan)
  expect_kitchen_order_is_right(plan)
  expect plan_file.decode(plan_file.encode(plan)) == plan

  user.press(driver.escape)
  user.press("u".repeat(user.state.past.size))
  expect user.state.plan.value == start
}
