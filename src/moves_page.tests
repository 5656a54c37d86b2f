import random
import ./banquet { Table }
import ./driver { Driver }
import ./keys { down, end, fill_table, page_down, right }
import ./prices { Prices }
import ./samples { household_of, plan_of, plan_with }

test "Enter makes the moves, the other suggestions are worked out again, and u takes them back" {
  plan = plan_of(["2 2", "3 3 3", "5 5 5 5 5 5 5", "-"])
  var user = Driver(plan)
  user.go_to(:moves)
  expect user.shows("Empty table 2 (2 of 10): saves RM 1,888") and user.shows("A (2) to table 5")
  expect user.shows("B (3) to table 5") and user.shows("1 still waiting")
  user.press("\r")
  expect user.shows("pay for 2 tables") and user.shows("Keep table 3 (3 of 10)")
  user.press("\r")
  expect user.state.plan.value == plan_of(["5 5", "3 3 3", "5 5 5 5 5 5 5", "-"])
  user.press("u")
  expect user.state.plan.value == plan and user.shows("Empty table 2")
}

test "a move that saves nothing, or costs more, says so" {
  (guests, effect) = each(("2", "the bill stays the same"), ("2h 2h", "costs RM 416 more"))
  var plan = plan_of([guests, "3 3 3 3 3 3"])
  plan.put_table(2, Table { menu: :halal })
  plan.prices = Prices { halal_table: 1888, min_tables: 2 }
  var user = Driver(plan)
  user.go_to(:moves)
  expect user.shows("of 10): {effect}")
}

test "a table that has just been pinned isn't in the moves" {
  var user = Driver(plan_of(["2", "3 3 3 3 3 3"]))
  user.go_to(:moves)
  expect user.shows("A (1) to table 3")
  user.go_to(:seating)
  user.press("{right}{right}t" + fill_table(pinned: right))
  user.go_to(:moves)
  user.press("\r")
  expect user.shows("Keep table 2") and user.state.plan.seated_at(2) == 1
}

fn moves_page_for(households: [Str]) -> Driver {
  var user = Driver(plan_of(households))
  user.go_to(:moves)
  user
}

test "a household is sent where its waiting guests can join it" {
  var user = moves_page_for(["2 2 - -", "8@3", "6@4"])
  expect user.shows("Empty table 2 (2 of 10): saves RM 1,888") and user.shows("A (2) to table 4")
  user.press("\r")
  expect user.shows("16 seated, 2 waiting")
  user.go_to(:seating)
  user.press("{right}{right}{right} ")
  expect user.shows("18 seated, 0 waiting · 0 split · pay for 2 tables · RM 3,776")

  expect moves_page_for(["2 2 - -", "8@3"]).shows("Keep table 2")
}

test "seats are held for a household that's already at the table, but not for one with no seat" {
  others: List<Text> = ["3 3 3 3 3 3 - -", "- - - -"]
  expect moves_page_for(["2 2 2", others[0], others[1]]).shows("Keep table 2")
  expect moves_page_for(["2 2", others[0], others[1]]).shows("A (2) to table 3")
}

test "a split household's waiting guests count once at the table where it's joined up" {
  user = moves_page_for(["2 3 3 3 3 3 3 - -", "2"])
  expect user.shows("A (1) to table 3") and user.shows("B (1) to table 3")
  expect moves_page_for(["2 3 3 3 3 3 3 - -", "2 -"]).shows("Keep table 2")
}

test "the page says that room is being left just while a household is partly seated" {
  (guests, is_partly_seated) = each(("2 -", true), ("1 -", true), ("2 2", false), ("- -", false))
  expect moves_page_for([guests, "6@3"]).shows("room is being left") == is_partly_seated
}

test "each of twenty moves can be brought into sight, and Enter then makes them all" {
  var plan = plan_of([])
  plan.put_table(2, Table { seats: 40 })
  plan.put_table(3, Table { seats: 60 })
  for number in 1..=20 { plan.add_household(household_of("Family {number}", "2")) }
  plan.add_household(household_of("Lim", "35@3"))
  var user = Driver(plan)
  user.go_to(:moves)
  var seen = copy user.screen
  user.press(each(down, page_down, end))
  seen.add(user.screen)
  for number in 1..=20 { expect seen.contains("Family {number} (1) to table 3") }
  user.press("\r")
  expect user.state.plan.seated_at(3) == 55
}

type HouseholdCount = Int where 1 <= it <= 30
type ScreenRows = Int where 14 <= it <= 30

test "Down shows every move whole, and Enter makes all of a suggestion from anywhere in it" (
  counts: [HouseholdCount; 2],
  rows: ScreenRows,
  seed: u64,
) {
  set_time_limit(120s)
  var plan = plan_of([]), rng = random.new(seed)
  for number in 2..=4 { plan.put_table(number, Table { seats: 90 }) }
  plan.add_household(household_of("Lim", "46@4 {rng.below(2)}@-"))
  for at, count in counts {
    for index in 0..count {
      // Some of the names are long enough to wrap.
      name = "Family {at}.{index}" + " and 陈家".repeat(rng.below(3) * rng.below(9))
      plan.add_household(household_of(name, "{2 + at}"))
    }
  }

  var user = Driver(plan, (80, rows)), seen = "", emptied = List<Int>()
  user.go_to(:moves)
  loop {
    seen.add(user.screen.replace("┃", "").words().list().join(""))
    var trial = Driver(plan, (80, rows))
    trial.go_to(:moves)
    trial.press("{down.repeat(emptied.size)}\r")
    [from] = [2, 3].filter(number => trial.state.plan.seated_at(TableNumber(number)) == 0)
      else panic("Enter empties one table")
    expect user.shows("Empty table {from}")
    emptied.push(from)

    before = (copy user.screen, user.state.selected)
    user.press(down)
    if (user.screen, user.state.selected) == before { break }
  }

  emptied.dedup()
  expect emptied == [2, 3]
  for suggestion in suggest.suggestions(plan) {
    :way(proposed, _) = suggestion.finding else panic("there's room for everyone")
    for move in proposed {
      expect seen.contains(
        "{plan.households[move.row].name} (1) to table {move.to}".replace(" ", "")
      )
    }
  }
}

test "the last suggestion can be taken on a screen of any size" {
  var user = Driver(plan_of(["2", "3", "4", "5"]))
  user.go_to(:moves)
  user.press(end)
  user.session.resize((each(1, 20, 80), each(1, 6, 7, 8)))
  user.press("\r\r")
  expect user.state.past.size == 2
}

test "two households that are each to be kept with a third, elsewhere, may go to different tables" {
  var plan = plan_with([
    household_of("Tan", "2 2"),
    household_of("Lim", "2 2"),
    household_of("Ong", "8@3"),
    household_of("Lee", "8@4"),
  ])
  plan.set_wish(0, 2, :together)
  plan.set_wish(1, 2, :together)
  var user = Driver(plan)
  user.go_to(:moves)
  expect user.shows("Empty table 2 (4 of 10): saves RM 1,888")
  expect user.shows("Tan (2) to table 3") and user.shows("Lim (2) to table 4")
}
