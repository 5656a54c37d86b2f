import ./banquet { Table }
import ./driver { Driver }
import ./household { Name }
import ./keys { down, end, escape, fill_prices, left, page_down, right, shift_tab, tab }
import ./model
import ./samples { household_of, plan_of, plan_with }

fn arrange_page_for(plan: Banquet, size: (Int, Int) = (80, 24)) -> Driver {
  var user = Driver(plan, size)
  user.go_to(:arrange)
  user
}

test "Enter seats the waiting, both lists agree, and one undo takes it back" {
  plan = samples.cousins_and_colleagues()
  var user = arrange_page_for(plan)
  expect user.shows("Table 2: 7 of 10, standard dishes") and not user.shows("Yap")
  expect user.shows("Ong (3) · ｃｏｕｓｉｎｓ · new at table 2")
    and user.shows("Goh (2) · new at table 4")
  expect user.state.plan.value == plan
  user.press("\r")
  expect user.shows("19 seated, 0 waiting · 0 split · pay for 3 tables · RM 5,664")
  model.expect_door_list_is_right(user.state.plan)
  model.expect_kitchen_order_is_right(user.state.plan)
  user.press("u")
  expect user.shows("0 seated, 19 waiting") and user.shows("Goh (2) · new at table 4")
  expect user.state.plan.value == plan
}

test "the page shows each table's dishes, and the bill before and after" {
  var user = arrange_page_for(samples.halal_and_vegetarian_tables())
  expect user.shows("Before pay for 0 tables · RM 1,930")
    and user.shows("After pay for 3 tables · RM 5,564")
  expect user.shows("Table 5: 10 of 10, halal dishes")
    and user.shows("Table 6: 3 of 10, vegetarian dishes")
  user.press("$" + fill_prices(min_tables: "4"))
  expect user.shows("After pay for 4 tables (3 used) · RM 7,452") and user.state.past.size == 1
}

test "those left waiting are named with the reason, and starting afresh names who'd lose a seat" {
  var user = arrange_page_for(samples.waiting_relatives())
  expect user.shows("Gong (1) · table 1, where they belong, is pinned")
  expect user.shows("Lim (3) · table 3, where they belong, has too few free seats")
  expect user.shows("Ng (1) · they sit at more than one table")
  expect user.shows("Tan (8) · 2 new at table 2") and user.shows("leaves 5 waiting")
  user.press("{right}\r")
  expect user.shows("This can't be taken: 8 guests") and user.state.past.is_empty()
  expect user.screen.words().list().join(" ").contains("Would lose their seats Lim (11)")
  user.press("{left}\r")
  expect user.shows("24 seated, 5 waiting · 1 split · pay for 5 tables · RM 9,440")
}

test "a reason speaks of the whole party" {
  var plan = plan_with([household_of("Tan", "6@-"), household_of("Lim", "5@-")])
  plan.set_wish(0, 1, :together)
  expect arrange_page_for(plan)
    .shows("Lim (5) · no unpinned table has enough free seats (their party has 11 to")
  plan.add_household(household_of("Ong", "-"))
  plan.set_wish(1, 2, :together)
  plan.set_wish(0, 2, :apart)
  expect arrange_page_for(plan)
    .shows("Lim (5) · Tan and Ong are in one party, but to be kept apart")
}

test "if no seat would change Enter does nothing, and starting afresh marks who's new" {
  var user = arrange_page_for(plan_with([
    household_of("Gong", "2@1"),
    household_of("Tan", "4@2"),
    household_of("Lim", "3@2"),
    household_of("Ong", "6@3"),
    household_of("Lee", "4@4"),
    household_of("Ng", "3@4"),
  ]))
  user.press("\r")
  expect user.shows("No seat would change.") and user.state.notice.is_empty()
  expect user.state.past.is_empty()
  user.press(right)
  for line in [
    "Before pay for 4 tables · RM 7,552",
    "After pay for 3 tables · RM 5,664",
    "Gong (2) · stays at table 1",
    "Tan (4) · stays at table 2",
    "Ong (6) · new at table 2",
    "Lim (3) · new at table 3",
    "Lee (4) · new at table 3",
    "Ng (3) · new at table 3",
  ] {
    expect user.shows(line)
  }

  expect not user.shows("Table 4")
  user.press(tab + shift_tab)
  expect user.shows("No seat would change.")
}

test "starting afresh can't cost anyone their seat, but may cost a table" {
  households = [
    household_of("Tan", "5@2"),
    household_of("Lim", "3@2"),
    household_of("Ong", "2@2"),
    household_of("Lee", "4@3"),
    household_of("Ng", "3@3"),
    household_of("Goh", "3@3"),
  ]
  var user = arrange_page_for(plan_with(households, last_table: 3))
  user.press("{right}\r")
  expect user.shows("Ong (2) · no unpinned table has enough free seats")
  expect user.shows("Ong would lose their seats.") and user.state.past.is_empty()

  user = arrange_page_for(plan_with(households, last_table: 4))
  user.press(right)
  expect user.shows("Before pay for 2 tables · RM 3,776")
    and user.shows("After pay for 3 tables · RM 5,664")
  user.press("\r")
  expect user.state.plan.households.map(each => each.counts_by_table().keys())
    == [[2], [3], [4], [2], [3], [3]]
}

test "each of sixty households can be brought into sight, and Enter then seats them all" {
  var plan = plan_of([])
  plan.put_table(2, Table { seats: 60 })
  for number in 1..=60 { plan.add_household(household_of("Family {number}", "-")) }
  plan.add_household(household_of("Chua", "99@-"))
  var user = arrange_page_for(plan), seen = ""
  key = each(down, page_down)
  for _ in 0..60 {
    seen.add(user.screen)
    user.press(key)
  }

  for number in 1..=60 { expect seen.contains("Family {number} (1) · new at table 2") }
  expect seen.contains("Chua (99) · no unpinned table has enough free seats")
  user.press("\r")
  expect user.state.plan.seated_at(2) == 60
}

test "a line that's taller than the screen can be read to its end" {
  words = List.filled_by(400, at => "陈{at}家")
  plan = plan_with([
    household_of(Name(words.join(" ")), "{each(1, 11)}@-", circle: "Cousins"),
    household_of("Lim", "-"),
  ])
  var user = arrange_page_for(plan), seen = ""
  for _ in 0..60 {
    seen.add(user.screen.replace("┃", "").words().list().join(""))
    user.press(down)
  }

  expect words.all(word => seen.contains(word)) and seen.contains("Cousins")
}

test "a proposal can be taken on a screen of any size" {
  var user = arrange_page_for(plan_of(["2", "3", "-"]), (each(0, 1, 20, 80), each(0, 1, 7, 9)))
  user.press("{right}{end}\r")
  expect user.state.plan.seated_at(2) == 3
}

test "a plan from outside gets a proposal of its own" {
  var user = arrange_page_for(plan_of(["-", "-"]))
  user.state.take_theirs(Frozen.of(plan_of(["3 -"])), "set-aside-1")
  user.press("{escape}\r")
  expect user.state.plan.value == plan_of(["3 3"])
}

test "Moves and Arrange both leave room for waiting relatives, and count a split household's seats" {
  households = [
    household_of("Tan", "6@2 3@-"),
    household_of("Lim", "3 3 4"),
    household_of("Ong", "6@4"),
    household_of("Lee", "2@-"),
    household_of("Ng", "-"),
  ]
  var user = Driver(plan_with(households, last_table: 4))
  user.go_to(:moves)
  expect user.state.suggestions.size == 1 and user.shows("Empty table 3 (2 of 10): saves RM 1,888")
  expect user.shows("Lim (2) to table 4, joining their household")
  user.go_to(:arrange)
  expect user.shows("Tan (9) · 3 new at table 2") and user.shows("Ng (1) · new at table 2")
  expect user.shows("Lee (2) · new at table 4")
  user.press("\r")
  expect user.shows("21 seated, 0 waiting · 1 split · pay for 3 tables · RM 5,664")
}

test "a household with no table of its own is told what kept it from the only one there is" {
  (obstacle, reason) = each(
    (Obstacle.pinned, "there's no table that isn't pinned"),
    (Obstacle.not_vegetarian, "only vegetarian tables have room"),
    (Obstacle.seats_held, "the free seats are needed for others' waiting relatives"),
    (Obstacle.rival, "each table that suits has someone to be kept apart from them"),
  )
  var plan = plan_with([household_of("Lim", "2@-")], last_table: 2)
  match obstacle {
    :pinned => plan.put_table(2, Table { is_pinned: true })
    :not_vegetarian => plan.put_table(2, Table { menu: :vegetarian })
    :seats_held => plan.add_household(household_of("Tan", "8@2 3@-"))
    else => {
      plan.add_household(household_of("Tan", "2@2"))
      plan.set_wish(0, 1, :apart)
    }
  }

  expect arrange_page_for(plan).shows("Lim (2) · {reason}")
}
