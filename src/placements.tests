import ./banquet { Wish }
import ./samples { plan_of }

fn to(row: Size, number: TableNumber?) -> Placement { Placement { row, to: number } }

test "each household is placed as one, and two can swap full tables by waiting in between" {
  plan = plan_of(["2v 3 -c", "10@4", "10@5", "1 -"])
  expect carry_out(plan, [to(0, 3), to(1, none), to(2, 4), to(1, 5)])
    == plan_of(["3v 3 3c", "10@5", "10@4", "1 -"])
}

test "losing a seat can be shown, but is refused" {
  plan = plan_of(["2 2"])
  expect preview(plan, [to(0, none)]) == plan_of(["- -"])
  expect carry_out(plan, [to(0, none)]) fails Refusal.seat_lost("A")
}

test "overfilling a table, or disturbing a pinned one, is refused" {
  plan = plan_of(["- -", "9@3", "1"])
  expect carry_out(plan, [to(0, 3)]) fails Refusal.overfull(3, 10, 11)
  expect carry_out(plan, [to(0, 1)]) fails Refusal.pinned(1)
  expect carry_out(plan, [to(2, 2)]) fails Refusal.pinned(1)
}

test "breaking a wish is refused, unless it was already broken" {
  (wish, breaks, keeps) = each((Wish.together, 3, 2), (Wish.apart, 2, 3))
  var plan = plan_of(["2", "-"])
  plan.set_wish(0, 1, wish)
  expect carry_out(plan, [to(1, TableNumber(breaks))]) fails Refusal.wish_broken("A", "B")
  expect carry_out(plan, [to(1, TableNumber(keeps))]).households[1].waiting() == 0

  plan.set_count(1, TableNumber(breaks), 1)
  expect carry_out(plan, [to(0, 4), to(1, TableNumber(breaks + 2))]).seated_at(4) > 0
}

test "taking the seats of waiting relatives is refused, but a table that's already short can stay" {
  plan = plan_of(["8@2 - - -", "-"])
  expect carry_out(plan, [to(1, 2)]) fails Refusal.no_room_for_waiting(2)
  expect carry_out(plan, [to(1, 3)]).seated_at(3) == 1
}
