import ./banquet { Table }
import ./samples { plan_of }

test "a table costs the same for one guest as for ten, and an empty one costs nothing" {
  expect total_for(plan_of([])) == 0
  expect total_for(plan_of(["2", "3 3 3 3 3 3 3 3 3 3c"])) == 3776
}

test "plates are charged on top of their table's menu, and for those who are waiting" {
  var plan = plan_of(["2v 2h 2vh", "3h 3h 3v", "-v -"])
  plan.put_table(3, Table { menu: :halal })
  expect total_for(plan) == 1888 + 158 + 208 + 208 + 2088 + 158 + 158
}

test "the venue's minimum is paid for even if fewer tables are used" {
  (min_tables, paid) = each((1, 2), (2, 2), (5, 5))
  var plan = plan_of(["2 3"])
  plan.prices.min_tables = min_tables
  bill = bill_for(kitchen.order_for(plan), plan.prices)
  expect bill.paid_tables() == paid and bill.total == Ringgit(1888) * paid
}
