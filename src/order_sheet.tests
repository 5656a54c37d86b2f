import ./banquet { Table }
import ./samples { household_of, plan_of }

test "the order has its totals, and then what goes to each table" {
  var plan = plan_of(["1 1v 1vh", "3h 3hc 3v", "-v -c"])
  plan.add_household(household_of("Lee", "-h", reply: :awaited))
  plan.put_table(3, Table { menu: :halal })
  plan.prices.min_tables = 3
  expect text(plan) == """
    KITCHEN ORDER
    2 guests still to be seated, which may take more tables.
    1 guest still to reply, and not included.

    Item                               Count      Each    Amount
    Table, standard                        1  RM 1,888  RM 1,888
    Table, halal                           1  RM 2,088  RM 2,088
    Unused table, to the minimum           1  RM 1,888  RM 1,888
    Individual meal, vegetarian            3    RM 158    RM 474
    Individual meal, halal vegetarian      1    RM 208    RM 208
    Total                                               RM 6,546

    Table     Shared dishes  Guests  Children  Individual meals
    1 Elders  standard            3         0  1 vegetarian, 1 halal vegetarian
    3         halal               3         1  1 vegetarian
    WAITING                       2         1  1 vegetarian

    """
}
