import ./banquet { Table }
import ./household { Reply }
import ./samples { plan_of }

test "a plate is ordered for each guest who can't eat the shared dishes" {
  (menu, plates) = each(
    (Menu.standard, Plates { vegetarian: 2, halal: 3, halal_vegetarian: 1 }),
    (Menu.vegetarian, Plates { halal: 3, halal_vegetarian: 1 }),
    (Menu.halal, Plates { vegetarian: 2, halal_vegetarian: 1 }),
  )
  var plan = plan_of(["2 2v 2vc", "2h 2h 2hc 2vh"])
  plan.put_table(2, Table { menu })
  [line] = order_for(plan).tables.values() else panic("one table is in use")
  expect line.plates == plates and line.diners.guests == 7 and line.diners.children == 2
}

test "guests who are waiting are fed, and those who haven't confirmed aren't" {
  var plan = plan_of(["7 3 -v -", "-h"])
  plan.put_household(1, Household {
    ..plan.households[1],
    reply: each(Reply.awaited, Reply.declined),
  })

  order = order_for(plan)
  expect order.tables.keys() == [3, 7]
  expect order.waiting == Diners { guests: 2, needs: Plates { vegetarian: 1 } }
}
