import ./samples { plan_of }

test "every table has its room, in order, with seats held at each table of a split household" {
  var plan = plan_of(["2 2 3 - - -", "8@3", "- -"])
  plan.remove_table(4)
  found = rooms_of(plan)
  expect found.map(room => room.number) == [1, 2, 3, 5, 6, 7, 8, 9, 10]
  expect found[..3].map(room => (room.free, room.spare, room.rows))
    == [(10, 10, []), (8, 5, [0]), (1, -2, [0, 1])]
}

test "seating waiting guests leaves the room that counting again would find" {
  (row, after) = each((0, ["2 2 2", "- -"]), (1, ["2 - -", "2 2"]))
  plan = plan_of(["2 - -", "- -"])
  var room = copy rooms_of(plan)[1]
  room.seat_waiting(row, plan.households[row])
  expect room == rooms_of(plan_of(after))[1]
}
