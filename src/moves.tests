import ./samples { plan_of }

test "each household's guests at the table move as one, and nobody else does" {
  plan = plan_of(["1 2 2v -", "2c", "3 3 3 3 3 3 3", "5"])
  expect empty_table(plan, 2, [Move { row: 0, to: 3 }, Move { row: 1, to: 5 }])
    == plan_of(["1 3 3v -", "5c", "3 3 3 3 3 3 3", "5"])
}

test "moves that would do harm, or leave someone behind, are refused" {
  plan = plan_of(["2 2", "3 3 3 3 3 3 3 3 3", "1"])
  expect empty_table(plan, 2, [Move { row: 0, to: 3 }]) fails Refusal.overfull(3, 10, 11)
  expect empty_table(plan, 2, [Move { row: 0, to: 1 }]) fails Refusal.pinned(1)
  expect empty_table(plan, 1, [Move { row: 2, to: 2 }]) fails Refusal.pinned(1)
  expect empty_table(plan, 2, []) fails Refusal.table_in_use(2)
}

test "moves that would take the seats of waiting guests are refused" {
  plan = plan_of(each(["2 2 -", "3 3 3 3 3 3 3 3"], ["2 2", "3 3 3 3 3 3 3 3 -"]))
  expect empty_table(plan, 2, [Move { row: 0, to: 3 }]) fails Refusal.no_room_for_waiting(3)
}
