import ./samples { household_of }

fn seats(household: Household) -> List<Int> { household.guests.map(guest => guest.seat else 0) }

test "a count seats those who are waiting, and leaves other tables alone" {
  var tans = household_of("Tan", "4@-")
  tans.set_count(2, 1, :ordinary)
  expect not tans.is_split()
  tans.set_count(3, 2, :ordinary)
  expect seats(tans) == [2, 3, 3, 0] and tans.waiting() == 1 and tans.is_split()
  expect tans.set_count(3, 4, :ordinary) fails TooFewGuests { available: 3 }
  tans.set_count(3, 1, :ordinary)
  expect seats(tans) == [2, 3, 0, 0]
}

test "a vegetarian is the first to join a vegetarian table, and the last to leave" {
  var tans = household_of("Tan", "- -h -v")
  tans.set_count(5, 1, :vegetarian)
  expect seats(tans) == [0, 0, 5]
  tans.set_count(5, 3, :vegetarian)
  tans.set_count(5, 1, :vegetarian)
  expect seats(tans) == [0, 0, 5]
}

test "nobody waits who hasn't confirmed" {
  expect household_of("Tan", "-h", reply: each(Reply.awaited, Reply.declined)).waiting() == 0
}

expect is_name("陈家 Tan") and not is_name(" ") and not is_name("a\nb")
