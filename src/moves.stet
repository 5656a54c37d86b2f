// Carries out the moves that empty a table. It does no harm whatever moves it's given, even ones
// that were found for an earlier plan.
import ./banquet { Banquet, Refusal, differ_only_in_households, has_pin, headcount, seats_needed }
import ./household { Guest, Household, TableNumber }

// Everyone in that household who's at the table being emptied goes to table `to`.
pub data Move { row: Size, to: TableNumber }

// Returns the plan after the moves. Being a Banquet, it has no table with more guests than seats.
pub fn empty_table(plan: Banquet, from: TableNumber, moves: [Move]) -> Banquet {
  require every move in moves { move.row < plan.households.size }

  // The search relies on this, and panics if moves that it found are refused.
  claim if are_allowed(plan, from, moves) { succeeds }

  claim if succeeds {
    differ_only_in_households(plan, result) and headcount(result.households, from) == 0
  }

  claim if succeeds {
    result.households.size == plan.households.size and every row in 0..plan.households.size {
      is_moved_safely(plan.households[row], result.households[row], from, plan)
    }
  }

  // Whoever moves goes to the table that was shown for their household.
  claim if succeeds { follows(plan.households, result.households, moves) }

  // Each table that receives anyone still has seats for the waiting guests of all who sit there.
  claim if succeeds {
    every move in moves {
      plan.tables.get(move.to) is some(details)
        and seats_needed(result.households, move.to) <= details.seats
    }
  }

  if plan.is_pinned(from) { fail Refusal.pinned(from) }
  var after = copy plan
  for at, move in moves {
    invariant differ_only_in_households(plan, after)
    invariant follows(plan.households, after.households, moves)
    invariant every row in 0..plan.households.size {
      after.households[row].seated_at(from) <= plan.households[row].seated_at(from)
    }

    invariant every done in moves[..at] {
      done.to == from or after.households[done.row].seated_at(from) == 0
    }

    invariant every number: TableNumber {
      number == from
        or seats_needed(after.households, number)
          <= seats_needed(plan.households, number) + arriving(plan, from, moves[..at], number)
    }

    invariant every row in 0..plan.households.size {
      every number: TableNumber {
        number == from or brought(after, from, row, number) <= brought(plan, from, row, number)
      }
    }

    invariant every row in 0..plan.households.size {
      is_moved_safely(plan.households[row], after.households[row], from, plan)
    }

    if plan.is_pinned(move.to) { fail Refusal.pinned(move.to) }
    prove arriving(plan, from, moves[..at + 1], move.to) <= arriving(plan, from, moves, move.to)
    make_move(edit after, from, move)
  }

  if after.seated_at(from) > 0 { fail Refusal.table_in_use(from) }
  for move in moves {
    details = after.tables.get(move.to) else fail Refusal.no_such_table(move.to)
    needed = after.households.sum(household => household.seats_needed_at(move.to))
    if needed > details.seats { fail Refusal.no_room_for_waiting(move.to) }
  }

  after
}

fn make_move(edit plan: Banquet, from: TableNumber, move: Move) {
  require move.row < plan.households.size

  spec before = old plan
  claim if move.to != from
      and before.tables.get(move.to) is some(details)
      and seats_needed(before.households, move.to) + brought(before, from, move.row, move.to)
        <= details.seats {
    succeeds
  }

  claim if succeeds {
    every number: TableNumber {
      number == from
        or seats_needed(plan.households, number)
          <= seats_needed(before.households, number)
            + if number == move.to { brought(before, from, move.row, number) } else { 0 }
    }
  }

  claim if succeeds {
    every row in 0..plan.households.size {
      every number: TableNumber {
        number == from or brought(plan, from, row, number) <= brought(before, from, row, number)
      }
    }
  }

  prove headcount(plan.households, move.to) <= seats_needed(plan.households, move.to)
  plan.put_household(move.row, moved(plan.households[move.row], from, move.to))
}

fn moved(household: Household, from: TableNumber, to: TableNumber) -> Household {
  claim every number: TableNumber {
    result.seated_at(number)
      == (if number == from { 0 } else { household.seated_at(number) })
        + (if number == to { household.seated_at(from) } else { 0 })
  }

  claim result.waiting() == household.waiting()

  guests = household.guests.map(guest => if guest.seat == some(from) {
    Guest { ..guest, seat: to }
  } else {
    guest
  })

  Household { ..household, guests }
}

// Every household at the table has a move, no pinned table is involved, and all who arrive at a
// table fit there, with seats left for the waiting guests of every household that's then there.
pub spec fn are_allowed(plan: Banquet, from: TableNumber, moves: [Move]) -> Bool {
  not has_pin(plan, from)
    and (every row, household in plan.households {
      household.seated_at(from) == 0 or any move in moves { move.row == row }
    })
    and every move in moves {
      move.to != from
        and plan.tables.get(move.to) is some(details)
        and not details.is_pinned
        and seats_needed(plan.households, move.to) + arriving(plan, from, moves, move.to)
          <= details.seats
    }
}

// How many more seats are needed at table `to` after the moves.
pub spec fn arriving(plan: Banquet, from: TableNumber, moves: [Move], to: TableNumber) -> Int {
  moves.sum(move => if move.to == to { brought(plan, from, move.row, to) } else { 0 })
}

// A household that's already at the table has seats there for its waiting guests.
pub spec fn brought(plan: Banquet, from: TableNumber, row: Int, to: TableNumber) -> Int {
  claim result >= 0

  household = plan.households.get(row) else return 0
  household.seated_at(from) + if household.seated_at(to) == 0 { household.waiting() } else { 0 }
}

spec fn follows(before: [Household], after: [Household], moves: [Move]) -> Bool {
  after.size == before.size and every row in 0..before.size {
    after[row].guests.size == before[row].guests.size and every i, guest in after[row].guests {
      guest.seat == before[row].guests[i].seat
        or any move in moves { move.row == row and guest.seat == some(move.to) }
    }
  }
}

spec fn is_moved_safely(
  before: Household,
  after: Household,
  from: TableNumber,
  plan: Banquet,
) -> Bool {
  after == Household { ..before, guests: after.guests }
    and after.guests.size == before.guests.size
    and (every i in 0..before.guests.size {
      is_safe_for(before.guests[i], after.guests[i], from, plan)
    })
    and stay_together(before.guests, after.guests)
}

// It's the same person. They move only if they were at the table being emptied, they still have a
// seat, and they neither leave a pinned table nor join one.
spec fn is_safe_for(before: Guest, after: Guest, from: TableNumber, plan: Banquet) -> Bool {
  after == before
    or (after == Guest { ..before, seat: after.seat }
      and before.seat == some(from)
      and not has_pin(plan, from)
      and after.seat is some(to)
      and not has_pin(plan, to))
}

// Any two who sat together still do.
spec fn stay_together(before: [Guest], after: [Guest]) -> Bool {
  every i in 0..before.size {
    every j in 0..before.size {
      before[i].seat != before[j].seat or after[i].seat == after[j].seat
    }
  }
}
