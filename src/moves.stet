// Carries out the moves that empty a table. It does no harm whatever moves it's given, even ones
// that were found for an earlier plan.
import ./banquet { Banquet, Refusal, differ_only_in_households, headcount }
import ./household { Guest, Household, TableNumber }

// Everyone in that household who's at the table being emptied goes to table `to`.
pub data Move { row: Size, to: TableNumber }

// Returns the plan after the moves. Being a Banquet, it has no table with more guests than seats.
pub fn empty_table(plan: Banquet, from: TableNumber, moves: [Move]) -> Banquet {
  require every move in moves { move.row < plan.households.size }

  // The search relies on this, and panics if moves that it found are refused.
  claim if are_allowed(plan, from, moves) { succeeds }

  claim if succeeds {
    differ_only_in_households(plan, result) and headcount(result.households, from) == 0
  }

  claim if succeeds {
    result.households.size == plan.households.size and every row in 0..plan.households.size {
      is_moved_safely(plan.households[row], result.households[row], from, plan)
    }
  }

  // Whoever moves goes to the table that was shown for their household.
  claim if succeeds { follows(plan.households, result.households, moves) }

  if plan.is_pinned(from) { fail Refusal.pinned(from) }
  var after = copy plan
  for at, move in moves {
    invariant differ_only_in_households(plan, after)
    invariant follows(plan.households, after.households, moves)
    invariant every row in 0..plan.households.size {
      after.households[row].seated_at(from) <= plan.households[row].seated_at(from)
    }

    invariant every done in moves[..at] {
      done.to == from or after.households[done.row].seated_at(from) == 0
    }

    invariant every number: TableNumber {
      headcount(after.households, number)
        <= headcount(plan.households, number) + arriving(plan, from, moves[..at], number)
    }

    invariant every row in 0..plan.households.size {
      is_moved_safely(plan.households[row], after.households[row], from, plan)
    }

    if plan.is_pinned(move.to) { fail Refusal.pinned(move.to) }
    prove arriving(plan, from, moves[..at + 1], move.to) <= arriving(plan, from, moves, move.to)
    after.put_household(move.row, moved(after.households[move.row], from, move.to))
  }

  if after.seated_at(from) > 0 { fail Refusal.table_in_use(from) }
  after
}

fn moved(party: Household, from: TableNumber, to: TableNumber) -> Household {
  claim every number: TableNumber {
    result.seated_at(number)
      == (if number == from { 0 } else { party.seated_at(number) })
        + (if number == to { party.seated_at(from) } else { 0 })
  }

  guests = party.guests.map(guest => if guest.seat == some(from) {
    Guest { ..guest, seat: to }
  } else {
    guest
  })

  Household { ..party, guests }
}

// Every household at the table has a move, no pinned table is involved, and all who arrive at a
// table fit there.
pub spec fn are_allowed(plan: Banquet, from: TableNumber, moves: [Move]) -> Bool {
  not has_pin(plan, from)
    and (every row, party in plan.households {
      party.seated_at(from) == 0 or any move in moves { move.row == row }
    })
    and every move in moves {
      move.to != from
        and plan.tables.get(move.to) is some(details)
        and not details.is_pinned
        and headcount(plan.households, move.to) + arriving(plan, from, moves, move.to)
          <= details.seats
    }
}

pub spec fn arriving(plan: Banquet, from: TableNumber, moves: [Move], to: TableNumber) -> Int {
  moves.sum(move => if move.to == to and plan.households.get(move.row) is some(party) {
    party.seated_at(from)
  } else {
    0
  })
}

spec fn follows(before: [Household], after: [Household], moves: [Move]) -> Bool {
  after.size == before.size and every row in 0..before.size {
    after[row].guests.size == before[row].guests.size and every i, guest in after[row].guests {
      guest.seat == before[row].guests[i].seat
        or any move in moves { move.row == row and guest.seat == some(move.to) }
    }
  }
}

spec fn is_moved_safely(
  before: Household,
  after: Household,
  from: TableNumber,
  plan: Banquet,
) -> Bool {
  after == Household { ..before, guests: after.guests }
    and after.guests.size == before.guests.size
    and (every i in 0..before.guests.size {
      is_safe_for(before.guests[i], after.guests[i], from, plan)
    })
    and stay_together(before.guests, after.guests)
}

// It's the same person. They move only if they were at the table being emptied, they still have a
// seat, and they neither leave a pinned table nor join one.
spec fn is_safe_for(before: Guest, after: Guest, from: TableNumber, plan: Banquet) -> Bool {
  after == before
    or (after == Guest { ..before, seat: after.seat }
      and before.seat == some(from)
      and not has_pin(plan, from)
      and after.seat is some(to)
      and not has_pin(plan, to))
}

spec fn has_pin(plan: Banquet, number: TableNumber) -> Bool {
  plan.tables.get(number) is some(details) and details.is_pinned
}

// Any two who sat together still do.
spec fn stay_together(before: [Guest], after: [Guest]) -> Bool {
  every i in 0..before.size {
    every j in 0..before.size {
      before[i].seat != before[j].seat or after[i].seat == after[j].seat
    }
  }
}
