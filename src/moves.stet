// Carries out the moves that empty a table. Its claims hold whatever moves it's given, so the
// search that proposes them needs no proof.
import ./banquet { Banquet, Refusal, headcount }
import ./household { Guest, Household, TableNumber }

// Everyone in that household who's at the table being emptied goes to table `to`.
pub data Move { row: Size, to: TableNumber }

// Returns the plan after the moves. Being a Banquet, it has no table with more guests than seats.
pub fn empty_table(plan: Banquet, from: TableNumber, moves: [Move]) -> Banquet {
  require every move in moves { move.row < plan.households.size }

  claim if succeeds {
    identical(result.tables, plan.tables) and headcount(result.households, from) == 0
  }

  claim if succeeds {
    result.households.size == plan.households.size and every row in 0..plan.households.size {
      is_moved_safely(plan.households[row], result.households[row], from, plan)
    }
  }

  if plan.is_pinned(from) { fail Refusal.pinned(from) }
  var after = copy plan
  for move in moves {
    invariant every row in 0..plan.households.size {
      is_moved_safely(plan.households[row], after.households[row], from, plan)
    }

    if plan.is_pinned(move.to) { fail Refusal.pinned(move.to) }
    after.put_household(move.row, moved(after.households[move.row], from, move.to))
  }

  if after.seated_at(from) > 0 { fail Refusal.table_in_use(from) }
  after
}

fn moved(party: Household, from: TableNumber, to: TableNumber) -> Household {
  guests = party.guests.map(guest => if guest.seat == some(from) {
    Guest { ..guest, seat: to }
  } else {
    guest
  })

  Household { ..party, guests }
}

spec fn is_moved_safely(
  before: Household,
  after: Household,
  from: TableNumber,
  plan: Banquet,
) -> Bool {
  after == Household { ..before, guests: after.guests }
    and after.guests.size == before.guests.size
    and (every i in 0..before.guests.size {
      is_safe_for(before.guests[i], after.guests[i], from, plan)
    })
    and stay_together(before.guests, after.guests)
}

// It's the same person. They move only if they were at the table being emptied, they still have a
// seat, and they neither leave a pinned table nor join one.
spec fn is_safe_for(before: Guest, after: Guest, from: TableNumber, plan: Banquet) -> Bool {
  after == before
    or (after == Guest { ..before, seat: after.seat }
      and before.seat == some(from)
      and not has_pin(plan, from)
      and after.seat is some(to)
      and not has_pin(plan, to))
}

spec fn has_pin(plan: Banquet, number: TableNumber) -> Bool {
  plan.tables.get(number) is some(details) and details.is_pinned
}

// Any two who sat together still do.
spec fn stay_together(before: [Guest], after: [Guest]) -> Bool {
  every i in 0..before.size {
    every j in 0..before.size {
      before[i].seat != before[j].seat or after[i].seat == after[j].seat
    }
  }
}
