// Carries out an arrangement. It does no harm whatever placements it's given, even ones that were
// found for an earlier plan.
import ./banquet { Banquet, Refusal }
import ./checks
import ./household { Guest, Household, TableNumber }

// Everyone in that household sits at table `to`, or waits if that's none.
pub data Placement { row: Size, to: TableNumber? }

// Returns the plan after the placements, which are made in order. It's only for showing.
pub fn preview(plan: Banquet, placements: [Placement]) -> Banquet {
  require every placement in placements { placement.row < plan.households.size }

  var after = copy plan
  for placement in placements {
    after.put_household(placement.row, placed(after.households[placement.row], placement.to))
  }

  after
}

fn placed(party: Household, seat: TableNumber?) -> Household {
  Household { ..party, guests: party.guests.map(guest => Guest { ..guest, seat }) }
}

// Returns the plan after the placements, unless they'd do harm.
pub fn carry_out(plan: Banquet, placements: [Placement]) -> Banquet {
  require every placement in placements { placement.row < plan.households.size }

  after = preview(plan, placements)
  check_seats(plan, after)
  check_wishes(plan, after)
  check_room(plan, after)
  after
}

fn check_seats(plan: Banquet, after: Banquet) {
  for row, party in plan.households {
    for at, guest in party.guests {
      seat = after.households[row].guests[at].seat
      if seat == guest.seat { continue }
      to = seat else fail Refusal.seat_lost(party.name)
      if plan.is_pinned(to) { fail Refusal.pinned(to) }
      if guest.seat is some(from) and plan.is_pinned(from) { fail Refusal.pinned(from) }
    }
  }
}

fn check_wishes(plan: Banquet, after: Banquet) {
  for (first, second), wish in plan.wishes {
    (one, other) = (plan.households[first], plan.households[second])
    if checks.broken_wish(after.households[first], after.households[second], wish) is not none
        and checks.broken_wish(one, other, wish) is none {
      fail Refusal.wish_broken(one.name, other.name)
    }
  }
}

fn check_room(plan: Banquet, after: Banquet) {
  for number, details in plan.tables {
    if after.households.sum(party => party.seats_needed_at(number)) <= details.seats { continue }
    for row, party in after.households {
      if party.seated_at(number) > plan.households[row].seated_at(number) {
        fail Refusal.no_room_for_waiting(number)
      }
    }
  }
}
