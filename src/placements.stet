// Carries out an arrangement. It does no harm whatever placements it's given, even ones that were
// found for an earlier plan.
import ./banquet { Banquet, Refusal, differ_only_in_households, has_pin, seats_needed }
import ./checks { is_broken }
import ./household { Guest, Household, TableNumber }

// Everyone in that household sits at table `to`, or waits if that's none.
pub data Placement { row: Size, to: TableNumber? }

// Returns the plan after the placements, which are made in order. It's only for showing.
pub fn preview(plan: Banquet, placements: [Placement]) -> Banquet {
  require every placement in placements { placement.row < plan.households.size }

  claim if succeeds { only_seats_whole_households(plan, result) }

  var after = copy plan
  for placement in placements {
    invariant only_seats_whole_households(plan, after)

    after.put_household(placement.row, placed(after.households[placement.row], placement.to))
  }

  after
}

fn placed(household: Household, seat: TableNumber?) -> Household {
  Household { ..household, guests: household.guests.map(guest => Guest { ..guest, seat }) }
}

// Returns the plan after the placements, unless they'd do harm. Being a Banquet, it has no table
// with more guests than seats.
pub fn carry_out(plan: Banquet, placements: [Placement]) -> Banquet {
  require every placement in placements { placement.row < plan.households.size }

  claim if succeeds {
    only_seats_whole_households(plan, result) and is_harmless(plan, result)
  }

  // What's taken is what was shown, and that's refused only if it would do harm.
  claim if succeeds { last preview returned shown and identical(result, shown) }
  claim if fails {
    preview failed _ or (last preview returned shown and not is_harmless(plan, shown))
  }

  after = preview(plan, placements)
  check_seats(plan, after)
  check_wishes(plan, after)
  check_room(plan, after)
  after
}

fn check_seats(plan: Banquet, after: Banquet) {
  proved require only_seats_whole_households(plan, after)
  claim succeeds == keeps_seats_and_pins(plan, after)

  for row, household in plan.households {
    for at, guest in household.guests {
      seat = after.households[row].guests[at].seat
      if seat == guest.seat { continue }
      to = seat else fail Refusal.seat_lost(household.name)
      if plan.is_pinned(to) { fail Refusal.pinned(to) }
      if guest.seat is some(from) and plan.is_pinned(from) { fail Refusal.pinned(from) }
    }
  }
}

fn check_wishes(plan: Banquet, after: Banquet) {
  proved require after.households.size == plan.households.size
  claim succeeds == breaks_no_wish(plan, after)

  for (first, second), wish in plan.wishes {
    (one, other) = (plan.households[first], plan.households[second])
    if checks.broken_wish(after.households[first], after.households[second], wish) is not none
        and checks.broken_wish(one, other, wish) is none {
      fail Refusal.wish_broken(one.name, other.name)
    }
  }
}

fn check_room(plan: Banquet, after: Banquet) {
  proved require after.households.size == plan.households.size
  claim succeeds == leaves_room(plan, after)

  for number, details in plan.tables {
    if after.households.sum(household => household.seats_needed_at(number)) <= details.seats {
      continue
    }

    for row, household in after.households {
      if household.seated_at(number) > plan.households[row].seated_at(number) {
        fail Refusal.no_room_for_waiting(number)
      }
    }
  }
}

// Only seats change, and a household whose seats do is all in one place, so none is newly split.
pub spec fn only_seats_whole_households(plan: Banquet, after: Banquet) -> Bool {
  differ_only_in_households(plan, after)
    and after.households.size == plan.households.size
    and every row, household in plan.households {
      is_same_or_placed(household, after.households[row])
    }
}

spec fn is_same_or_placed(before: Household, after: Household) -> Bool {
  after == before
    or (after == Household { ..before, guests: after.guests }
      and after.guests.size == before.guests.size
      and every at, guest in before.guests {
        after.guests[at] == Guest { ..guest, seat: after.guests[0].seat }
      })
}

spec fn is_harmless(plan: Banquet, after: Banquet) -> Bool {
  keeps_seats_and_pins(plan, after) and breaks_no_wish(plan, after) and leaves_room(plan, after)
}

spec fn keeps_seats_and_pins(plan: Banquet, after: Banquet) -> Bool {
  every row, household in plan.households {
    after.households.get(row) is some(placed) and every at, guest in household.guests {
      placed.guests.get(at) is some(moved) and is_safe_change(plan, guest.seat, moved.seat)
    }
  }
}

// A guest whose seat changes has one afterward, and neither leaves a pinned table nor joins one.
spec fn is_safe_change(plan: Banquet, before: TableNumber?, after: TableNumber?) -> Bool {
  after == before
    or (after is some(to)
      and not has_pin(plan, to)
      and not (before is some(from) and has_pin(plan, from)))
}

spec fn breaks_no_wish(plan: Banquet, after: Banquet) -> Bool {
  after.households.size == plan.households.size and every pair, wish in plan.wishes {
    is_broken(plan.households[pair.0], plan.households[pair.1], wish)
      or not is_broken(after.households[pair.0], after.households[pair.1], wish)
  }
}

// A table where any household gains has seats for the waiting guests of all who then sit there.
spec fn leaves_room(plan: Banquet, after: Banquet) -> Bool {
  after.households.size == plan.households.size and every number, details in plan.tables {
    seats_needed(after.households, number) <= details.seats
      or every row, household in after.households {
        household.seated_at(number) <= plan.households[row].seated_at(number)
      }
  }
}
