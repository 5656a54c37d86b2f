// Arranges a plan slowly, by the rules in README.md and NOTES.md, and counts everything again each
// time it's needed. It mustn't call arrange, parties or rooms, or a slip there would be on both
// sides.
import ./banquet { Banquet }
import ./household { Guest, Household, TableNumber }

// random_plans spells each circle in a few ways, but no two circles have names of the same length.
fn circle_at(plan: Banquet, row: Size) -> Size? {
  plan.households[row].circle.map(name => name.char_count())
}

fn confirmed_rows(plan: Banquet) -> List<Size> {
  List
    .filled_by(plan.households.size, row => Size(row))
    .filter(row => plan.households[row].reply == :confirmed)
}

fn parties_in(plan: Banquet) -> List<List<Size>> {
  var found = List<List<Size>>()
  for first in confirmed_rows(plan) {
    if found.any(party => party.has(first)) { continue }
    var party: List<Size> = [first]
    loop {
      next = confirmed_rows(plan).first_where(row => {
        not party.has(row) and party.any(other => plan.wish_between(row, other) == :together)
      }) else break

      party.push(next)
    }

    found.push(party)
  }

  found
}

fn waiting_in(plan: Banquet, rows: [Size]) -> List<Guest> {
  rows.flat_map(row => plan.households[row].guests.filter(guest => guest.seat is none))
}

fn seats_of(plan: Banquet, rows: [Size]) -> List<TableNumber> {
  rows.flat_map(row => plan.households[row].guests.filter_map(guest => guest.seat))
}

fn rows_at(plan: Banquet, number: TableNumber) -> List<Size> {
  confirmed_rows(plan).filter(row => seats_of(plan, [row]).has(number))
}

fn turn(plan: Banquet, party: [Size]) -> (Int, Int, Size) {
  waiting = waiting_in(plan, party)
  round = if seats_of(plan, party).size > 0 {
    -2
  } else if waiting.all(guest => guest.diet.is_halal)
      or waiting.all(guest => guest.diet.is_vegetarian) {
    -1
  } else if circle_at(plan, party[0]) is some(circle) {
    List.filled_by(plan.households.size, row => circle_at(plan, row)).find(circle)
      else panic("it's there")
  } else {
    plan.households.size
  }

  (round, -waiting.size, party[0])
}

// Seats the party there to see what comes of it, and returns none if the table can't take it.
fn tried_at(plan: Banquet, party: [Size], number: TableNumber) -> Banquet? {
  details = plan.table_at(number)
  if details.is_pinned or seats_of(plan, party).any(seat => seat != number) { return none }
  if details.menu == :vegetarian
      and waiting_in(plan, party).any(guest => not guest.diet.is_vegetarian) {
    return none
  }

  var after = copy plan
  for row in party {
    after.set_count(row, number, plan.households[row].guests.size) catch _ { return none }
  }

  there = rows_at(after, number)
  if after.seated_at(number) + waiting_in(after, there).size > details.seats { return none }
  for row in party.filter(row => waiting_in(plan, [row]).size > 0) {
    if there.any(other => plan.wish_between(row, other) == :apart) { return none }
  }

  after
}

fn preference(plan: Banquet, party: [Size], number: TableNumber) -> (Int, Int, TableNumber) {
  (menu, there) = (plan.table_at(number).menu, rows_at(plan, number))
  free = plan.table_at(number).seats - plan.seated_at(number)
  (waiting, circle) = (waiting_in(plan, party), circle_at(plan, party[0]))
  of_circle =
    confirmed_rows(plan).filter(row => circle is not none and circle_at(plan, row) == circle)
  with_circle = confirmed_rows(plan).filter(row => party.has(row) or of_circle.has(row))
  kinds = [
    (menu == :halal and waiting.all(guest => guest.diet.is_halal))
      or (menu == :vegetarian and waiting.all(guest => guest.diet.is_vegetarian)),
    there.any(row => of_circle.has(row)),
    there.any(row => plan.households[row].side == plan.households[party[0]].side)
      and free >= waiting_in(plan, with_circle).size,
    there.is_empty() and menu == :standard,
    there.is_empty() and menu == :halal,
    true,
  ]
  kind = 1 + (kinds.find(true) else panic("the last is true"))
  (kind, if kind is 4 | 5 { -free } else { free }, number)
}

pub fn arranged(start: Banquet, is_afresh: Bool) -> Banquet {
  var plan = copy start
  for party in parties_in(start) {
    number = seats_of(start, party).first() else continue
    if is_afresh
        and seats_of(start, party).all(seat => seat == number)
        and not start.is_pinned(number) {
      for row in party { plan.set_count(row, number, 0) }
    }
  }

  queue = parties_in(plan)
    .filter(party => waiting_in(plan, party).size > 0)
    .sorted_by(party => turn(plan, party))
  for party in queue {
    able = plan.table_numbers().filter(number => tried_at(plan, party, number) is not none)
    best = able.min_by(number => preference(plan, party, number)) else continue
    plan = tried_at(plan, party, best) else panic("it was able to")
  }

  plan
}
