// What the families should look at before they print the lists.
import ./banquet { Banquet, Wish }
import ./household { Household, TableNumber }

// `row` is the household to go to.
pub data Concern { row: Size, text: Text }

// Broken wishes come first, since the grid doesn't show them.
pub fn concerns(plan: Banquet) -> List<Concern> {
  var found = List<Concern>()
  for (first, second), wish in plan.wishes {
    if broken_wish(plan.households[first], plan.households[second], wish) is some(text) {
      found.push(Concern { row: first, text })
    }
  }

  for row, household in plan.households {
    for text in household_concerns(household, plan) { found.push(Concern { row, text }) }
  }

  found
}

pub fn broken_wish(one: Household, other: Household, wish: Wish) -> Text? {
  claim (result is not none) == is_broken(one, other, wish)

  (ours, theirs) = (one.counts_by_table(), other.counts_by_table())
  if ours.is_empty() or theirs.is_empty() { return none }
  common = ours.keys().filter(number => theirs.has(number)).min()
  match wish {
    :together if common is none => "Keep together: {one.name} and {other.name} share no table."
    :apart if common is some(number) =>
      "Keep apart: {one.name} and {other.name} share table {number}."
    else => none
  }
}

// A household that has no seats breaks no wish.
pub spec fn is_broken(one: Household, other: Household, wish: Wish) -> Bool {
  share_a_table = any number: TableNumber {
    one.seated_at(number) > 0 and other.seated_at(number) > 0
  }

  match wish {
    :together => has_a_seat(one) and has_a_seat(other) and not share_a_table
    :apart => share_a_table
  }
}

spec fn has_a_seat(household: Household) -> Bool {
  any number: TableNumber { household.seated_at(number) > 0 }
}

fn household_concerns(household: Household, plan: Banquet) -> List<Text> {
  var found = List<Text>()
  if household.waiting() > 0 {
    found.push("Waiting: {household.waiting()} of {household.name}.")
  }

  if household.is_split() {
    found.push("Split: {household.name} at {household.describe_seats()}.")
  }

  for number in household.counts_by_table().keys().sorted() {
    here = household.guests.filter(guest => guest.seat == some(number))
    if here.all(guest => guest.is_child) {
      found.push("Children: {household.name} has no adult with them at table {number}.")
    }

    menu = plan.table_at(number).menu
    others = here.count(guest => not menu.admits(guest.diet.is_vegetarian))
    if others > 0 {
      found.push("Not vegetarian: {others} of {household.name} at vegetarian table {number}.")
    }
  }

  found
}
