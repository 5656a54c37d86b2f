// The terms for proving that the search's moves are allowed. None of this runs.
part of suggest

spec fn is_allowed_finding(plan: Banquet, from: TableNumber, finding: Finding) -> Bool {
  if finding is :way(proposed, _) { are_allowed(plan, from, proposed) } else { true }
}

spec fn are_open(plan: Banquet, open: [OpenTable]) -> Bool {
  open.all_distinct(each => each.number) and every each in open { is_open(plan, each) }
}

spec fn is_open(plan: Banquet, open: OpenTable) -> Bool {
  is_open_so_far(plan, open, plan.households.size)
}

// The table isn't pinned, and its seats and rows are right for the first `done` households.
spec fn is_open_so_far(plan: Banquet, open: OpenTable, done: Int) -> Bool {
  0 <= done <= plan.households.size
    and plan.tables.get(open.number) is some(details)
    and not details.is_pinned
    and open.free == details.seats - headcount(plan.households[..done], open.number)
    and open.spare == details.seats - seats_needed(plan.households[..done], open.number)
    and every row in 0..done {
      plan.households[row].seated_at(open.number) == 0 or open.rows.has(row)
    }
}

spec fn is_tallied(plan: Banquet, tally: OpenTable?, number: TableNumber, done: Int) -> Bool {
  if tally is some(open) {
    return open.number == number and is_open_so_far(plan, open, done)
  }

  0 <= done <= plan.households.size
    and (plan.is_pinned(number)
      or (headcount(plan.households[..done], number) == 0
        and seats_needed(plan.households[..done], number) == 0))
}

spec fn is_group(plan: Banquet, open: [OpenTable], from: TableNumber, group: Group) -> Bool {
  every choice in group.choices { is_choice(plan, open, from, group.rows, choice) }
}

// It's another open table, with the seats that those households would need there.
spec fn is_choice(
  plan: Banquet,
  open: [OpenTable],
  from: TableNumber,
  rows: [Size],
  choice: Choice,
) -> Bool {
  open.get(choice.target) is some(target)
    and target.number != from
    and target.spare >= 0
    and choice.seats == rows.sum(row => brought(plan, from, row, target.number))
}

spec fn are_choices(groups: [Group], chosen: [Choice]) -> Bool {
  chosen.size <= groups.size and every at, choice in chosen { groups[at].choices.has(choice) }
}

// How many of that open table's spare seats have been taken.
spec fn placed(chosen: [Choice], target: Int) -> Int {
  chosen.sum(choice => if choice.target == target { choice.seats } else { 0 })
}
