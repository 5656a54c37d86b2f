// The terms for proving that the search's moves are allowed. None of this runs.
part of suggest

spec fn is_allowed_finding(plan: Banquet, from: TableNumber, finding: Finding) -> Bool {
  if finding is :way(proposed, _) { are_allowed(plan, from, proposed) } else { true }
}

spec fn are_open(plan: Banquet, open: [OpenTable]) -> Bool {
  open.all_distinct(each => each.number) and every each in open { is_open(plan, each) }
}

spec fn is_open(plan: Banquet, open: OpenTable) -> Bool {
  is_open_so_far(plan, open, plan.households.size)
}

// The table isn't pinned, and its free seats and rows are right for the first `done` households.
spec fn is_open_so_far(plan: Banquet, open: OpenTable, done: Int) -> Bool {
  0 <= done <= plan.households.size
    and plan.tables.get(open.number) is some(details)
    and not details.is_pinned
    and open.free == details.seats - headcount(plan.households[..done], open.number)
    and every row in 0..done {
      plan.households[row].seated_at(open.number) == 0 or open.rows.has(row)
    }
}

spec fn is_tallied(plan: Banquet, tally: OpenTable?, number: TableNumber, done: Int) -> Bool {
  if tally is some(open) {
    return open.number == number and is_open_so_far(plan, open, done)
  }

  0 <= done <= plan.households.size
    and (plan.is_pinned(number) or headcount(plan.households[..done], number) == 0)
}

// Its size is that of its households at the sparse table, and its choices are other open tables.
spec fn is_group(plan: Banquet, open: [OpenTable], from: TableNumber, group: Group) -> Bool {
  group.size == leaving(plan, from, group.rows)
    and every choice in group.choices { choice < open.size and open[choice].number != from }
}

spec fn leaving(plan: Banquet, from: TableNumber, rows: [Size]) -> Int {
  rows.sum(row => if plan.households.get(row) is some(party) { party.seated_at(from) } else { 0 })
}

spec fn are_choices(groups: [Group], chosen: [Size]) -> Bool {
  chosen.size <= groups.size and every at, choice in chosen { groups[at].choices.has(choice) }
}

// How many guests have been sent to that open table.
spec fn placed(groups: [Group], chosen: [Size], choice: Int) -> Int {
  last = chosen.last() else return 0
  at = chosen.size - 1
  placed(groups, chosen[..at], choice)
    + if last == choice and groups.get(at) is some(group) { group.size } else { 0 }
}
