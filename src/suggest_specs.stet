// The terms for proving that the search's moves are allowed. None of this runs.
part of suggest

spec fn is_allowed_finding(plan: Banquet, from: TableNumber, finding: Finding) -> Bool {
  if finding is :way(proposed, _) { are_allowed(plan, from, proposed) } else { true }
}

spec fn are_open(plan: Banquet, open: [Room]) -> Bool {
  open.all_distinct(each => each.number) and every each in open { is_open(plan, each) }
}

spec fn is_open(plan: Banquet, room: Room) -> Bool {
  is_room(plan, room) and not room.details.is_pinned
}

spec fn is_group(plan: Banquet, open: [Room], from: TableNumber, group: Group) -> Bool {
  every choice in group.choices { is_choice(plan, open, from, group.rows, choice) }
}

// It's another open table, with the seats that those households would need there.
spec fn is_choice(
  plan: Banquet,
  open: [Room],
  from: TableNumber,
  rows: [Size],
  choice: Choice,
) -> Bool {
  open.get(choice.target) is some(target)
    and target.number != from
    and target.spare >= 0
    and choice.seats == rows.sum(row => brought(plan, from, row, target.number))
}

spec fn are_choices(groups: [Group], chosen: [Choice]) -> Bool {
  chosen.size <= groups.size and every at, choice in chosen { groups[at].choices.has(choice) }
}

// How many of that open table's spare seats have been taken.
spec fn placed(chosen: [Choice], target: Int) -> Int {
  chosen.sum(choice => if choice.target == target { choice.seats } else { 0 })
}
