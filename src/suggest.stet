// Searches for moves that would empty each sparse table. It's like packing bins, so it backtracks.
part suggest_specs

import ./banquet { Banquet, Refusal }
import ./bill
import ./household { Guest, TableNumber }
import ./moves { Move, are_allowed, arriving, brought }
import ./prices { Ringgit }
import ./rooms { Room, is_room }

// A table of ten needs a few dozen steps. This keeps a huge one from freezing the screen.
const usual_max_steps = 50_000

pub type Finding =
  | way(moves: List<Move>, saving: Ringgit)  // The saving is negative if the plates cost more.
  | no_way
  | gave_up

pub data Suggestion { from: TableNumber, finding: Finding }

// Households at the sparse table that have to move together, and the tables that could take them,
// the best first.
data Group { rows: List<Size>, size: Int, choices: List<Choice> }

// A position among the open tables, and how many of that table's spare seats the group would need.
data Choice { target: Size, seats: Int }

// Returns a finding for each table that's half full or less, the largest saving first. Each one is
// for the plan as it stands, so two of them may want the same seats.
pub fn suggestions(plan: Banquet, max_steps: Int = usual_max_steps) -> List<Suggestion> {
  // The search never comes up with moves that would be refused.
  claim every each in result { is_allowed_finding(plan, each.from, each.finding) }
  claim before moves.empty_table(given, from, proposed) { are_allowed(given, from, proposed) }

  open = open_tables(plan)
  total = bill.total_for(plan)
  var found = List<Suggestion>()
  for source in open {
    if source.free * 2 >= source.details.seats {
      found.push(Suggestion {
        from: source.number,
        finding: find_way(plan, total, open, source, max_steps),
      })
    }
  }

  found.sorted_by(each => if each.finding is :way(_, saving) { (0, -saving.units) } else { (1, 0) })
}

// The tables that have guests, and aren't pinned. Filling an empty one would save nothing.
fn open_tables(plan: Banquet) -> List<Room> {
  claim are_open(plan, result)

  rooms.rooms_of(plan).filter(room => not room.rows.is_empty() and not room.details.is_pinned)
}

fn find_way(plan: Banquet, total: Ringgit, open: [Room], source: Room, max_steps: Int) -> Finding {
  proved require are_open(plan, open) and is_open(plan, source)
  claim before moves.empty_table(given, from, proposed) { are_allowed(given, from, proposed) }
  claim is_allowed_finding(plan, source.number, result)
  claim moves.empty_table never failed

  var groups =
    together_groups(plan, source.rows).map(rows => group_of(plan, open, source.number, rows))
  if groups.any(group => must_part(plan, group.rows, group.rows)) { return :no_way }
  if is_short_of_seats(open, source, groups) { return :no_way }

  // The hardest to place go first, so that a dead end is met early.
  groups.sort_by(group => (group.choices.size, -group.size))
  prove every row in source.rows {
    any group in groups { group.rows.has(row) }
  }

  var search = Search { spare: open.map(each => each.spare), steps_left: max_steps }
  if not search.place_rest(plan, groups) {
    return if search.steps_left < 0 { :gave_up } else { :no_way }
  }

  proposed = moves_for(plan, open, source.number, groups, search.chosen)
  prove are_allowed(plan, source.number, proposed)
  after = moves.empty_table(plan, source.number, proposed) catch refusal {
    panic("the search proposed a move that isn't allowed: {refusal.message()}")
  }

  :way(proposed, total - bill.total_for(after))
}

// This is quick, where the search could run out of steps before it had tried every arrangement.
fn is_short_of_seats(open: [Room], source: Room, groups: [Group]) -> Bool {
  var needed = 0
  for group in groups {
    needed += group.choices.min_by(choice => choice.seats)?.seats else return true
  }

  needed > open.sum(each => if each.number == source.number { 0 } else { max(each.spare, 0) })
}

// Sends each group to the table that was chosen for it. Only the claims use `plan` and `from`.
fn moves_for(
  plan: Banquet,
  open: [Room],
  from: TableNumber,
  groups: [Group],
  chosen: [Choice],
) -> List<Move> {
  proved require are_open(plan, open) and chosen.size == groups.size
  proved require every at, group in groups {
    is_group(plan, open, from, group) and group.choices.has(chosen[at])
  }

  claim every group in groups {
    every row in group.rows {
      any move in result { move.row == row }
    }
  }

  claim every move in result {
    move.to != from and any target in open { target.number == move.to and target.spare >= 0 }
  }

  claim every position, target in open {
    arriving(plan, from, result, target.number) == placed(chosen, position)
  }

  var proposed = List<Move>()
  for at, group in groups {
    invariant every position, target in open {
      arriving(plan, from, proposed, target.number) == placed(chosen[..at], position)
    }

    to = open[chosen[at].target].number
    proposed.extend(group.rows.map(row => Move { row, to }))
  }

  proposed.sorted_by(move => move.row)
}

// Splits a table's households into sets that are linked by wishes to keep together. These aren't
// parties, which also link through households elsewhere. Those don't move, so two households that
// are each to be kept with a third may go to different tables.
fn together_groups(plan: Banquet, rows: [Size]) -> List<List<Size>> {
  claim every row in rows {
    any group in result { group.has(row) }
  }

  var groups = List<List<Size>>()
  for row in rows {
    spec before = groups
    var joined: List<Size> = [row], separate = List<List<Size>>()
    for seen, group in take groups {
      invariant joined.has(row)
      invariant every done in before[..seen] {
        every other in done {
          joined.has(other) or any kept in separate { kept.has(other) }
        }
      }

      if group.any(other => plan.wish_between(row, other) == :together) {
        joined.extend(group)
      } else {
        separate.push(group)
      }
    }

    groups = separate + [joined]
  }

  groups
}

fn group_of(plan: Banquet, open: [Room], from: TableNumber, rows: [Size]) -> Group {
  claim result.rows == rows and is_group(plan, open, from, result)

  guests =
    rows.flat_map(row => plan.households[row].guests.filter(guest => guest.seat == some(from)))

  var ranked = List<(Rank, Choice)>()
  for at, target in open {
    invariant every each in ranked { is_choice(plan, open, from, rows, each.1) }

    if target.number == from or not can_join(plan, rows, guests, target) { continue }
    seats = rows.sum(row => seats_brought(plan, from, row, target.number))
    if seats <= target.spare {
      ranked.push((rank(plan, rows, guests, target), Choice { target: at, seats }))
    }
  }

  choices = ranked.sorted_by(((order, _)) => order).map(((_, choice)) => choice)
  Group { rows: copy rows, size: guests.size, choices }
}

// A household's waiting guests need seats too, unless it's already at that table.
fn seats_brought(plan: Banquet, from: TableNumber, row: Size, to: TableNumber) -> Int {
  claim result == brought(plan, from, row, to)

  household = plan.households[row]
  household.seated_at(from) + if household.seated_at(to) == 0 { household.waiting() } else { 0 }
}

fn can_join(plan: Banquet, rows: [Size], guests: [Guest], target: Room) -> Bool {
  guests.size <= target.spare
    and not must_part(plan, rows, target.rows)
    and target.details.menu.admits(guests.all(guest => guest.diet.is_vegetarian))
}

fn must_part(plan: Banquet, ours: [Size], theirs: [Size]) -> Bool {
  ours.any(one => theirs.any(other => plan.wish_between(one, other) == :apart))
}

type Rank = (Bool, Int, Bool, Int)

// The lowest rank is the best table. It has their own people, then their own dishes, then their own
// side of the family, and then the fewest free seats.
fn rank(plan: Banquet, rows: [Size], guests: [Guest], target: Room) -> Rank {
  has_their_people = rows.any(row => {
    target.rows.any(other => other == row or plan.wish_between(row, other) == :together)
  })

  dishes = target.details.menu.diet
  side = plan.households[rows[0]].side
  has_their_side = target.rows.any(other => plan.households[other].side == side)
  (
    not has_their_people,
    guests.count(guest => not guest.diet.counts_as(dishes)),
    not has_their_side,
    target.free,
  )
}

// `chosen` has an open table for each group that's been placed so far.
type Search { spare: List<Int>, steps_left: Int, chosen: List<Choice> = [] }

fn Search.place_rest(edit self, plan: Banquet, groups: [Group]) -> Bool {
  proved require are_choices(groups, @chosen)

  claim if result {
    @chosen.size == groups.size and are_choices(groups, @chosen)
  } else {
    @chosen == old @chosen and @spare == old @spare
  }

  claim @spare.size == (old @spare).size and every target, spare in old @spare {
    @spare[target] + placed(@chosen, target) == spare + placed(old @chosen, target)
      and (spare < 0 or @spare[target] >= 0)
  }

  group = groups.get(@chosen.size) else return true
  for choice in group.choices {
    @steps_left -= 1
    if @steps_left < 0 { return false }
    if choice.seats > @spare[choice.target] or @meets_rival(plan, groups, choice.target) {
      continue
    }

    @spare[choice.target] -= choice.seats
    @chosen.push(choice)
    if @place_rest(plan, groups) { return true }
    _ = @chosen.pop()
    @spare[choice.target] += choice.seats
  }

  false
}

// Whether the next group has to keep apart from one that's already been sent to that table.
fn Search.meets_rival(self, plan: Banquet, groups: [Group], target: Size) -> Bool {
  for at, earlier in @chosen {
    if earlier.target == target and must_part(plan, groups[@chosen.size].rows, groups[at].rows) {
      return true
    }
  }

  false
}
