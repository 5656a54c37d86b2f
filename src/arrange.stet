// Proposes a whole seating. Each party in turn takes the best table that can have it, and nothing
// is tried twice, so this is a rule of thumb, which may not find the fewest tables.
import ./banquet { Banquet }
import ./household { Household }
import ./parties { Circle, Party }
import ./placements { Placement }
import ./rooms { Room, unheld_seats }

pub table Start | title: Str {
  as_seated     | "Seat the waiting"
  afresh        | "Start afresh"
}

// What keeps a party from a table, in the order that they're looked for.
pub type Obstacle = pinned | too_few_seats | seats_held | not_vegetarian | rival

pub type Reason =
  | at_several_tables
  | at_odds(one: Size, other: Size)  // Two of its own households are to be kept apart.
  | no_table(Obstacle)               // This is what stopped it at the table where it got furthest.

pub data LeftWaiting { party: Party, reason: Reason }

// `after` is the plan as it would be, even if someone would lose their seat.
pub data Proposal { placements: List<Placement>, after: Banquet, left: List<LeftWaiting> }

pub fn propose(plan: Banquet, start: Start) -> Proposal {
  unseating = if start == :afresh { unseat(plan) } else { [] }
  cleared = preview(plan, unseating)
  var hall = Hall.new(cleared), seating = List<Placement>(), left = List<LeftWaiting>()
  for party in parties.in_turn(cleared) {
    gaining = party.rows.filter(row => cleared.households[row].waiting() > 0)
    at = hall.choose(cleared, party, gaining) catch reason {
      left.push(LeftWaiting { party, reason })
      continue
    }

    for row in gaining {
      hall.seat(at, row, cleared.households[row])
      seating.push(Placement { row, to: hall.tables[at].number })
    }
  }

  Proposal { placements: unseating + seating, after: preview(cleared, seating), left }
}

fn unseat(plan: Banquet) -> List<Placement> {
  parties.parties_of(plan)
    .filter(party => party.tables is [number] and not plan.is_pinned(number))
    .flat_map(party => party.rows.map(row => Placement { row, to: none }))
}

fn preview(plan: Banquet, proposed: [Placement]) -> Banquet {
  placements.preview(plan, proposed) catch refusal {
    panic("the arrangement doesn't fit: {refusal.message()}")
  }
}

// The tables as they fill up, in order of their numbers.
type Hall {
  tables: List<Room>,
  // For each row of the grid, its circle, and the rows that it's to be kept apart from.
  circles: List<Circle?>,
  rivals: List<List<Size>>,
  waiting_by_circle: Map<Circle, Int> = Map(),
}

fn Hall.new(plan: Banquet) -> Hall {
  var hall = Hall {
    tables: rooms.rooms_of(plan),
    circles: parties.circles_of(plan.households),
    rivals: List.filled(plan.households.size, List<Size>()),
  }

  for row, household in plan.households {
    if hall.circles[row] is some(circle) {
      hall.waiting_by_circle.get_or_insert(circle, 0) += household.waiting()
    }
  }

  for (first, second), wish in plan.wishes {
    if wish == :apart {
      hall.rivals[first].push(second)
      hall.rivals[second].push(first)
    }
  }

  hall
}

// Seats a household's waiting guests at the table in that position.
fn Hall.seat(edit self, at: Size, row: Size, household: Household) {
  if @circles[row] is some(circle) {
    @waiting_by_circle.get_or_insert(circle, 0) -= household.waiting()
  }

  @tables[at].seat_waiting(row, household)
}

// Returns the position of the party's table. `gaining` is its households that have waiting guests.
fn Hall.choose(self, plan: Banquet, party: Party, gaining: [Size]) -> Size {
  if party.tables.size > 1 { fail Reason.at_several_tables }
  own_rows = Set.of(party.rows)
  for row in gaining {
    if @rivals[row].first_where(other => own_rows.has(other)) is some(other) {
      fail Reason.at_odds(min(row, other), max(row, other))
    }
  }

  rivals = Set.of(gaining.flat_map(row => copy @rivals[row]))
  unheld = gaining.sum(row => unheld_seats(plan.households[row]))
  with_circle = party.waiting + @others_waiting(plan, party)
  var best: (Int, Int, Size)? = none, furthest = Obstacle.pinned
  for at, room in @tables {
    if party.tables is [home] and home != room.number { continue }
    if obstacle(room, party, unheld, rivals) is some(found) {
      if Int(found) > Int(furthest) { furthest = found }
      continue
    }

    kind = @kind_of(plan, room, party, with_circle)
    rank = (Int(kind), if kind.prefers_roomy { -room.free } else { room.free }, at)
    if not (best is some(earlier) and earlier < rank) { best = rank }
  }

  (_, _, at) = best else fail Reason.no_table(furthest)
  at
}

// How many guests of the party's circle are waiting, apart from its own.
fn Hall.others_waiting(self, plan: Banquet, party: Party) -> Int {
  circle = party.circle else return 0
  all = @waiting_by_circle.get(circle) else panic("every circle is counted")
  all - party.rows.filter(row => @circles[row] == circle).sum(row => plan.households[row].waiting())
}

fn obstacle(room: Room, party: Party, unheld: Int, rivals: Set<Size>) -> Obstacle? {
  if room.details.is_pinned { return :pinned }
  if party.waiting > room.free { return :too_few_seats }
  if unheld > room.spare { return :seats_held }
  if not room.details.menu.admits(party.is_vegetarian) { return :not_vegetarian }
  if room.rows.any(row => rivals.has(row)) { return :rival }
  none
}

// What a table is to a party, the best first. Within most kinds, the tightest fit is the best.
table Kind       | prefers_roomy: Bool {
  own_dishes     | false
  own_circle     | false
  own_side       | false
  empty_standard | true
  empty_halal    | true
  other          | false
}

// `with_circle` is the seats for the party and everyone else of its circle who's waiting.
fn Hall.kind_of(self, plan: Banquet, room: Room, party: Party, with_circle: Int) -> Kind {
  menu = room.details.menu
  if (menu == :halal and party.is_halal) or (menu == :vegetarian and party.is_vegetarian) {
    return :own_dishes
  }

  if party.circle is not none and room.rows.any(row => @circles[row] == party.circle) {
    return :own_circle
  }

  if with_circle <= room.free and room.rows.any(row => plan.households[row].side == party.side) {
    return :own_side
  }

  if room.rows.is_empty() and menu == :standard { return :empty_standard }
  if room.rows.is_empty() and menu == :halal { :empty_halal } else { :other }
}
