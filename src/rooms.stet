// How much room each table has left. Both the search for moves and an arrangement start from this.
import ./banquet { Banquet, Table, headcount, seats_needed }
import ./household { Household, TableNumber }

pub data Room {
  number: TableNumber,
  details: Table,
  free: Int,
  // What's left of the free seats once its households' waiting guests have theirs. It may be
  // negative.
  spare: Int,
  // The households that have anyone there.
  rows: List<Size> = [],
}

// Returns the room at every table, in order of their numbers.
pub fn rooms_of(plan: Banquet) -> List<Room> {
  claim result.all_distinct(room => room.number) and every room in result { is_room(plan, room) }

  var by_number = Map<TableNumber, Room>()
  for number, details in plan.tables {
    invariant every key, room in by_number { room.number == key and is_room_so_far(plan, room, 0) }

    by_number[number] = Room { number, details, free: details.seats, spare: details.seats }
  }

  for row, household in plan.households {
    invariant every key, room in by_number {
      room.number == key and is_room_so_far(plan, room, row)
    }

    counts = household.counts_by_table()
    for number, count in counts {
      invariant every key, room in by_number {
        done = if counts.has(key) and not _rest.has(key) { row + 1 } else { row }
        room.number == key and is_room_so_far(plan, room, done)
      }

      edit room = by_number.get(number) else panic("whoever has a seat has a table")
      room.free -= count
      room.spare -= household.seats_needed_at(number)
      room.rows.push(row)
    }
  }

  prove every number, room in by_number { room.number == number and is_room(plan, room) }
  prove by_number.values().all_distinct(room => room.number)
  by_number.values().sorted_by(room => room.number)
}

// Counts the waiting guests of a household that sits nowhere else as seated here.
pub fn Room.seat_waiting(edit self, row: Size, household: Household) {
  @free -= household.waiting()
  @spare -= unheld_seats(household)
  @rows.push_unique(row)
}

// A household that has someone at the table already has seats held there for the rest.
pub fn unheld_seats(household: Household) -> Int {
  if household.is_partly_seated() { 0 } else { household.waiting() }
}

pub spec fn is_room(plan: Banquet, room: Room) -> Bool {
  is_room_so_far(plan, room, plan.households.size)
}

// It's one of the plan's tables, and its seats and rows are right for the first `done` households.
spec fn is_room_so_far(plan: Banquet, room: Room, done: Int) -> Bool {
  0 <= done <= plan.households.size
    and plan.tables.get(room.number) == some(room.details)
    and room.free == room.details.seats - headcount(plan.households[..done], room.number)
    and room.spare == room.details.seats - seats_needed(plan.households[..done], room.number)
    and every row in 0..done {
      plan.households[row].seated_at(room.number) == 0 or room.rows.has(row)
    }
}
