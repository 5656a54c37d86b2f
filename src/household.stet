// A household and its guests. Each guest has one `seat`, so nobody can be at two tables.
import unicode

pub const max_table_number = 999

pub type TableNumber = Int where 1 <= it <= max_table_number

// A name goes on one line of a printed list.
pub type Name = Text where is_name(it), "must be one line, and not blank"

pub fn is_name(text: Str) -> Bool {
  not unicode.trim(text).is_empty() and not text.chars.any(char => char.is_unsafe_to_print())
}

// Names look alike if they differ only by case and by the full-width forms of ASCII characters,
// which a Chinese keyboard types.
pub fn look_key(name: Str) -> Text {
  var narrowed = ""
  for char in name.chars { narrowed.push_char(narrow(char)) }
  unicode.name_key(narrowed)
}

fn narrow(char: Char) -> Char {
  match char {
    '\u{3000}' => ' '
    '！'..='～' => Char(u8(Int(char) - Int('！') + '!'))
    else => char
  }
}

pub table Side | label: Str {
  bride        | "Bride"
  groom        | "Groom"
}

pub table Reply | label: Str {
  confirmed     | "confirmed"
  awaited       | "no reply"
  declined      | "declined"
}

// What a guest needs, and also what a dish is.
pub table Diet     | label: Str         | is_vegetarian: Bool | is_halal: Bool {
  ordinary         | "ordinary"         | false               | false
  vegetarian       | "vegetarian"       | true                | false
  halal            | "halal"            | false               | true
  halal_vegetarian | "halal vegetarian" | true                | true
}

pub table diet_of(is_vegetarian: Bool, is_halal: Bool) -> Diet {
  false | false => :ordinary
  true  | false => :vegetarian
  false | true  => :halal
  true  | true  => :halal_vegetarian
}

// A halal vegetarian counts as halal and as vegetarian when a table is chosen for them, though they
// need a meal of their own at either.
pub fn Diet.counts_as(self, other: Diet) -> Bool {
  self == other or (self == :halal_vegetarian and other != :ordinary)
}

pub data Guest { diet: Diet = :ordinary, is_child: Bool = false, seat: TableNumber? = none }

pub type Guests = List<Guest> where it.size > 0, "can't be empty"

pub data Household {
  name: Name,
  side: Side,
  reply: Reply = :confirmed,
  // The relatives or friends that they know, such as "Mum's cousins".
  circle: Name? = none,
  guests: Guests,
}

pub fn Household.seated_at(self, number: TableNumber) -> Size {
  // Many claims count by this function, so it has one of its own.
  claim result == @guests.filter(guest => guest.seat is some(seat) and seat == number).size

  @guests.count(guest => guest.seat == some(number))
}

// Only a guest who has confirmed waits for a seat.
pub fn Household.waiting(self) -> Size {
  if @reply == :confirmed { @guests.count(guest => guest.seat is none) } else { 0 }
}

// The seats that the household has at a table, and those that its waiting guests need to join them.
pub fn Household.seats_needed_at(self, number: TableNumber) -> Int {
  claim result
    == if @guests.any(guest => guest.seat == some(number)) {
      @guests.count(
        guest => guest.seat == some(number) or (guest.seat is none and @reply == :confirmed)
      )
    } else {
      0
    }

  seated = @seated_at(number)
  if seated > 0 { seated + @waiting() } else { 0 }
}

// Returns how many of the household sit at each table that has any of them.
pub fn Household.counts_by_table(self) -> Map<TableNumber, Int> {
  claim every number: TableNumber { (result.get(number) else 0) == @seated_at(number) }
  claim every _, count in result { count > 0 }
  claim if @reply == :confirmed { result.values().sum() + @waiting() == @guests.size }

  var counts = Map<TableNumber, Int>()
  for guest in @guests {
    if guest.seat is some(number) { counts.increment(number) }
  }

  counts
}

// Says where the household is, such as "5", or "5 (3), 6 (1), WAITING (2)" if it's in several
// places.
pub fn Household.describe_seats(self) -> Text {
  var parts = @counts_by_table()
    .map((number, count) => (number, count))
    .sorted()
    .map(((number, count)) => ("{number}", count))
  if @waiting() > 0 { parts.push(("WAITING", @waiting())) }
  if parts is [(place, _)] { return place }
  parts.map(((place, count)) => "{place} ({count})").join(", ")
}

pub fn Household.is_split(self) -> Bool { @counts_by_table().size > 1 }

pub fn Household.is_partly_seated(self) -> Bool { 0 < @waiting() < @guests.size }

pub data TooFewGuests { available: Size }

// Seats guests who are waiting, or sends some back to wait, until `count` are at that table. Those
// whose diet is the table's `menu` are the first to sit down and the last to leave, and next are
// those whose diet counts as that.
pub fn Household.set_count(edit self, number: TableNumber, count: Size, menu: Diet) {
  claim fails
    == (count > (old @guests).count(guest => guest.seat is none) + (old self).seated_at(number))
  claim if succeeds { @seated_at(number) == count }
  claim is_reseated_at(old @guests, @guests, number)
  claim self == Household { ..old self, guests: @guests }

  // A higher count sends nobody away, and a lower one seats nobody.
  claim if count >= (old self).seated_at(number) { nobody_leaves(old @guests, @guests) }
  claim if count <= (old self).seated_at(number) { nobody_leaves(@guests, old @guests) }

  available = @seated_at(number) + @guests.count(guest => guest.seat is none)
  if count > available { fail TooFewGuests { available } }

  while @seated_at(number) < count {
    invariant @guests == old @guests or (old self).seated_at(number) < @seated_at(number) <= count

    next = @guests.find_where(guest => guest.seat is none and guest.diet == menu)
      else @guests.find_where(guest => guest.seat is none and guest.diet.counts_as(menu))
      else @guests.find_where(guest => guest.seat is none)
      else panic("enough guests are waiting")
    @guests[next].seat = number
  }

  while @seated_at(number) > count {
    invariant if count >= (old self).seated_at(number) {
      nobody_leaves(old @guests, @guests) and @seated_at(number) == count
    }

    next = @guests.find_last_where(
      guest => guest.seat == some(number) and not guest.diet.counts_as(menu)
    )
      else @guests.find_last_where(guest => guest.seat == some(number) and guest.diet != menu)
      else @guests.find_last_where(guest => guest.seat == some(number))
      else panic("someone is at the table")
    @guests[next].seat = none
  }
}

// The guests are the same people, and any who moved went between this table and the waiting list.
pub spec fn is_reseated_at(before: [Guest], after: [Guest], number: TableNumber) -> Bool {
  after.size == before.size and every i in 0..before.size {
    after[i] == Guest { ..before[i], seat: after[i].seat }
      and if before[i].seat is none or before[i].seat == some(number) {
        after[i].seat is none or after[i].seat == some(number)
      } else {
        after[i].seat == before[i].seat
      }
  }
}

// Whoever had a seat still has it.
pub spec fn nobody_leaves(before: [Guest], after: [Guest]) -> Bool {
  after.size == before.size
    and every i in 0..before.size { before[i].seat is none or after[i].seat == before[i].seat }
}

// Those at either table go to the other.
pub fn Household.swap_tables(edit self, one: TableNumber, other: TableNumber) {
  claim has_swapped_seats(old self, self, one, other)

  for edit guest in @guests {
    if guest.seat == some(one) {
      guest.seat = other
    } else if guest.seat == some(other) {
      guest.seat = one
    }
  }
}

// It's the same household, and only the guests at those two tables have moved.
pub spec fn has_swapped_seats(
  before: Household,
  after: Household,
  one: TableNumber,
  other: TableNumber,
) -> Bool {
  after == Household { ..before, guests: after.guests }
    and after.guests.size == before.guests.size
    and every at, guest in before.guests {
      after.guests[at] == Guest { ..guest, seat: swapped_seat(guest.seat, one, other) }
    }
}

pub spec fn swapped_seat(seat: TableNumber?, one: TableNumber, other: TableNumber) -> TableNumber? {
  number = seat else return none
  swapped(number, one, other)
}

pub spec fn swapped(number: TableNumber, one: TableNumber, other: TableNumber) -> TableNumber {
  if number == one { other } else if number == other { one } else { number }
}

// Only those who've confirmed have seats, so any other reply gives them up.
pub fn Household.set_reply(edit self, reply: Reply) {
  claim self == Household { ..old self, reply, guests: @guests }

  // They're the same people, with the same diets. If they're still coming, they keep their seats.
  claim @guests.size == (old @guests).size and every i, guest in old @guests {
    @guests[i] == if reply == :confirmed { guest } else { Guest { ..guest, seat: none } }
  }

  @reply = reply
  if reply != :confirmed {
    for edit guest in @guests { guest.seat = none }
  }
}
