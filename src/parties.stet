// Households that an arrangement seats as one, and the order in which they choose their tables.
import graph { Graph }
import ./banquet { Banquet }
import ./household { Household, Side, TableNumber, look_key }

// The row where a circle first appears in the grid.
pub type Circle = Size

// Confirmed households that are joined by together wishes, directly or through each other.
pub data Party {
  rows: List<Size>,
  // These two are those of its first household.
  circle: Circle?,
  side: Side,
  // The tables that it sits at.
  tables: List<TableNumber>,
  // How many are waiting, and whether those are all halal, or all vegetarian.
  waiting: Size,
  is_halal: Bool,
  is_vegetarian: Bool,
}

// Returns the circle of each row of the grid.
pub fn circles_of(households: [Household]) -> List<Circle?> {
  var first_rows = Map<Text, Circle>(), circles = List<Circle?>()
  for row, household in households {
    circles.push(household.circle.map(name => first_rows.get_or_insert(look_key(name), row)))
  }

  circles
}

// Returns every party, in grid order.
pub fn parties_of(plan: Banquet) -> List<Party> {
  var links = List<(Int, Int)>()
  for (first, second), wish in plan.wishes {
    if wish == :together and is_confirmed(plan, first) and is_confirmed(plan, second) {
      links.push((first, second))
    }
  }

  joined = Graph.from_edges(plan.households.size, links) else panic("a wish's households exist")
  labels = joined.connected_components().labels
  circles = circles_of(plan.households)
  List
    .filled_by(plan.households.size, row => Size(row))
    .filter(row => is_confirmed(plan, row))
    .group_by(row => labels[row])
    .map((_, rows) => party_of(plan, rows, circles[rows[0]]))
}

fn is_confirmed(plan: Banquet, row: Size) -> Bool { plan.households[row].reply == :confirmed }

fn party_of(plan: Banquet, rows: [Size], circle: Circle?) -> Party {
  guests = rows.flat_map(row => copy plan.households[row].guests)
  waiting = guests.filter(guest => guest.seat is none)
  Party {
    rows: copy rows,
    circle,
    side: plan.households[rows[0]].side,
    tables: Set.of(guests.filter_map(guest => guest.seat)).keys().sorted(),
    waiting: waiting.size,
    is_halal: waiting.all(guest => guest.diet.is_halal),
    is_vegetarian: waiting.all(guest => guest.diet.is_vegetarian),
  }
}

// Returns the parties that have waiting guests, in the order of their turns.
pub fn in_turn(plan: Banquet) -> List<Party> {
  parties_of(plan)
    .filter(party => party.waiting > 0)
    .sorted_by(party => (party.round(), -party.waiting, party.rows[0]))
}

// Lower rounds go first. Each circle has one of its own.
fn Party.round(self) -> (Int, Circle) {
  if not @tables.is_empty() { return (1, 0) }
  if @is_halal or @is_vegetarian { return (2, 0) }
  if @circle is some(circle) { (3, circle) } else { (4, 0) }
}
