// Short ways to write a plan in a test.
import ./banquet { Banquet, Table }
import ./household { Diet, Guest, Household, TableNumber }

// `guests` has a word for each guest: a table's number or - for none, then v for vegetarian, h for
// halal and c for a child. So "2 2vc -" is an adult and a vegetarian child at table 2, and an adult
// who's waiting.
pub fn party(name: Str, guests: Str) -> Household {
  Household { name, side: :bride, guests: guests.words().map(word => guest(word)) }
}

fn guest(word: Str) -> Guest {
  diet: Diet = match (word.has('v'), word.has('h')) {
    (false, false) => :ordinary
    (true, false) => :vegetarian
    (false, true) => :halal
    (true, true) => :halal_vegetarian
  }

  number = word.trim_suffix("c").trim_suffix("h").trim_suffix("v").to_int()
  Guest { diet, is_child: word.has('c'), seat: number.map(n => TableNumber(n)) }
}

// A new plan, whose table 1 is pinned, with a household for each item. They're called A, B, C….
pub fn plan_of(households: [Str]) -> Banquet {
  var plan = Banquet.new()
  for index, guests in households { plan.add_household(party("{Char(u8(65 + index))}", guests)) }
  plan
}
