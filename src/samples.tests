// Short ways to write a plan in a test.
import ./banquet { Banquet, Table }
import ./household { Diet, Guest, Household, Name, Reply, Side, TableNumber }

// `guests` has a word for each guest: a table's number or - for none, then v for vegetarian, h for
// halal and c for a child. So "2 2vc -" is an adult and a vegetarian child at table 2, and an adult
// who's waiting. A count and @ repeat a word, so "6@2 3@-h" is six guests at table 2, and three
// halal ones who are waiting.
pub fn household_of(
  name: Str,
  guests: Str,
  circle: Name? = none,
  side: Side = :bride,
  reply: Reply = :confirmed,
) -> Household {
  Household {
    name,
    side,
    reply,
    circle,
    guests: guests.words().list().flat_map(word => guests_for(word)),
  }
}

fn guests_for(word: Str) -> List<Guest> {
  (count, some(repeated)) = word.cut('@') else return [guest(word)]
  List.filled(count.to_int() else panic("{count} isn't a count"), guest(repeated))
}

expect household_of("Tan", "2@3vc 0@4 2@-") == household_of("Tan", "3vc 3vc - -")

fn guest(word: Str) -> Guest {
  diet: Diet = match (word.has('v'), word.has('h')) {
    (false, false) => :ordinary
    (true, false) => :vegetarian
    (false, true) => :halal
    (true, true) => :halal_vegetarian
  }

  number = word.trim_suffix("c").trim_suffix("h").trim_suffix("v").to_int()
  Guest { diet, is_child: word.has('c'), seat: number.map(n => TableNumber(n)) }
}

// A new plan, whose table 1 is pinned, with a household for each item. They're called A, B, C….
pub fn plan_of(households: [Str]) -> Banquet {
  var plan = Banquet.new()
  for index, guests in households {
    plan.add_household(household_of("{Char(u8(65 + index))}", guests))
  }

  plan
}

// A new plan with these households, and only the tables up to `last_table`.
pub fn plan_with(households: [Household], last_table: TableNumber = 10) -> Banquet {
  var plan = Banquet.new()
  for number in last_table + 1..=10 { plan.remove_table(number) }
  for household in households { plan.add_household(household) }
  plan
}

// Gives the first households these circles, where "" is none.
pub fn with_circles(take plan: Banquet, circles: [Str]) -> Banquet {
  var changed = plan
  for row, circle in circles {
    if circle != "" {
      changed.put_household(row, Household { ..changed.households[row], circle })
    }
  }

  changed
}

// Nobody is seated yet. Two circles take turns in the grid, and the last household hasn't replied.
pub fn cousins_and_colleagues(last_table: TableNumber = 10) -> Banquet {
  households = [
    household_of("Tan", "4@-", circle: "Cousins"),
    household_of("Lim", "5@-", circle: "Office"),
    household_of("Ong", "3@-", circle: "ｃｏｕｓｉｎｓ"),
    household_of("Lee", "3@-", circle: "Office"),
    household_of("Ng", "2@-"),
    household_of("Goh", "2@-", side: :groom),
    household_of("Yap", "2@-", circle: "Office", reply: :awaited),
  ]
  plan_with(households, last_table)
}

// Nobody is seated yet. Table 5 is halal, and table 6 is vegetarian.
pub fn halal_and_vegetarian_tables() -> Banquet {
  var plan = plan_with([
    household_of("Tan", "6@-"),
    household_of("Aziz", "4@-h"),
    household_of("Devi", "3@-v"),
    household_of("Siti", "3@-h"),
    household_of("Lim", "3@-"),
  ])
  plan.put_table(5, Table { menu: :halal })
  plan.put_table(6, Table { menu: :vegetarian })
  plan
}

// Four households are partly seated, and only Tan's table can take the rest of them.
pub fn waiting_relatives() -> Banquet {
  plan_with([
    household_of("Gong", "2@1 -"),
    household_of("Tan", "6@2 2@-"),
    household_of("Lim", "8@3 3@-"),
    household_of("Ong", "2@-"),
    household_of("Lee", "2@-"),
    household_of("Ng", "4 5 -"),
  ])
}
