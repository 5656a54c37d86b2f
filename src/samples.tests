// Short ways to write a plan in a test.
import random
import ./banquet { Banquet, Menu, Refusal, Table, Wish }
import ./household { Diet, Guest, Household, Name, Reply, Side, TableNumber }
import ./prices { Prices, Ringgit }

// `guests` has a word for each guest: a table's number or - for none, then v for vegetarian, h for
// halal and c for a child. So "2 2vc -" is an adult and a vegetarian child at table 2, and an adult
// who's waiting. A count and @ repeat a word, so "6@2 3@-h" is six guests at table 2, and three
// halal ones who are waiting.
pub fn household_of(
  name: Str,
  guests: Str,
  circle: Name? = none,
  side: Side = :bride,
  reply: Reply = :confirmed,
) -> Household {
  Household {
    name,
    side,
    reply,
    circle,
    guests: guests.words().list().flat_map(word => guests_for(word)),
  }
}

fn guests_for(word: Str) -> List<Guest> {
  (count, some(repeated)) = word.cut('@') else return [guest(word)]
  List.filled(count.to_int() else panic("{count} isn't a count"), guest(repeated))
}

expect household_of("Tan", "2@3vc 0@4 2@-") == household_of("Tan", "3vc 3vc - -")

fn guest(word: Str) -> Guest {
  diet: Diet = match (word.has('v'), word.has('h')) {
    (false, false) => :ordinary
    (true, false) => :vegetarian
    (false, true) => :halal
    (true, true) => :halal_vegetarian
  }

  number = word.trim_suffix("c").trim_suffix("h").trim_suffix("v").to_int()
  Guest { diet, is_child: word.has('c'), seat: number.map(n => TableNumber(n)) }
}

// A new plan, whose table 1 is pinned, with a household for each item. They're called A, B, C….
pub fn plan_of(households: [Str]) -> Banquet {
  var plan = Banquet.new()
  for index, guests in households {
    plan.add_household(household_of("{Char(u8(65 + index))}", guests))
  }

  plan
}

// A new plan with these households, and only the tables up to `last_table`.
pub fn plan_with(households: [Household], last_table: TableNumber = 10) -> Banquet {
  var plan = Banquet.new()
  for number in last_table + 1..=10 { plan.remove_table(number) }
  for household in households { plan.add_household(household) }
  plan
}

// Gives the first households these circles, where "" is none.
pub fn with_circles(take plan: Banquet, circles: [Str]) -> Banquet {
  var changed = plan
  for row, circle in circles {
    if circle != "" {
      changed.put_household(row, Household { ..changed.households[row], circle })
    }
  }

  changed
}

// A plan of a few small tables, with any menus, pins, prices, replies and wishes.
pub fn random_plan(seed: u64) -> Banquet {
  var rng = random.new(seed), plan = Banquet.empty()
  numbers: List<TableNumber> = [12, 1, 999, 2, 5]
  for number in numbers {
    menu = Menu.all[rng.below(3)]
    plan.put_table(number, Table { seats: 1 + rng.below(10), menu, is_pinned: rng.below(5) == 0 })
  }

  for index in 0..rng.below(14) {
    reply = if rng.below(6) == 0 { Reply.all[rng.below(3)] } else { Reply.confirmed }
    (usual_seat, usual_diet) = (rng.choice(numbers) else 1, Diet.all[rng.below(4)])
    var guests = List<Guest>()
    for _ in 0..=rng.below(3) {
      // One position is past the end, for a guest who's waiting.
      seat = if rng.below(4) == 0 { numbers.get(rng.below(6)) } else { some(usual_seat) }
      guests.push(Guest {
        diet: if rng.below(4) == 0 { Diet.all[rng.below(4)] } else { usual_diet },
        is_child: rng.below(4) == 0,
        seat: if reply == :confirmed { seat } else { none },
      })
    }

    household = Household { name: "Family {index}", side: Side.all[rng.below(2)], reply, guests }
    plan.add_household(household) catch Refusal.overfull(_, _, _) {}
  }

  count = plan.households.size
  for _ in 0..rng.below(count + 1) {
    (one, other) = (rng.below(count), rng.below(count))
    if one != other { plan.set_wish(one, other, Wish.all[rng.below(2)]) }
  }

  plan.prices = Prices {
    standard_table: Ringgit.units(rng.below(300_000)),
    vegetarian_table: Ringgit.units(rng.below(300_000)),
    halal_table: Ringgit.units(rng.below(300_000)),
    vegetarian_plate: Ringgit.units(rng.below(100_000)),
    halal_plate: Ringgit.units(rng.below(100_000)),
    min_tables: rng.below(7),
  }

  plan
}

// Like `random_plan`, but with circles, more and larger tables, and any share of the guests
// waiting.
pub fn random_plan_to_arrange(seed: u64) -> Banquet {
  var rng = random.new(seed), plan = Banquet.empty()
  numbers: List<TableNumber> = [12, 1, 999, 2, 5, 7, 3][..1 + rng.below(7)].map(n => TableNumber(n))
  for number in numbers {
    menu = if rng.below(2) == 0 { Menu.standard } else { Menu.all[rng.below(3)] }
    plan.put_table(number, Table {
      seats: 2 + 2 * rng.below(6),
      menu,
      is_pinned: rng.below(8) == 0,
    })
  }

  circles: List<Name> = ["Office", "OFFICE", "Cousins", "ｃｏｕｓｉｎｓ", "同学"]
  share_seated = rng.below(5)
  for index in 0..rng.below(18) {
    reply = if rng.below(6) == 0 { Reply.all[rng.below(3)] } else { Reply.confirmed }
    has_seats = reply == :confirmed and rng.below(5) < share_seated
    (usual_seat, usual_diet) = (rng.choice(numbers), Diet.all[rng.below(2) * rng.below(4)])
    var guests = List<Guest>()
    for _ in 0..=rng.below(4) {
      seat = if rng.below(5) == 0 { numbers.get(rng.below(3 * numbers.size)) } else { usual_seat }
      guests.push(Guest {
        diet: if rng.below(6) == 0 { Diet.all[rng.below(4)] } else { usual_diet },
        is_child: rng.below(4) == 0,
        seat: if has_seats { seat } else { none },
      })
    }

    (side, circle) = (Side.all[rng.below(2)], circles.get(rng.below(8)))
    plan.add_household(Household {
      name: "Family {index}",
      side,
      reply,
      circle,
      guests,
    }) catch Refusal.overfull(_, _, _) {}
  }

  count = plan.households.size
  for _ in 0..rng.below(count + 1) {
    (one, other) = (rng.below(count), rng.below(count))
    if one != other { plan.set_wish(one, other, Wish.all[rng.below(2)]) }
  }

  plan
}
