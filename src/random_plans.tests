// Draws a plan with any menus, pins, prices, replies and wishes.
import random { Rng }
import ./banquet { Banquet, Menu, Refusal, Seats, Table, Wish }
import ./household { Diet, Guest, Household, Name, Reply, Side, TableNumber }
import ./prices { Prices, Ringgit }

// A few small tables, where most guests have a seat and every diet is common.
pub fn mostly_seated(seed: u64) -> Banquet {
  draw_plan(seed, Variety {
    table_counts: [5],
    seats: [1, 2, 3, 4, 5, 6, 7, 8, 9, 10],
    menus: [:standard, :vegetarian, :halal],
    pinned: 1.0 / 5.0,
    max_households: 13,
    max_guests: 3,
    circles: [none],
    shares_seated: [1.0],
    usual_diets: [:ordinary, :vegetarian, :halal, :halal_vegetarian],
    own_diet: 1.0 / 4.0,
    own_seat: 1.0 / 4.0,
    own_seat_is_none: 1.0 / 6.0,
  })
}

// More and larger tables, with circles, fewer special diets, and any share of the guests waiting.
pub fn to_arrange(seed: u64) -> Banquet {
  draw_plan(seed, Variety {
    table_counts: [1, 2, 3, 4, 5, 6, 7],
    seats: [2, 4, 6, 8, 10, 12],
    menus: List.filled(4, Menu.standard) + [:vegetarian, :halal],
    pinned: 1.0 / 8.0,
    max_households: 17,
    max_guests: 4,
    circles: ["Office", "OFFICE", "Cousins", "ｃｏｕｓｉｎｓ", "同学", none, none, none],
    shares_seated: [0.0, 0.2, 0.4, 0.6, 0.8],
    usual_diets: List.filled(5, Diet.ordinary) + [:vegetarian, :halal, :halal_vegetarian],
    own_diet: 1.0 / 6.0,
    own_seat: 1.0 / 5.0,
    own_seat_is_none: 2.0 / 3.0,
  })
}

type Chance = F64

// Each item of a list is as likely to be drawn as any other.
data Variety {
  table_counts: List<Size>,
  seats: List<Seats>,
  menus: List<Menu>,
  pinned: Chance,
  max_households: Size,
  max_guests: Size,
  circles: List<Name?>,
  // A plan draws one of these, as the chance that each of its confirmed households has seats.
  shares_seated: List<Chance>,
  // A guest has their household's usual diet and table, unless they draw their own.
  usual_diets: List<Diet>,
  own_diet: Chance,
  own_seat: Chance,
  own_seat_is_none: Chance,
}

const table_numbers: List<TableNumber> = [12, 1, 999, 2, 5, 7, 3]

fn pick<T: Copy>(edit rng: Rng, items: [T]) -> T { items[rng.below(items.size)] }

fn draw_plan(seed: u64, variety: Variety) -> Banquet {
  var rng = random.new(seed), plan = Banquet.empty()
  numbers = table_numbers[..pick(edit rng, variety.table_counts)]
  for number in numbers {
    (seats, menu) = (pick(edit rng, variety.seats), pick(edit rng, variety.menus))
    plan.put_table(number, Table { seats, menu, is_pinned: rng.chance(variety.pinned) })
  }

  share_seated = pick(edit rng, variety.shares_seated)
  for index in 0..rng.between(0, variety.max_households) {
    reply = if rng.below(6) == 0 { pick(edit rng, Reply.all) } else { Reply.confirmed }
    has_seats = reply == :confirmed and rng.chance(share_seated)
    household = Household {
      name: "Family {index}",
      side: pick(edit rng, Side.all),
      reply,
      circle: pick(edit rng, variety.circles),
      guests: draw_guests(edit rng, variety, numbers, has_seats),
    }

    plan.add_household(household) catch Refusal.overfull(_, _, _) {}
  }

  count = plan.households.size
  for _ in 0..rng.between(0, count) {
    (one, other) = (rng.below(count), rng.below(count))
    if one != other { plan.set_wish(one, other, pick(edit rng, Wish.all)) }
  }

  plan.prices = draw_prices(edit rng)
  plan
}

fn draw_guests(
  edit rng: Rng,
  variety: Variety,
  numbers: [TableNumber],
  has_seats: Bool,
) -> List<Guest> {
  (usual_seat, usual_diet) = (pick(edit rng, numbers), pick(edit rng, variety.usual_diets))
  var guests = List<Guest>()
  for _ in 0..rng.between(1, variety.max_guests) {
    own_seat = if rng.chance(variety.own_seat_is_none) { none } else { rng.choice(numbers) }
    seat = if rng.chance(variety.own_seat) { own_seat } else { some(usual_seat) }
    guests.push(Guest {
      diet: if rng.chance(variety.own_diet) { pick(edit rng, Diet.all) } else { usual_diet },
      is_child: rng.below(4) == 0,
      seat: if has_seats { seat } else { none },
    })
  }

  guests
}

fn draw_prices(edit rng: Rng) -> Prices {
  Prices {
    standard_table: Ringgit.units(rng.below(300_000)),
    vegetarian_table: Ringgit.units(rng.below(300_000)),
    halal_table: Ringgit.units(rng.below(300_000)),
    vegetarian_plate: Ringgit.units(rng.below(100_000)),
    halal_plate: Ringgit.units(rng.below(100_000)),
    min_tables: rng.below(7),
  }
}
