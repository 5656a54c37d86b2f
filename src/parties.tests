import ./samples { plan_of, with_circles }

fn turns(plan: Banquet) -> List<List<Size>> { in_turn(plan).map(party => party.rows) }

test "circles that differ only by case or width are the same, and having none isn't one" {
  plan = with_circles(plan_of(["-", "-", "-", "-"]), ["", "Cousins", "Office", "ｃｏｕｓｉｎｓ"])
  expect circles_of(plan.households) == [none, 1, 2, 1]
}

test "together wishes join households through each other, but only those who have confirmed" {
  var plan = plan_of(["-", "-", "-", "-", "-"])
  plan.put_household(3, Household { ..plan.households[3], reply: each(:awaited, :declined) })
  for (one, other) in [(4, 2), (4, 0), (3, 0), (3, 1)] { plan.set_wish(one, other, :together) }
  plan.set_wish(0, 1, :apart)
  expect parties_of(plan).map(party => party.rows) == [[0, 2, 4], [1]]
}

test "a party has its first household's circle and side, and its waiting guests' diet" {
  var plan = with_circles(plan_of(["3 -h", "2 -vh 3"]), ["", "Office"])
  plan.put_household(1, Household { ..plan.households[1], side: :groom })
  plan.set_wish(1, 0, :together)
  expect parties_of(plan) == [
    Party {
      rows: [0, 1],
      circle: none,
      side: :bride,
      tables: [2, 3],
      waiting: 2,
      is_halal: true,
      is_vegetarian: false,
    },
  ]
}

test "the seated go first, then special diets, then circles, then the rest" {
  plan = plan_of(["- - - -", "- - -", "-v", "-h -h", "2 -", "3", "-v -h"])
  expect turns(with_circles(plan, ["", "Office", "Office"])) == [[4], [3], [2], [1], [0], [6]]
}

test "circles go as they first appear in the grid, and within one the most waiting go first" {
  plan = plan_of(["2", "- - -", "-", "- -", "-"])
  expect turns(with_circles(plan, ["Office", "Cousins", "Office", "office", "Office"]))
    == [[3], [2], [4], [1]]
}
