import ./samples { plan_of }

test "a plan reads back as it was" {
  var plan = plan_of(["1 2v 3hc -vh", "-"])
  plan.put_table(88, Table { name: "同事 \"A\"", seats: 12, menu: :halal })
  plan.prices.halal_plate = 99.95
  plan.set_wish(1, 0, :apart)
  plan.put_household(1, Household { ..plan.households[1], circle: "ｃｏｕｓｉｎｓ" })
  expect decode(encode(plan)) == plan
}

test "a file that breaks a rule is refused" {
  (good, bad, reason) = each(
    (`"seats": 10`, `"seats": 1`, "Table 2 would have 2 guests in 1 seat."),
    (`"seat": 2`, `"seat": 40`, "There's no table 40."),
    (`"confirmed"`, `"declined"`, "can't be seated"),
    (`"name": "B"`, `"name": "A"`, "already a household"),
    (`"name": "B"`, `"name": "B\u001b"`, "must be one line"),
    (`"second": "B"`, `"second": "Z"`, "Z, who isn't a household"),
    (`"second": "B"`, `"second": "A"`, "names A twice"),
    (`"halal"`, `"kosher"`, "diet"),
    (`"diet"`, `"deit"`, "deit"),
    ("      3,", "      2,", "tables"),
  )
  var plan = plan_of(["2 2h", "-"])
  plan.set_wish(0, 1, :together)
  contents = encode(plan).replace(good, bad)
  message = {
    _ = decode(contents)
    "accepted"
  } catch e {
    e.reason
  }

  expect message.contains(reason)
}

test "a file with opposite wishes about one pair of households is refused" {
  contents = `{"tables": [], "households": [`
    + `{"name": "A", "side": "bride", "guests": [{}]}, {"name": "B", "side": "bride", "guests": [{}]}], `
    + `"wishes": [{"first": "A", "second": "B", "wish": "apart"}, `
    + `{"first": "B", "second": "A", "wish": "together"}]}`
  expect decode(contents) fails Unreadable {
    reason: "B and A are to be kept both together and apart.",
  }
}

test "every wish in a file is kept, and it's refused only if that's impossible" (
  drawn: [(u8, Wish); 3],
) {
  plan = plan_of(["-", "-", "-"])
  pairs = [(0, 1), (1, 0), (0, 2), (2, 0), (1, 2), (2, 1)]
  wanted = drawn.map(((choice, wish)) => (pairs[choice % pairs.size], wish))
  wishes = wanted.map(((pair, wish)) => {
    SavedWish { first: plan.households[pair.0].name, second: plan.households[pair.1].name, wish }
  })

  contents = json.encode(Saved { tables: plan.tables, households: plan.households, wishes })
  loaded = decode(contents) catch _ {
    expect wanted.any(((pair, wish)) => {
      wish == :apart
        and (wanted.has((pair, :together)) or wanted.has(((pair.1, pair.0), :together)))
    })

    return
  }

  for (pair, wish) in wanted { expect loaded.wish_between(pair.0, pair.1) == wish }
}

const demo: [u8] = embed "../demo/plan.json"

test "the demo opens, with what it leaves out filled in" {
  plan = decode(demo)
  expect plan.households.size == 16 and plan.is_pinned(1) and plan.prices == Prices {}
  expect plan.households.all(household => household.circle is none)
}
