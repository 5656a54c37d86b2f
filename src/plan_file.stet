// The plan as JSON. A file may have been edited by hand, so what's read is entered into a new plan
// by the same calls that the keys use, and is refused for the same reasons, except that its names
// may look alike.
import json { Json }
import ./banquet { Banquet, Refusal, Table, Wish }
import ./household { Household, TableNumber }
import ./prices { Prices }

data Saved {
  tables: Map<TableNumber, Table>,
  households: List<Household>,
  wishes: List<SavedWish> = [],
  prices: Prices = Prices {},
}

Saved is Json { is_saved = true }

// This has names and not positions, so that it stays right if the households are reordered by hand.
data SavedWish { first: Text, second: Text, wish: Wish }

pub data Unreadable { reason: Text }

pub fn encode(plan: Banquet) -> Text {
  wishes = plan.wishes.map((pair, wish) => {
    SavedWish { first: plan.households[pair.0].name, second: plan.households[pair.1].name, wish }
  })

  saved = Saved { tables: plan.tables, households: plan.households, wishes, prices: plan.prices }
  json.pretty(json.encode(saved)) + "\n"
}

pub fn decode(contents: [u8]) -> Banquet {
  rebuild(json.decode_saved<Saved>(contents)) catch e {
    fail Unreadable {
      reason: match e {
        json.Error(problem) if problem.path.is_empty() => "{problem}"
        json.Error(problem) => "{problem.path} {problem.reason}"
        Unreadable(problem) => problem.reason
        Refusal(refusal) => refusal.message()
      },
    }
  }
}

fn rebuild(saved: Saved) -> Banquet {
  var plan = Banquet.empty()
  plan.prices = saved.prices
  for number, details in saved.tables { plan.put_table(number, details) }
  for household in saved.households { plan.restore_household(household) }
  for each in saved.wishes {
    (first, second) = (position_of(plan, each.first), position_of(plan, each.second))
    if first == second {
      fail Unreadable { reason: "A wish names {each.first} twice." }
    }

    if plan.wish_between(first, second) is some(earlier) and earlier != each.wish {
      fail Unreadable {
        reason: "{each.first} and {each.second} are to be kept both together and apart.",
      }
    }

    plan.set_wish(first, second, each.wish)
  }

  plan
}

fn position_of(plan: Banquet, name: Str) -> Size {
  plan.households.find_where(household => household.name == name)
    else fail Unreadable { reason: "A wish names {name}, who isn't a household." }
}
