// The plan as JSON. A file may have been edited by hand, so what's read is entered into a new plan
// by the same calls that the keys use, and is refused for the same reasons.
import json { Json }
import ./banquet { Banquet, Refusal, Table }
import ./household { Household, TableNumber }
import ./prices { Prices }

data Saved {
  tables: Map<TableNumber, Table>,
  households: List<Household>,
  prices: Prices = Prices {},
}

Saved is Json { is_saved = true }

pub data Unreadable { reason: Text }

pub fn encode(plan: Banquet) -> Text {
  saved = Saved { tables: plan.tables, households: plan.households, prices: plan.prices }
  json.pretty(json.encode(saved)) + "\n"
}

pub fn decode(contents: [u8]) -> Banquet {
  rebuild(json.decode_saved<Saved>(contents)) catch e {
    fail Unreadable {
      reason: match e {
        json.Error(problem) if problem.path.is_empty() => "{problem}"
        json.Error(problem) => "{problem.path} {problem.reason}"
        Refusal(refusal) => refusal.message()
      },
    }
  }
}

fn rebuild(saved: Saved) -> Banquet {
  var plan = Banquet.empty()
  plan.prices = saved.prices
  for number, details in saved.tables { plan.put_table(number, details) }
  for party in saved.households { plan.add_household(party) }
  plan
}
