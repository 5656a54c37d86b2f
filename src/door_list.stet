// The list for the people at the door: every confirmed household by name, and where it sits.
import unicode
import ./banquet { Banquet }
import ./household { Household }
import ./kitchen { special_diets }

fn expected_households(plan: Banquet) -> List<Household> {
  // Each confirmed household is listed once, and no other is.
  claim is_permutation(result, plan.households.filter(party => party.reply == :confirmed))

  plan.households
    .filter(party => party.reply == :confirmed)
    .sorted_by(party => unicode.name_key(party.name))
}

pub fn text(plan: Banquet) -> Text {
  parties = expected_households(plan)
  guests = parties.sum(party => party.guests.size)
  waiting = parties.sum(party => party.waiting())
  var rows: List<List<Text>> = [["", "Household", "Side", "Guests", "Table", "Notes"]]
  for party in parties {
    rows.push([
      "[ ]",
      party.name,
      party.side.label,
      "{party.guests.size}",
      places(party),
      notes(party),
    ])
  }

  heading = "DOOR LIST\n{guests} confirmed: {guests - waiting} seated, {waiting} waiting\n\n"
  heading + unicode.format_table(rows, [:left, :left, :left, :right, :left, :left])
}

// Says where a household is, such as "5", or "5 (3), 6 (1), WAITING (2)" if it's in several places.
pub fn places(party: Household) -> Text {
  var parts = party.places()
    .map((number, count) => (number, count))
    .sorted()
    .map(((number, count)) => ("{number}", count))
  if party.waiting() > 0 { parts.push(("WAITING", party.waiting())) }
  if parts is [(place, _)] { return place }
  parts.map(((place, count)) => "{place} ({count})").join(", ")
}

fn notes(party: Household) -> Text {
  var parts = List<Text>()
  children = party.guests.count(guest => guest.is_child)
  if children > 0 { parts.push(children.with_noun("child", "children")) }
  for diet in special_diets {
    count = party.guests.count(guest => guest.diet == diet)
    if count > 0 { parts.push("{count} {diet.label}") }
  }

  parts.join(", ")
}
