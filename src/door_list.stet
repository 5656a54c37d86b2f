// The list for the people at the door: every confirmed household by name, and where it sits.
import unicode
import ./banquet { Banquet }
import ./household { Household }
import ./kitchen { special_diets }

fn expected_households(plan: Banquet) -> List<Household> {
  // Each confirmed household is listed once, and no other is.
  claim is_permutation(result, plan.households.filter(household => household.reply == :confirmed))

  plan.households
    .filter(household => household.reply == :confirmed)
    .sorted_by(household => unicode.name_key(household.name))
}

pub fn text(plan: Banquet) -> Text {
  expected = expected_households(plan)
  guests = expected.sum(household => household.guests.size)
  waiting = expected.sum(household => household.waiting())
  var rows: List<List<Text>> = [["", "Household", "Side", "Guests", "Table", "Notes"]]
  for household in expected {
    rows.push([
      "[ ]",
      household.name,
      household.side.label,
      "{household.guests.size}",
      household.describe_seats(),
      notes(household),
    ])
  }

  heading = "DOOR LIST\n{guests} confirmed: {guests - waiting} seated, {waiting} waiting\n\n"
  heading + unicode.format_table(rows, [:left, :left, :left, :right, :left, :left])
}

fn notes(household: Household) -> Text {
  var parts = List<Text>()
  children = household.guests.count(guest => guest.is_child)
  if children > 0 { parts.push(children.with_noun("child", "children")) }
  for diet in special_diets {
    count = household.guests.count(guest => guest.diet == diet)
    if count > 0 { parts.push("{count} {diet.label}") }
  }

  parts.join(", ")
}
