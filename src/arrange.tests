import random
import ./arrange_model
import ./banquet { Table }
import ./checks
import ./household { TableNumber }
import ./random_plans
import ./samples { household_of, plan_of, plan_with, with_circles }

// Says where each household would be, as the door list does.
fn arranged(plan: Banquet, start: Start = :as_seated) -> Text {
  proposal = propose(plan, start)
  proposal.after.households
    .filter(each => each.reply == :confirmed)
    .map(each => "{each.name} {each.describe_seats()}")
    .join("; ")
}

fn reasons(plan: Banquet) -> List<Reason> {
  propose(plan, :as_seated).left.map(each => each.reason)
}

test "circles sit together, and then sides" {
  (last_table, goh) = each((10, 4), (3, 2))
  plan = samples.cousins_and_colleagues(TableNumber(last_table))
  expect arranged(plan) == "Tan 2; Lim 3; Ong 2; Lee 3; Ng 3; Goh {goh}"
  expect propose(plan, :as_seated).after.households[6] == plan.households[6]
}

test "halal and vegetarian parties go first, to their own dishes" {
  plan = samples.halal_and_vegetarian_tables()
  expect arranged(plan) == "Tan 2; Aziz 5; Devi 6; Siti 5; Lim 5"
}

test "anyone can have an empty halal table, but not a vegetarian one" {
  var plan = plan_with([household_of("Tan", "6@-")], last_table: 3)
  plan.put_table(2, Table { menu: :vegetarian })
  plan.put_table(3, Table { menu: :halal })
  expect arranged(plan) == "Tan 3"
  plan.remove_table(3)
  expect reasons(plan) == [:no_table(:not_vegetarian)]
}

test "wishes join and part households, and a party that no table can take keeps waiting" {
  var plan = plan_with([
    household_of("Tan", "2@-"),
    household_of("Lim", "3@-"),
    household_of("Ong", "2@-"),
    household_of("Lee", "3@-"),
    household_of("Chua", "11@-"),
  ])
  plan.set_wish(1, 0, :together)
  plan.set_wish(1, 2, :together)
  plan.set_wish(3, 2, :apart)
  expect arranged(plan) == "Tan 2; Lim 2; Ong 2; Lee 3; Chua WAITING"
  expect reasons(plan) == [:no_table(:too_few_seats)]

  var larger = copy plan
  larger.put_table(10, Table { seats: 12 })
  expect arranged(larger) == "Tan 2; Lim 2; Ong 2; Lee 3; Chua 10"

  plan.set_wish(0, 2, :apart)
  expect arranged(plan) == "Tan WAITING; Lim WAITING; Ong WAITING; Lee 2; Chua WAITING"
  expect reasons(plan) == [:no_table(:too_few_seats), :at_odds(0, 2)]
}

test "waiting guests go only to their own household's table, where others leave them room" {
  plan = samples.waiting_relatives()
  expect arranged(plan)
    == "Gong 1 (2), WAITING (1); Tan 2; Lim 3 (8), WAITING (3); Ong 2; Lee 4; "
      + "Ng 4 (1), 5 (1), WAITING (1)"
  expect reasons(plan) == [:no_table(:too_few_seats), :no_table(:pinned), :at_several_tables]
}

test "a table that has seats held, or a rival, is the reason if it's the only one" {
  var plan = plan_with([household_of("Tan", "8@2 3@-"), household_of("Lim", "2@-")], last_table: 2)
  expect reasons(plan) == [:no_table(:too_few_seats), :no_table(:seats_held)]
  plan.put_table(2, Table { seats: 20 })
  plan.set_wish(0, 1, :apart)
  expect reasons(plan) == [:no_table(:rival)]
}

test "a party joins its side only where the rest of its circle would fit too" {
  (ong, expected) = each((3, "Tan 2; Lim 3; Ong 3"), (1, "Tan 2; Lim 2; Ong 2"))
  plan = plan_with([
    household_of("Tan", "6@2", circle: "Cousins"),
    household_of("Lim", "3@-", circle: "Office"),
    household_of("Ong", "{ong}@-", circle: "Office"),
  ])
  expect arranged(plan) == expected
}

test "seats that are held for waiting relatives still count as free when a table is chosen" {
  plan = with_circles(plan_of(["2 3 - - - - -", "- - -", "- - -"]), ["", "Office", "Office"])
  expect arranged(plan).ends_with("B 2; C 3")
}

test "a party's household from another circle needs a seat as well as the rest of the circle" {
  (guests, expected) = each(("- -", "A 2; B 3; C 3; D 3"), ("-", "A 2; B 2; C 2; D 2"))
  var plan = with_circles(plan_of(["7@2", "-", "-", guests]), ["", "Office", "Cousins", "Office"])
  plan.set_wish(1, 2, :together)
  expect arranged(plan) == expected
}

test "a wish that's already broken stops only a household of that wish from gaining seats" {
  (guests, expected) = each(("2", "A 2; B 2; C 2"), ("2 -", "A 2 (1), WAITING (1); B 2; C WAITING"))
  var plan = plan_of([guests, "2", "-"])
  plan.set_wish(0, 1, :apart)
  plan.set_wish(0, 2, :together)
  if each(false, true) { plan.set_wish(1, 2, :together) }
  expect arranged(plan) == expected
}

test "starting afresh leaves those at a pinned table, and parties at several tables" {
  var plan = plan_of(["1", "5 6", "7", "8", "9"])
  plan.set_wish(2, 3, :together)
  expect arranged(plan, :afresh) == "A 1; B 5 (1), 6 (1); C 7; D 8; E 5"
}

// A drawn seed stands for several plans, since most rules come up in only a few.
fn plans_for(seed: u64) -> List<Banquet> {
  var rng = random.new(seed)
  List.filled_by(10, _ => random_plans.to_arrange(u64(rng.below(1 << 40))))
}

test "a proposal is what the rules give, and has a reason for just those who are left waiting" (
  seed: u64,
  start: Start,
) {
  set_time_limit(120s)
  for plan in plans_for(seed) {
    proposal = propose(plan, start)
    expect proposal.after == arrange_model.arranged(plan, start == :afresh)
    for row, each in proposal.after.households {
      if each.waiting() > 0 {
        expect proposal.left.count(left => left.party.rows.has(row)) == 1
      }
    }

    expect proposal.left.sum(left => left.party.waiting)
      == proposal.after.households.sum(each => each.waiting())
  }
}

fn broken_wishes(plan: Banquet) -> List<Text> {
  checks.concerns(plan)
    .filter(concern => concern.text.starts_with("Keep"))
    .map(concern => Text(concern.text.cut_text(" share").0))
}

test "a proposal is refused only if someone would lose their seat, and otherwise does no harm" (
  seed: u64,
  start: Start,
) {
  set_time_limit(120s)
  for plan in plans_for(seed) {
    proposal = propose(plan, start)
    guests = plan.households.flat_map(each => copy each.guests)
    proposed = proposal.after.households.flat_map(each => copy each.guests)
    changes = List
      .filled_by(guests.size, at => (guests[at].seat, proposed[at].seat))
      .filter(((from, to)) => from != to)
    if start == :as_seated { expect changes.all(((from, _)) => from is none) }
    if changes.any(((_, to)) => to is none) {
      expect placements.carry_out(plan, proposal.placements) fails _
      continue
    }

    after = placements.carry_out(plan, proposal.placements)
    expect after == proposal.after
    expect broken_wishes(after).all(wish => broken_wishes(plan).has(wish))
    for row, each in after.households { expect each == plan.households[row] or not each.is_split() }

    for number in changes.flat_map(((from, to)) => [from, to].filter_map(seat => seat)) {
      expect not plan.is_pinned(number)
    }

    // Every waiting relative can still be seated by hand at a table that has received anyone.
    for number in changes.filter_map(((_, to)) => to) {
      var filled = copy after
      for row, each in after.households {
        here = each.seated_at(number)
        if here > 0 { filled.set_count(row, number, here + each.waiting()) }
      }
    }
  }
}
