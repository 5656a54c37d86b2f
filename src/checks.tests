import ./banquet { Table }
import ./driver { Driver }
import ./keys { down }
import ./samples { plan_of }

fn texts(plan: Banquet) -> List<Text> { concerns(plan).map(concern => concern.text) }

test "a wish is judged once both households have a seat" {
  var plan = plan_of(["2", "2", "3", "-"])
  for other in 1..=3 { plan.set_wish(0, other, :together) }
  expect texts(plan) == ["Keep together: A and C share no table.", "Waiting: 1 of D."]
  for other in 1..=3 { plan.set_wish(0, other, :apart) }
  expect texts(plan) == ["Keep apart: A and B share table 2.", "Waiting: 1 of D."]
}

test "a household with no seat breaks no wish, whichever of the two it is" {
  var plan = plan_of(["-", "2", "-"])
  plan.set_wish(1, each(0, 2), each(Wish.all))
  expect texts(plan) == ["Waiting: 1 of A.", "Waiting: 1 of C."]
}

test "split families, lone children and guests at the wrong dishes are listed" {
  var plan = plan_of(["2 2c 3c", "5v 5"])
  plan.put_table(5, Table { menu: :vegetarian })
  expect texts(plan) == [
    "Split: A at 2 (2), 3 (1).",
    "Children: A has no adult with them at table 3.",
    "Not vegetarian: 1 of B at vegetarian table 5.",
  ]
}

test "Enter goes to the household that a line is about" {
  var user = Driver(plan_of(["2", "-", "5 6"]))
  user.go_to(:checks)
  expect user.shows("Checks (2)")
  user.press("{down}\r")
  expect user.state.page == :seating and user.state.row == 2 and user.state.table_number() == 5
}
