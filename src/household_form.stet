// The form that adds a household, or changes its name, side, reply or circle.
import ./app { App, Dialog }
import ./banquet { Banquet }
import ./forms { BadField }
import ./household { Guest, Guests, Household, Name, Reply, Side }

const max_typed_guests = 999

pub data HouseholdForm {
  row: Size? = none,  // It's none for a new household.
  name: Text = "",
  side: Size = 0,
  reply: Size = 0,
  guests: Text = "",
  children: Text = "",
  vegetarian: Text = "",
  halal: Text = "",
  both: Text = "",
  circle: Text = "",
  is_circle_offered: Bool = false,
}

// Each family tends to enter its own list in one go, so the side and the circle are those of the
// last household.
pub fn open_new(edit state: App) {
  last = state.plan.households.last()
  side = last?.side else Side.bride
  state.dialog = :household(HouseholdForm {
    side: Int(side),
    circle: last?.circle else "",
    is_circle_offered: true,
  })
}

pub fn open_selected(edit state: App) {
  household = state.plan.households.get(state.row) else return
  state.dialog = :household(HouseholdForm {
    row: state.row,
    name: household.name,
    side: Int(household.side),
    reply: Int(household.reply),
    circle: household.circle else "",
  })
}

// Returns the dialog to show next.
pub fn show(edit state: App, take opened: HouseholdForm) -> Dialog {
  var form = opened
  is_new = form.row is none
  outcome = forms.dialog(if is_new { "New household" } else { "Household" }, state.notice, () => {
    forms.text_field("Name", edit form.name)
    if is_new {
      forms.text_field("Guests in all", edit form.guests, "1")
      forms.text_field("  of whom children", edit form.children, "0")
      forms.text_field("  of whom vegetarian", edit form.vegetarian, "0")
      forms.text_field("  of whom halal", edit form.halal, "0")
      forms.text_field("  of whom both", edit form.both)
    }

    forms.choice_field("Side", Side.all.map(side => side.label), edit form.side)
    forms.choice_field("Reply", Reply.all.map(reply => reply.label), edit form.reply)
    forms.offered_field("Circle", edit form.circle, edit form.is_circle_offered, "none")
  })

  if outcome == :canceled { return :closed }
  if outcome == :submitted and state.change((edit plan) => form.save(edit plan)) {
    if is_new { state.row = state.plan.households.size - 1 }
    return :closed
  }

  :household(form)
}

fn HouseholdForm.save(self, edit plan: Banquet) {
  // A name that wasn't touched isn't tidied, which could turn it into another household's.
  name = if @row is some(at) and plan.households[at].name == @name {
    plan.households[at].name
  } else {
    forms.read_name(@name)
  }

  (side, reply, circle) = (Side.all[@side], Reply.all[@reply], @read_circle(plan))
  row = @row
    else return plan.add_household(Household { name, side, reply, circle, guests: @read_guests() })

  var household = Household { ..plan.households[row], name, side, circle }
  household.set_reply(reply)
  plan.put_household(row, household)
}

// A circle that's already in the plan isn't tidied, which could part it from the others in it.
fn HouseholdForm.read_circle(self, plan: Banquet) -> Name? {
  if forms.looks_blank(@circle) { return none }
  plan.households.first_where(
    household => household.circle is some(known) and known == @circle
  )?.circle else forms.read_name(@circle)
}

// The counts don't say who is which. Those who are only vegetarian come first, then those who are
// both, and then those who are only halal. The children are the last in the list.
fn HouseholdForm.read_guests(self) -> Guests {
  size = forms.read_number("Guests", @guests, 1, 1, max_typed_guests)
  children = forms.read_number("Children", @children, 0, 0, size)
  vegetarian = forms.read_number("Vegetarian", @vegetarian, 0, 0, size)
  halal = forms.read_number("Halal", @halal, 0, 0, size)
  first_halal = vegetarian - read_both(@both, size, vegetarian, halal)
  List.filled_by(size, at => Guest {
    diet: household.diet_of(at < vegetarian, first_halal <= at < first_halal + halal),
    is_child: at >= size - children,
  })
}

// Returns how many of the vegetarians are also among the halal guests.
fn read_both(typed: Str, size: Size, vegetarian: Size, halal: Size) -> Int {
  claim if succeeds { could_be_both(result, size, vegetarian, halal) }

  // It never guesses.
  claim if succeeds and typed.is_blank() {
    every other in 0..=size {
      other == result or not could_be_both(other, size, vegetarian, halal)
    }
  }

  (fewest, most) = (max(vegetarian + halal - size, 0), min(vegetarian, halal))
  if typed.is_blank() and fewest < most {
    fail BadField { message: "How many are both? Type a number from {fewest} to {most}." }
  }

  forms.read_number("Both", typed, fewest, fewest, most)
}

// The number of guests with each of the four diets is at least 0.
spec fn could_be_both(both: Int, size: Int, vegetarian: Int, halal: Int) -> Bool {
  (only_vegetarian, only_halal) = (vegetarian - both, halal - both)
  ordinary = size - only_vegetarian - both - only_halal
  both >= 0 and only_vegetarian >= 0 and only_halal >= 0 and ordinary >= 0
}
