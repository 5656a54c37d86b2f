import ./driver { Driver }
import ./household { Diet }
import ./keys { add_household, down, escape, fill_household, paste, right, shift_tab, tab }
import ./order_sheet
import ./plan_file
import ./samples { household_of, plan_of }

const back_to_last_field = shift_tab
const clear_field = "\x15"

test "a household is added with its children and meals" {
  var user = Driver(plan_of(["-"]))
  user.press(
    add_household(
      " 陈  family ",
      guests: "5",
      children: "2",
      vegetarian: "1",
      halal: "1",
      both: "0",
      side: right,
    )
  )
  expect user.state.plan.households[1] == household_of("陈 family", "-v -h - -c -c", side: :groom)
  expect user.state.row == 1 and user.shows("G 陈 family 5 2 1 1 5")
}

fn adding_office(size: Int, vegetarian: Int, halal: Int, both: Str) -> Driver {
  var user = Driver(plan_of([]))
  user.press(
    add_household(
      "Office",
      guests: "{size}",
      vegetarian: "{vegetarian}",
      halal: "{halal}",
      both: both,
    )
  )
  user
}

test "the form asks how many are both vegetarian and halal, and the order follows the answer" {
  var user = adding_office(5, 1, 3, "")
  expect user.shows("How many are both?") and user.shows("from 0 to 1.")
  user.press("2\r")
  expect user.shows("from 0 to 1.") and user.shows("of whom both 2") and user.state.past.is_empty()

  (both, meals, bill) = each(
    ("1", "2 halal, 1 halal vegetarian", "RM 2,512"),
    ("0", "1 vegetarian, 3 halal", "RM 2,670"),
  )
  user.press("{clear_field}{both}\r{right} ")
  expect order_sheet.text(user.state.plan).contains("  {meals}\n")
  expect user.shows("5 seated, 0 waiting · 0 split · pay for 1 table · {bill}")
}

test "the number who are both may be left blank if only one is possible" {
  (size, vegetarian, halal, both, guests) = each(
    (4, 2, 0, "", "-v -v - -"),
    (1, 1, 1, "", "-vh"),
    (4, 4, 2, "", "-v -v -vh -vh"),
    (4, 3, 3, "2", "-v -vh -vh -h"),
    (4, 3, 3, "3", "-vh -vh -vh -"),
  )
  user = adding_office(size, vegetarian, halal, both)
  expect user.state.plan.households == [household_of("Office", guests)]
}

test "a number who are both that's refused gives the range, and stays in the form" {
  both = each("", "1", "4", "x")
  user = adding_office(4, 3, 3, both)
  expect user.shows("from 2 to 3.") and user.state.past.is_empty()
  expect user.shows("of whom halal 3") and user.shows("> of whom both {both}".trim())
}

// Every way that so many guests could eat, in the order in which they're listed.
fn diets_of(size: Int) -> List<List<Diet>> {
  var all = List<List<Diet>>()
  for vegetarian in 0..=size {
    for both in 0..=size - vegetarian {
      for halal in 0..=size - vegetarian - both {
        all.push(
          List.filled(vegetarian, Diet.vegetarian)
            + List.filled(both, Diet.halal_vegetarian)
            + List.filled(halal, Diet.halal)
            + List.filled(size - vegetarian - both - halal, Diet.ordinary)
        )
      }
    }
  }

  all
}

test "a household is added only if what was typed fits just one way that its guests could eat" {
  set_time_limit(120s)
  size = each(1..=4)
  (vegetarian, halal) = (each(0..=size), each(0..=size))
  both: Int? = if each(false, true) { each(-1..=size + 1) } else { none }
  fitting = diets_of(size).filter(diets => {
    diets.count(diet => diet.is_vegetarian) == vegetarian
      and diets.count(diet => diet.is_halal) == halal
      and (both is none or both == some(diets.count(diet => diet == :halal_vegetarian)))
  })

  user = adding_office(size, vegetarian, halal, if both is some(count) { "{count}" } else { "" })
  added = user.state.plan.households.map(household => household.guests.map(guest => guest.diet))
  expect if fitting.size == 1 { added == fitting } else { added.is_empty() }
}

test "a mistake keeps the form open, and says what's wrong" {
  (keys, message) = each(
    (add_household(""), "Type a name"),
    (add_household("a"), "already a household called A"),
    (add_household("Lim", guests: "0"), "Guests must be a number from 1 to 999."),
    (add_household("Lim", guests: "2", children: "3"), "Children must be a number from 0 to 2."),
    (add_household("Lim", guests: "2", vegetarian: "x"), "Vegetarian must be"),
  )
  var user = Driver(plan_of(["-"]))
  user.press(keys)
  expect user.shows(message) and user.shows("New household")
  user.press(escape)
  expect not user.shows("New household") and user.state.plan.value == plan_of(["-"])
}

test "a name that's pasted with an invisible character isn't a second household" {
  var user = Driver(plan_of(["-"]))
  user.press("a\x1b[200~\u{2060}A\x1b[201~\r")
  expect user.shows("already a household called A")
}

// Opens a file whose households have these names, as if it had been written by hand.
fn saved_with(first: Str, second: Str) -> Driver {
  contents = plan_file.encode(plan_of(["2", "3"]))
  Driver(plan_file.decode(contents.replace(`"A"`, "\"{first}\"").replace(`"B"`, "\"{second}\"")))
}

test "a name in full-width brackets or letters isn't a second household" {
  (keys, existing) = each(
    ("a陈家（怡保）", "陈家(怡保)"),
    ("aｔａｎ", "Tan"),
    ("{down}e\x7f\x7f\x7f陈家（怡保）", "陈家(怡保)"),
  )
  var user = saved_with("陈家(怡保)", "Tan")
  user.press("{keys}\r")
  expect user.shows("already a household called {existing}.") and user.state.past.is_empty()
}

test "a name with full-width brackets is shown as it was typed" {
  var user = saved_with("陈家(怡保)", "Tan")
  user.press("a林家（槟城）\r")
  expect user.shows("B 林家（槟城） 1")
}

test "a saved plan with both widths of a name opens, and the reply of either can be changed" {
  (first, second) = each(("Tan", "ｔａｎ"), ("Tan Lim", "Tan\u{3000}Lim"))
  row = each(0, 1)
  var user = saved_with(first, second)
  user.press("{down.repeat(row)}e" + fill_household(reply: right))
  expect user.state.plan.households[row].reply == :awaited
  expect user.state.plan.households.map(each => each.name) == [first, second]
}

test "a household that declines gives up its seats" {
  var user = Driver(plan_of(["2 2 -"]))
  user.press("e" + fill_household(name: "x", reply: right + right))
  expect user.shows("B Ax 3 declined") and user.state.plan.seated_at(2) == 0
}

test "renaming a household keeps its side, reply, seats, diets and wishes" {
  (reply, guests) =
    each((Reply.confirmed, "2v 3hc -"), (Reply.awaited, "-vh"), (Reply.declined, "-h"))
  var plan = plan_of(["-", "2"])
  plan.put_household(0, household_of("A", guests, side: each(Side.all), reply: reply))
  plan.set_wish(0, 1, :apart)
  var user = Driver(plan)
  user.press("ex\r")
  plan.put_household(0, Household { ..plan.households[0], name: "Ax" })
  expect user.state.plan.value == plan
}

test "the circle is the last field, and a new household is offered the last household's" {
  var user = Driver(plan_of([]))
  user.press(add_household("Tan", circle: " Mum's  cousins"))
  expect user.shows("Tan · Mum's cousins · Table 1")
  user.press("aLim")
  expect user.shows("Circle Mum's cousins")
  user.press("\re" + fill_household(circle: "{clear_field}Office") + add_household("Ong"))
  expect user.state.plan.households.map(each => each.circle else "")
    == ["Mum's cousins", "Office", "Office"]
}

fn among_cousins() -> Driver { Driver(samples.with_circles(plan_of(["-"]), ["Cousins"])) }

fn Driver.last_circle(self) -> Text { @state.plan.households.last()?.circle else "" }

test "typing or pasting replaces a circle that was only offered" {
  (keys, circle) = each(
    ("Office", "Office"),
    (paste("Cousins") + "!", "Cousins!"),
    (paste("Office"), "Office"),
    (tab, "Cousins"),
    ("\x7f!", "Cousin!"),
    (clear_field, ""),
    ("Off{tab}{back_to_last_field}ice", "Office"),
  )
  var user = among_cousins()
  user.press("aLim{back_to_last_field}{keys}\r")
  expect user.state.plan.households.size == 2 and user.last_circle() == circle
}

test "typing adds to an existing household's circle" {
  var user = among_cousins()
  user.press("e{back_to_last_field}!\r")
  expect user.last_circle() == "Cousins!"
}

table Stroke  | bytes: Str             | inserts: Bool = false {
  letter      | "s"                    | true
  capital     | "C"                    | true
  chinese     | "同"                   | true
  space       | " "                    | true
  pasted      | "\x1b[200~Of\x1b[201~" | true
  empty_paste | "\x1b[200~\x1b[201~"
  backspace   | "\x7f"
  delete      | "\x1b[3~"
  clear       | "\x15"
  left        | "\x1b[D"
  home        | "\x01"
  redraw      | "\x0c"
  out_and_in  | "\t\x1b[Z"
}

fn Driver.circle_field(self) -> Text {
  :household(form) = @state.dialog else panic("the form is open")
  form.circle
}

test "an offered circle is edited like any other, except that it gives way to the first text" (
  strokes: [Stroke; 6],
) {
  var adding = among_cousins(), editing = among_cousins(), is_edited = false
  adding.press("aLim{back_to_last_field}")
  editing.press("e{back_to_last_field}")
  for stroke in strokes {
    if stroke.inserts and not is_edited { editing.press("\x05{clear_field}") }  // Ctrl-E is End.
    adding.press(stroke.bytes)
    editing.press(stroke.bytes)
    expect adding.circle_field() == editing.circle_field()
    is_edited = is_edited or editing.circle_field() != "Cousins"
  }
}

test "a blank circle is none, which is then what's offered" {
  var user = Driver(plan_of([]))
  user.press("aTan{back_to_last_field}Office\raLim{back_to_last_field}{clear_field}")
  user.press("\x1b[200~{each("", " ", "\u{3000}", "\u{2060} \u{200d}")}\x1b[201~\raOng\r")
  expect user.state.plan.households.map(each => each.circle is none) == [false, true, true]
  expect user.shows("Ong · Table 1")
}

test "a circle that wasn't touched stays as the file had it" {
  var plan = plan_of([])
  plan.add_household(household_of("Tan", "-", circle: "Old  friends"))
  var user = Driver(plan)
  user.press("ex\raLim\r")
  expect user.state.plan.households.map(each => each.circle else "")
    == ["Old  friends", "Old  friends"]
}
