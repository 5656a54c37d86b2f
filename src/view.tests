import random
import ./banquet { Table }
import ./driver { Driver }
import ./keys { escape, fill_household, on_page, paste, right, shift_tab, tab, to_page }
import ./model
import ./plan_file
import ./prices { Price, Prices, Ringgit }
import ./random_plans
import ./samples { household_of, plan_of }

test "Tab and Shift-Tab go round the pages" {
  var user = Driver(plan_of(["2 2v"]))
  user.press(shift_tab + shift_tab)
  expect user.shows("KITCHEN ORDER")
  user.press(shift_tab)
  expect user.shows("[ ] A Bride 2 2 1 vegetarian")
  user.press(shift_tab)
  expect user.shows("Seat the waiting")
  user.go_to(:seating)
  expect user.shows("B A 2 1 · 2 ·")
}

// The other tests go to a page by its name, so this is what holds them in their order.
test "Tab goes through the pages in the order of their titles" {
  var user = Driver(plan_of([]))
  expect user.shows("Seating Checks Meals Moves Arrange Door list Kitchen Keys")
  for page in [Page.checks, :meals, :moves, :arrange, :door_list, :kitchen, :keys, :seating] {
    user.press(tab)
    expect user.state.page == page
  }
}

test "leaving the grid enters the count that was being typed" {
  var user = Driver(plan_of(["- -"]))
  user.press("2{tab}")
  expect user.state.page != :seating and user.state.plan.seated_at(1) == 2
}

test "no key with Ctrl enters a half-typed count, or moves it to another cell" {
  // Ctrl with H, I, J and M is how a terminal sends Backspace, Tab and Enter.
  letters = "ABDEFGKLNOPQRSTUVWXYZ".bytes.map(letter => "{Char(letter - '@')}")
  arrows = "ABCD".chars.map(arrow => "\x1b[1;5{arrow}")
  plan = plan_of(["10@1", "-"])
  var user = Driver(plan)
  user.press("1{each(letters + arrows)}")
  expect user.state.plan.value == plan
  user.press("0\r")
  expect user.state.plan.value == plan and user.state.notice.is_empty()
}

test "? shows every key on one screen" {
  var user = Driver(plan_of([]))
  user.press("?")
  expect user.shows("ON THE SEATING GRID") and user.shows("q Quit.")
  expect user.shows("s Swap this table's guests")
}

test "with no clash, a screen that's too small loses its last lines, and not the page's" {
  var user = Driver(plan_of(["2h 2v"]), (80, 12))
  user.go_to(:meals)
  expect user.shows("As seated now") and not user.shows("q quit")
}

test "a top line that's too long for the screen keeps its amount and its counts" {
  var plan = plan_of(["100@-"])
  plan.prices.standard_table = 2188.80
  plan.prices.min_tables = 121
  for number in 1..=100 {
    plan.put_table(number, Table {})
    plan.add_household(household_of("Family {number}", "10@{number}"))
  }

  user = Driver(plan)
  expect user.shows("1000 seated, 100 waiting · 0 split · pay for 121 tables (100 used)")
  expect user.shows("RM 264,844.80")
}

// Returns each number below a million, along with any RM that's before it on its line.
fn amounts_on(screen: Str) -> List<Text> {
  words =
    screen.replace("RM ", "RM_").replace("[", " ").replace("]", " ").words().map(word => Text(word))
  words.filter(word => {
    digits = word.trim_prefix("+").trim_prefix("-").trim_prefix("RM_").replace(",", "")
    Ringgit.read(digits) is some(amount) and amount < 1_000_000
  })
}

// It's as likely to have any number of digits.
fn random_price(edit rng: random.Rng) -> Price {
  Ringgit.units(rng.below(Int(10).pow(4 + rng.below(5))))
}

test "at 80 columns, every page has each amount below a million that a wide screen has" (
  seed: u64,
  is_large: Bool,
) {
  set_time_limit(120s)
  var plan = random_plans.mostly_seated(seed), rng = random.new(seed)
  plan.prices = Prices {
    standard_table: random_price(edit rng),
    vegetarian_table: random_price(edit rng),
    halal_table: random_price(edit rng),
    vegetarian_plate: random_price(edit rng),
    halal_plate: random_price(edit rng),
    min_tables: rng.below(200),
  }

  if is_large {
    plan.add_household(household_of("Waiting", "1000@-"))
    plan.put_table(88, Table { seats: 99 })
    plan.add_household(household_of("Seated", "99@88vh"))
  }

  var narrow = Driver(plan, (80, 70)), wide = Driver(plan, (160, 70))
  stops = [
    (Page.meals, ""),
    (:moves, ""),
    (:arrange, ""),
    (Page.arrange, right),
    (:kitchen, ""),
    (:keys, "$"),
  ]
  for (page, typed) in stops {
    keys = to_page(page, from: narrow.state.page) + typed
    narrow.press(keys)
    wide.press(keys)
    expect amounts_on(narrow.screen) == amounts_on(wide.screen)
  }
}

// The rest presses keys at random, and then reads the printed lists as their users would.
table Keys         | bytes: Text {
  up               | "\x1b[A"
  down             | "\x1b[B"
  right            | "\x1b[C"
  left             | "\x1b[D"
  enter            | "\r"
  escape           | "\x1b"
  tab              | "\t"
  space            | " "
  backspace        | "\x7f"
  one              | "1"
  three            | "3"
  add              | "a"
  change           | "e"
  remove           | "x"
  wish             | "k"
  find             | "/"
  new_table        | "n"
  change_table     | "t"
  remove_table     | "X"
  swap             | "s"
  swap_with_three  | "s3\r"
  prices           | "$"
  undo             | "u"
  redo             | "U"
  child            | "c"
  vegetarian       | "v"
  halal            | "h"
  more             | "+"
  fewer            | "-"
  take_suggestion  | on_page(:moves, "\r")
  seat_the_waiting | on_page(:arrange, "\r")
  start_afresh     | on_page(:arrange, "{right}\r")
  order_halal      | on_page(:meals, "h")
  order_vegetarian | on_page(:meals, "v")
  decline          | "e" + fill_household(reply: right)
}

test "whatever is pressed, the lists are right, the plan can be saved, and all of it can be undone" (
  presses: [Keys; 40],
) {
  set_time_limit(120s)
  start = plan_of(["1 1v", "2 2c -", "3h 3vh", "3 5 5 5 5 5 5v", "-h -v"])
  var user = Driver(start)
  for keys in presses { user.press(keys.bytes) }

  plan = copy user.state.plan.value
  model.expect_door_list_is_right(plan)
  model.expect_kitchen_order_is_right(plan)
  model.expect_top_line_is_right(plan)
  expect plan_file.decode(plan_file.encode(plan)) == plan

  user.press(escape)
  user.press("u".repeat(user.state.past.size))
  expect user.state.plan.value == start
}

// A few dozen keys seldom change a menu or a price, so this starts from plans that have all kinds.
test "the lists and the top line are right for any plan, and it can be saved" (seed: u64) {
  plan = random_plans.mostly_seated(seed)
  model.expect_door_list_is_right(plan)
  model.expect_kitchen_order_is_right(plan)
  model.expect_top_line_is_right(plan)
  expect plan_file.decode(plan_file.encode(plan)) == plan
}

// Anything that a terminal can send, apart from Esc, Ctrl-C and Ctrl-Z.
type Ascii = u8 where it < 128
type Input = keys(Keys) | byte(Ascii) | with_ctrl(Arrow) | pasted(Keys) | quit
type Arrow = u8 where 'A' <= it <= 'D'

fn Input.bytes(self) -> Text {
  match self {
    :keys(:escape) | :byte(0x1b | 0x03 | 0x1a) => ""
    :keys(keys) => keys.bytes
    :byte(byte) => "{Char(byte)}"
    :with_ctrl(arrow) => "\x1b[1;5{Char(arrow)}"
    :pasted(keys) => paste(keys.bytes)
    :quit => "q"
  }
}

fn user_in_clash(before: [Keys]) -> Driver {
  var user = Driver(plan_of(["1 1v", "2 2c -"]))
  for keys in before { user.press(keys.bytes) }
  user.state.take_theirs(Frozen.of(plan_of(["2 -", "3h 3h", "-v"])), "set-aside-1")
  user.press("")
  user
}

test "until a clash is dismissed, no input does anything, then or later" (
  before: [Keys; 4],
  during: [Input; 8],
  after: [Keys; 4],
) {
  var typist = user_in_clash(before), reader = user_in_clash(before)
  for input in during {
    typist.press(input.bytes())
    expect typist.state.plan == reader.state.plan and typist.screen == reader.screen
    expect typist.shows("set-aside-1") and not typist.session.has_quit()
  }

  var later: List<Keys> = [:escape]
  later.extend(after)
  for keys in later {
    typist.press(keys.bytes)
    reader.press(keys.bytes)
    expect typist.state.plan == reader.state.plan and typist.screen == reader.screen
    expect not typist.shows("set-aside-1")
  }
}

test "the notice of a clash is whole on every page, and Esc does nothing but dismiss it" {
  theirs = plan_of(["2 2v -", "3h 3h", "-vh"] + List.filled(20, "-"))
  size = each((80, 24), (40, 16), (80, 12))
  turns = to_page(each(Page.all))
  var user = Driver(plan_of(["2"]), size), undisturbed = Driver(theirs, size)
  user.press(turns)
  undisturbed.press(turns)
  user.state.take_theirs(Frozen.of(theirs), "set-aside-100")
  user.state.save_problem = each(none, some("the disk is full"))
  user.press("")
  words = user.screen.words().list().join(" ")
  expect words.contains(
    "The plan was changed elsewhere. Ours is now in set-aside-100. Press Esc to go on."
  )

  user.state.save_problem = none
  user.press(escape)
  expect user.screen == undisturbed.screen
}
