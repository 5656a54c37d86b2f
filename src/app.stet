// The state of the interface, and the changes that the user can make to the plan.
import ./arrange { Proposal, Start }
import ./banquet { Banquet, Refusal }
import ./forms { BadField }
import ./household { TableNumber, TooFewGuests }
import ./household_form { HouseholdForm }
import ./picker { Picker }
import ./prices_form { PricesForm }
import ./suggest { Suggestion }
import ./swap_form { SwapForm }
import ./table_form { TableForm }

// This is one more than any table needs, so that 100 is refused, and not taken for 10.
const max_typed_digits = 3

pub table Page | title: Str {
  seating      | "Seating"
  checks       | "Checks"
  meals        | "Meals"
  moves        | "Moves"
  arrange      | "Arrange"
  door_list    | "Door list"
  kitchen      | "Kitchen"
  keys         | "Keys"
}

pub type Dialog =
  | closed
  | household(HouseholdForm)
  | guests(selected: Size)
  | table(TableForm)
  | swap(SwapForm)
  | prices(PricesForm)
  | picker(Picker)

pub data App {
  plan: Frozen<Banquet>,
  // The plans that undo and redo go back to, the nearest last.
  past: List<Frozen<Banquet>> = [],
  future: List<Frozen<Banquet>> = [],
  page: Page = :seating,
  dialog: Dialog = :closed,
  // The cursor: a household, and a position among the tables in order of their numbers.
  row: Size = 0,
  column: Size = 0,
  // The selected line, on the pages that have a list.
  selected: Size = 0,
  // The first move that's shown of the selected suggestion, if that's too long for the screen.
  first_move: Size = 0,
  // The search is too slow to run for every frame, so it's kept while the page of moves is open.
  suggestions: Frozen<List<Suggestion>> = Frozen.of([]),
  // So is the proposal that's shown, while the page for arranging is open.
  start: Start = :as_seated,
  proposal: Frozen<Proposal>? = none,
  // The digits of a count that hasn't been entered yet.
  typed: Text = "",
  // What came of the last key, if that needs saying.
  notice: Text = "",
  // The subfolder that each clash has set a plan aside in, until the user dismisses that notice.
  clashes: List<Text> = [],
  // Why the latest save failed, if it did.
  save_problem: Text? = none,
}

pub fn App.new(take plan: Banquet) -> App { App { plan: Frozen.of(plan) } }

pub fn App.has_household(self) -> Bool { @row < @plan.households.size }

pub fn App.table_number(self) -> TableNumber? { @plan.table_numbers().get(@column) }

pub fn App.turn_page(edit self, step: Int) {
  @page = Page.all[(Int(@page) + step).floor_mod(Page.all.size)]
  @selected = 0
  @start = :as_seated
  @refresh_page()
}

pub fn App.choose_start(edit self, start: Start) {
  @start = start
  @refresh_page()
}

// Works out the suggestions or the proposal again, if their page is open, and otherwise drops them.
fn App.refresh_page(edit self) {
  @suggestions = Frozen.of(if @page == :moves { suggest.suggestions(@plan) } else { [] })
  @first_move = 0
  @proposal = if @page == :arrange { Frozen.of(arrange.propose(@plan, @start)) } else { none }
}

// Moves the cursor, and stops it at the edge of the grid.
pub fn App.move_cursor(edit self, rows: Int, columns: Int) {
  @row = (@row + rows).clamp(0, max(@plan.households.size - 1, 0))
  @column = (@column + columns).clamp(0, max(@plan.tables.size - 1, 0))
}

pub fn App.go_to_table(edit self, number: TableNumber) {
  if @plan.table_numbers().find(number) is some(column) { @column = column }
}

// Puts the cursor on a household, at one of its tables if it has any.
pub fn App.go_to_household(edit self, row: Size) {
  @page = :seating
  @row = row
  if @plan.households[row].counts_by_table().keys().min() is some(number) { @go_to_table(number) }
}

// Makes all of a change, or else none of it, and then the notice says why.
pub fn App.change(
  edit self,
  change: fn(edit Banquet) fails Refusal | TooFewGuests | BadField,
) -> Bool {
  var draft = copy @plan.value
  change(edit draft) catch e {
    @notice = match e {
      BadField(field) => field.message
      Refusal(refusal) => refusal.message()
      TooFewGuests(few) =>
        "Only {few.available} of them can sit here. The rest are at other tables, or not coming."
    }

    return false
  }

  if draft != @plan.value {
    @past.push(@plan)
    @future.clear()
    @show_plan(Frozen.of(draft))
  }

  true
}

pub fn App.undo(edit self) {
  earlier = @past.pop() else return @notice.add("There's nothing to undo.")
  @future.push(@plan)
  @show_plan(earlier)
  @notice = "Undone. Press U to redo."
}

pub fn App.redo(edit self) {
  later = @future.pop() else return @notice.add("There's nothing to redo.")
  @past.push(@plan)
  @show_plan(later)
}

// Shows a plan that someone else saved. Whatever was under way belongs to ours, so it's dropped.
pub fn App.take_theirs(edit self, take theirs: Frozen<Banquet>, set_aside_in: Str) {
  @past.clear()
  @future.clear()
  @dialog = :closed
  @typed.clear()
  @notice.clear()
  @show_plan(theirs)
  @clashes.push(set_aside_in)
}

// Our work is in the first subfolder. Any others have plans of theirs that we had just taken.
pub fn App.clash_notice(self) -> Text? {
  first = try @clashes.first()
  var notice = "The plan was changed elsewhere. Ours is now in {first}."
  for later in @clashes[1..] {
    notice.add(" It changed again, and the one before is in {later}.")
  }

  notice
}

fn App.show_plan(edit self, take plan: Frozen<Banquet>) {
  @plan = plan
  @move_cursor(0, 0)  // Its row or column may be gone.
  @refresh_page()
}

pub fn App.type_digit(edit self, digit: Char) {
  if @has_household() and @typed.size < max_typed_digits { @typed.push_char(digit) }
}

// Returns false if the count was refused.
pub fn App.enter_count(edit self) -> Bool {
  count = replace(edit @typed, "").to_int() else return true
  @set_count(count)
}

pub fn App.set_count(edit self, count: Size) -> Bool {
  number = @table_number() else return false
  row = @row
  @has_household() and @change((edit plan) => plan.set_count(row, number, count))
}

// Seats everyone in the household who has no seat yet.
pub fn App.seat_the_rest(edit self) {
  number = @table_number() else return
  household = @plan.households.get(@row) else return
  _ = @set_count(household.guests.count(guest => guest.seat is none or guest.seat == some(number)))
}

pub fn App.remove_household(edit self) {
  if not @has_household() { return }
  row = @row
  name = @plan.households[row].name
  _ = @change((edit plan) => plan.remove_household(row))
  @notice = "Removed {name}. Press u to undo."
}

pub fn App.remove_table(edit self) {
  number = @table_number() else return
  if @change((edit plan) => plan.remove_table(number)) {
    @notice = "Removed table {number}. Press u to undo."
  }
}
