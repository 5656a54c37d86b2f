// The page that proposes a whole seating, and lists it table by table.
import extra/term_ui as ui
import extra/tui { Style }
import ./app { App }
import ./arrange { LeftWaiting, Obstacle, Proposal, Start }
import ./banquet { Banquet }
import ./bill
import ./household { Household, TableNumber }
import ./kitchen
import ./placements
import ./prices
import ./widgets

const bold = Style { bold: true }

// An item of the list. `left` is a position among the parties that are left waiting.
type Item =
  | heading(Text)
  | waiting(row: Size, left: Size)
  | table(TableNumber)
  | seated(row: Size, number: TableNumber)

pub fn show(edit state: App) {
  var chosen: Size = Int(state.start)
  ui.tabs("start", Start.all.map(start => start.title), edit chosen, takes_focus: false)
  if chosen != Int(state.start) { state.choose_start(Start.all[chosen]) }

  plan = copy state.plan
  proposal = copy state.proposal else panic("there's one while this page is open")
  show_bill("Before", plan)
  show_bill("After", proposal.after)
  ui.text(verdict(plan, proposal.after), style: bold)

  items = waiting_items(plan, proposal) + table_items(proposal.after)
  ui.scroll_list(state.start.title, items.size, at => describe(plan, proposal, items[at]))

  if ui.is_pressed(:enter) and proposal.after != plan.value {
    if state.change((edit draft) => draft = placements.carry_out(draft, proposal.placements)) {
      state.notice = "The tables are arranged. Press u to undo."
    }
  }
}

fn show_bill(when: Str, plan: Banquet) {
  cost = bill.bill_for(kitchen.order_for(plan), plan.prices)
  widgets.wrap_between(
    ["{when.pad_end(6)} {cost.describe_tables()}", prices.format(cost.total)],
    " · ",
  )
}

fn verdict(plan: Banquet, after: Banquet) -> Text {
  if after == plan { return "No seat would change." }
  var losing = 0
  for row, household in plan.households { losing += seats_lost(household, after.households[row]) }
  if losing > 0 {
    return "This can't be taken: {losing.with_noun("guest", "guests")} would lose their seat."
  }

  waiting = after.households.sum(household => household.waiting())
  "Enter takes this, and leaves {waiting} waiting."
}

fn seats_lost(before: Household, after: Household) -> Int {
  max(after.waiting() - before.waiting(), 0)
}

// These come before the tables, since there may be hundreds of those.
fn waiting_items(plan: Banquet, proposal: Proposal) -> List<Item> {
  var found = List<(Size, Size)>()
  for at, left in proposal.left {
    for row in left.party.rows { found.push((row, at)) }
  }

  var losing = List<Item>(), waiting = List<Item>()
  for (row, at) in found.sorted() {
    after = proposal.after.households[row]
    if seats_lost(plan.households[row], after) > 0 {
      losing.push(:waiting(row, at))
    } else if after.waiting() > 0 {
      waiting.push(:waiting(row, at))
    }
  }

  headed("Would lose their seats", losing) + headed("Left waiting", waiting)
}

fn headed(title: Str, take items: List<Item>) -> List<Item> {
  if items.is_empty() { [] } else { [Item.heading(title)] + items }
}

fn table_items(after: Banquet) -> List<Item> {
  var by_table = Map<TableNumber, List<Item>>()
  for row, household in after.households {
    for number, _ in household.counts_by_table() {
      by_table.get_or_insert(number, [:table(number)]).push(:seated(row, number))
    }
  }

  after.table_numbers()
    .filter_map(number => by_table.swap_remove(number))
    .flat_map(items => copy items)
}

fn describe(plan: Banquet, proposal: Proposal, item: Item) {
  after = proposal.after
  match item {
    :heading(title) => ui.text(title, style: Style { color: :red, bold: true })
    :waiting(row, at) => {
      household = after.households[row]
      ui.text("{introduce(household, household.waiting())} · {why(plan, proposal.left[at])}")
    }
    :table(number) => {
      details = after.table_at(number)
      name = if details.name is some(given) { " ({given})" } else { "" }
      pin = if details.is_pinned { ", pinned" } else { "" }
      seats = "{after.seated_at(number)} of {details.seats}"
      ui.text("Table {number}{name}: {seats}, {details.menu.label} dishes{pin}", style: bold)
    }
    :seated(row, number) => {
      // Each line names its table, whose heading may have scrolled out of sight.
      count = after.households[row].seated_at(number)
      gained = count - plan.households[row].seated_at(number)
      news = if gained == 0 { "stays" } else if gained == count { "new" } else { "{gained} new" }
      ui.text("{introduce(after.households[row], count)} · {news} at table {number}", style: Style {
        color: if gained > 0 { :green } else { :usual },
      })
    }
  }
}

fn introduce(household: Household, count: Int) -> Text {
  circle = if household.circle is some(name) { " · {name}" } else { "" }
  "    {household.name} ({count}){circle}"
}

fn why(plan: Banquet, left: LeftWaiting) -> Text {
  party = left.party
  match left.reason {
    :at_several_tables =>
      "{if party.rows.size > 1 { "their party sits" } else { "they sit" }} at more than one table"
    :at_odds(one, other) => "{plan.households[one].name} and {plan.households[other].name} are in one party, but to be kept apart"
    :no_table(obstacle) => {
      whole = if party.rows.size > 1 { " (their party has {party.waiting} to seat)" } else { "" }
      if party.tables is [number] {
        "table {number}, where they belong, {at_their_table(obstacle)}{whole}"
      } else {
        "{at_any_table(obstacle)}{whole}"
      }
    }
  }
}

table at_their_table(obstacle: Obstacle) -> Str {
  :pinned         => "is pinned"
  :too_few_seats  => "has too few free seats"
  :seats_held     => "has to leave room for others' waiting relatives"
  :not_vegetarian => "is vegetarian"
  :rival          => "has someone to be kept apart from them"
}

table at_any_table(obstacle: Obstacle) -> Str {
  :pinned         => "there's no table that isn't pinned"
  :too_few_seats  => "no unpinned table has enough free seats"
  :seats_held     => "the free seats are needed for others' waiting relatives"
  :not_vegetarian => "only vegetarian tables have room"
  :rival          => "each table that suits has someone to be kept apart from them"
}

pub table hint(start: Start) -> Str {
  :as_seated => "Seat the waiting moves nobody who has a seat."
  :afresh    => "Start afresh leaves only pinned tables, and parties at several tables, alone."
}
