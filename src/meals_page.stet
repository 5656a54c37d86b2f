// The page that compares individual meals with special tables: first for the whole banquet, and
// then for each table as it's seated.
import extra/term_ui as ui
import extra/tui { Style }
import ./app { App }
import ./banquet { Menu, Table }
import ./bill
import ./household { TableNumber }
import ./kitchen { Order, Plates, TableOrder }
import ./meals { Estimate }
import ./prices { Prices, Ringgit }
import ./widgets

// A column of costs widens as needed, up to the longest amount below a million.
const min_cost_width = 10
const max_cost_width = "[999,999.99]".size

type Column = number | guests | vegetarians | halal_guests | cost(Menu) | advice

const columns: List<(Column, ui.TableColumn)> = [
  (:number, count_column("Table", 5)),
  (:guests, count_column("All", 3)),
  (:vegetarians, count_column("Veg", 3)),
  (:halal_guests, count_column("Hal", 3)),
  (:cost(:standard), cost_column("Standard")),
  (:cost(:vegetarian), cost_column("Vegetarian")),
  (:cost(:halal), cost_column("Halal")),
  (:advice, ui.TableColumn { title: "Advice" }),
]

const headings: List<ui.TableColumn> = columns.map(((_, heading)) => heading)

fn count_column(title: Str, width: Size) -> ui.TableColumn {
  ui.TableColumn { title, width: :fixed(width), align: :right }
}

fn cost_column(title: Str) -> ui.TableColumn {
  ui.TableColumn { title, width: :at_most(max_cost_width), align: :right }
}

// help.page_keys tells the user these.
table key_to_order(menu: Menu) -> Char {
  :standard   => 's'
  :vegetarian => 'v'
  :halal      => 'h'
}

const bold = Style { bold: true }

pub fn show(edit state: App) {
  plan = copy state.plan
  order = kitchen.order_for(plan)
  ui.label("If everyone were seated afresh at tables of {meals.commonest_seats(plan)}", style: bold)
  for menu in [Menu.vegetarian, Menu.halal] {
    show_estimate(menu, meals.estimate(plan, order, menu))
  }

  both = order.plates_of(:halal_vegetarian)
  if both > 0 {
    ui.label("  {both} halal vegetarian, with individual meals at any table.")
  }

  ui.label("")
  ui.label("As seated now: each menu's cost, with the individual meals that it needs", style: bold)
  var lines = order.tables.map((number, line) => (number, line))
  lines.retain(((_, line)) => line.menu != :standard or line.diners.needs != Plates {})
  lines.sort_by(((number, _)) => number)
  state.selected = ui.table_list("tables", headings, lines.size, state.selected, (row, at) => {
    (number, line) = lines[row]
    show_cell(columns[at].0, number, line, plan.prices)
  })

  (number, _) = lines.get(state.selected) else return
  for menu in Menu.all {
    if ui.is_pressed(:char(key_to_order(menu))) {
      _ = state.change((edit draft) => draft.put_table(number, Table {
        ..plan.table_at(number),
        menu,
      }))
    }
  }
}

fn show_estimate(menu: Menu, estimate: Estimate?) {
  found = estimate else return ui.label("  Nobody needs a {menu.label} table.")
  plates = found.guests.with_noun("individual meal", "individual meals")
  leftover = if found.leftover_plates > 0 {
    " and {found.leftover_plates.with_noun("meal", "meals")}"
  } else {
    ""
  }

  tables = "{found.tables.with_noun("whole table", "whole tables")}{leftover}"
  show_option("{found.guests} {menu.label}", plates, found.with_plates, found.with_tables)
  show_option("", tables, found.with_tables, found.with_plates)
}

fn show_option(who: Str, how: Str, cost: Ringgit, alternative: Ringgit) {
  change = if cost < 0 { "-{prices.format(-cost)}" } else { "+{prices.format(cost)}" }
  is_cheaper = cost < alternative
  ui.label(
    "  {who.pad_end(16)}{how.pad_end(30)}{change.pad_start(12)}{if is_cheaper { "  cheaper" } else { "" }}",
    style: Style { color: if is_cheaper { :green } else { :usual } },
  )
}

fn show_cell(column: Column, number: TableNumber, line: TableOrder, rates: Prices) {
  needs = line.diners.needs
  figure = match column {
    :number => "{number}"
    :guests => "{line.diners.guests}"
    :vegetarians => "{needs.vegetarian + needs.halal_vegetarian}"
    :halal_guests => "{needs.halal + needs.halal_vegetarian}"
    :cost(menu) => cost_text(line, menu, rates)
    :advice => return widgets.wrap_between(advice(line, rates), " ")
  }

  ui.label(figure, align: :right)
}

fn cost_text(line: TableOrder, menu: Menu, rates: Prices) -> Text {
  amount = prices.format(bill.table_cost(line.diners, menu, rates)).trim_prefix("RM ")
  marked = if menu == line.menu { "[{amount}]" } else { "{amount} " }
  marked.pad_start(min_cost_width)
}

fn advice(line: TableOrder, rates: Prices) -> List<Text> {
  best = meals.cheapest_menu(line.diners, rates)
  saving =
    bill.table_cost(line.diners, line.menu, rates) - bill.table_cost(line.diners, best, rates)
  if saving > 0 { ["{best.label} saves", prices.format(saving)] } else { [] }
}
