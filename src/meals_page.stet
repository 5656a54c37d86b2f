// The page that compares individual meals with special tables: first for the whole banquet, and
// then for each table as it's seated.
import extra/term_ui as ui
import extra/tui { Style }
import ./app { App }
import ./banquet { Menu, Table }
import ./bill
import ./household { TableNumber }
import ./kitchen { Order, Plates, TableOrder }
import ./meals { Estimate }
import ./prices { Prices, Ringgit }
import ./widgets

// A column of costs widens as needed, up to the longest amount below a million.
const min_cost_width = 10
const max_cost_width = "[999,999.99]".size

const columns = [
  ui.TableColumn { title: "Table", width: :fixed(5), align: :right },
  ui.TableColumn { title: "All", width: :fixed(3), align: :right },
  ui.TableColumn { title: "Veg", width: :fixed(3), align: :right },
  ui.TableColumn { title: "Hal", width: :fixed(3), align: :right },
  ui.TableColumn { title: "Standard", width: :at_most(max_cost_width), align: :right },
  ui.TableColumn { title: "Vegetarian", width: :at_most(max_cost_width), align: :right },
  ui.TableColumn { title: "Halal", width: :at_most(max_cost_width), align: :right },
  ui.TableColumn { title: "Advice" },
]

const bold = Style { bold: true }

pub fn show(edit state: App) {
  plan = copy state.plan
  order = kitchen.order_for(plan)
  ui.label("If everyone were seated afresh at tables of {meals.commonest_seats(plan)}", style: bold)
  for menu in [Menu.vegetarian, Menu.halal] {
    show_estimate(menu, meals.estimate(plan, order, menu))
  }

  both = order.plates_of(:halal_vegetarian)
  if both > 0 {
    ui.label("  {both} halal vegetarian, with individual meals at any table.")
  }

  ui.label("")
  ui.label("As seated now: each menu's cost, with the individual meals that it needs", style: bold)
  var lines = order.tables.map((number, line) => (number, line))
  lines.retain(((_, line)) => line.menu != :standard or line.diners.needs != Plates {})
  lines.sort_by(((number, _)) => number)
  state.selected = ui.table_list("tables", columns, lines.size, state.selected, (row, column) => {
    (number, line) = lines[row]
    if column == columns.size - 1 {
      widgets.wrap_between(advice(line, plan.prices), " ")
    } else {
      ui.label(cell_text(number, line, column, plan.prices), align: columns[column].align)
    }
  })

  (number, _) = lines.get(state.selected) else return
  for menu in Menu.all {
    if ui.is_pressed(:char(Char(menu.label[0]))) {
      _ = state.change((edit draft) => draft.put_table(number, Table {
        ..plan.table_at(number),
        menu,
      }))
    }
  }
}

fn show_estimate(menu: Menu, estimate: Estimate?) {
  found = estimate else return ui.label("  Nobody needs a {menu.label} table.")
  plates = found.guests.with_noun("individual meal", "individual meals")
  leftover = if found.leftover_plates > 0 {
    " and {found.leftover_plates.with_noun("meal", "meals")}"
  } else {
    ""
  }

  tables = "{found.tables.with_noun("whole table", "whole tables")}{leftover}"
  show_option("{found.guests} {menu.label}", plates, found.with_plates, found.with_tables)
  show_option("", tables, found.with_tables, found.with_plates)
}

fn show_option(who: Str, how: Str, cost: Ringgit, alternative: Ringgit) {
  change = if cost < 0 { "-{prices.format(-cost)}" } else { "+{prices.format(cost)}" }
  is_cheaper = cost < alternative
  ui.label(
    "  {who.pad_end(16)}{how.pad_end(30)}{change.pad_start(12)}{if is_cheaper { "  cheaper" } else { "" }}",
    style: Style { color: if is_cheaper { :green } else { :usual } },
  )
}

fn cell_text(number: TableNumber, line: TableOrder, column: Size, rates: Prices) -> Text {
  needs = line.diners.needs
  match column {
    0 => "{number}"
    1 => "{line.diners.guests}"
    2 => "{needs.vegetarian + needs.halal_vegetarian}"
    3 => "{needs.halal + needs.halal_vegetarian}"
    else => {
      menu = Menu.all[column - 4]
      amount = prices.format(bill.table_cost(line.diners, menu, rates)).trim_prefix("RM ")
      marked = if menu == line.menu { "[{amount}]" } else { "{amount} " }
      marked.pad_start(min_cost_width)
    }
  }
}

fn advice(line: TableOrder, rates: Prices) -> List<Text> {
  best = meals.cheapest_menu(line.diners, rates)
  saving =
    bill.table_cost(line.diners, line.menu, rates) - bill.table_cost(line.diners, best, rates)
  if saving > 0 { ["{best.label} saves", prices.format(saving)] } else { [] }
}
