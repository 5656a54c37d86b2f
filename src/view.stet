// The whole screen, and the keys that work anywhere on it.
import extra/term_ui as ui
import extra/tui { Style }
import ./app { App, Page }
import ./arrange_page
import ./banquet { Banquet }
import ./bill
import ./checks
import ./door_list
import ./grid
import ./guest_list
import ./help
import ./household_form
import ./kitchen
import ./meals_page
import ./moves_page
import ./order_sheet
import ./pages
import ./picker
import ./prices
import ./prices_form { PricesForm }
import ./swap_form
import ./table_form
import ./widgets

pub fn show(edit state: App) {
  has_clash = not state.clashes.is_empty()
  ui.intercept_keys(event => {
    if has_clash { hold_until_dismissed(edit state, event) } else { begin_key(edit state, event) }
  })

  page_titles(state)
  widgets.wrap_between(summary(state.plan), " · ", Style { bold: true })
  if state.page != :seating { ui.separator() }
  lay_out_page(has_clash, () => show_page(edit state))

  if ui.is_pressed(:tab) { state.turn_page(1) }
  if ui.is_pressed(:tab, mods: :shift) { state.turn_page(-1) }
  if ui.is_pressed(:char('?')) { state.page = :keys }
  if ui.is_pressed(:char('$')) { state.dialog = :prices(PricesForm {}) }
  if ui.is_pressed(:char('u')) { state.undo() }
  if ui.is_pressed(:char('U')) { state.redo() }
  if ui.is_pressed(:char('q')) { ui.quit() }

  status_lines(state)
  show_dialog(edit state)
}

// A screen that's too small ordinarily loses its last lines. The notice of a clash is among those,
// so then the page goes in a column that takes only the rows that are left. There's otherwise no
// column at all, since one of `:auto` height would cut the page short too.
fn lay_out_page(has_clash: Bool, page: fn()) {
  if has_clash { ui.column(height: :fill, page) } else { page() }
}

fn show_page(edit state: App) {
  match state.page {
    :seating => grid.show(edit state)
    :checks => pages.concerns(edit state)
    :meals => meals_page.show(edit state)
    :moves => moves_page.show(edit state)
    :arrange => arrange_page.show(edit state)
    :door_list => pages.sheet("door list", door_list.text(state.plan))
    :kitchen => pages.sheet("kitchen order", order_sheet.text(state.plan))
    :keys => pages.sheet("keys", help.all_keys)
  }
}

// Any key clears the last one's notice. Returns true if a count that's being typed takes the key.
fn begin_key(edit state: App, event: tui.Event) -> Bool {
  :key(key, mods) = event else return false
  state.notice.clear()

  // Keys with Ctrl redraw, suspend or interrupt, and have nothing to do with the count.
  not state.typed.is_empty() and not mods.has_ctrl and grid.edit_count(edit state, key)
}

// After a clash, whatever is still being typed was meant for our plan, and mustn't reach theirs.
// Returns false only for the keys that interrupt, suspend and redraw.
fn hold_until_dismissed(edit state: App, event: tui.Event) -> Bool {
  if event is :key(:escape, _) { state.clashes.clear() }
  event is not :key(:char('c' | 'z' | 'l'), :ctrl)
}

fn page_titles(state: App) {
  concerns = checks.concerns(state.plan).size
  runs = Page.all.map(page => {
    count = if page == :checks and concerns > 0 { " ({concerns})" } else { "" }
    is_open = page == state.page
    tui.Run { text: " {page.title}{count} ", style: Style { reverse: is_open, dim: not is_open } }
  })

  ui.styled_text(runs, wraps: false)
}

fn summary(plan: Banquet) -> List<Text> {
  order = kitchen.order_for(plan)
  cost = bill.bill_for(order, plan.prices)
  [
    "{order.seated()} seated, {order.waiting.guests} waiting",
    "{plan.households.count(household => household.is_split())} split",
    cost.describe_tables(),
    prices.format(cost.total),
  ]
}

fn status_lines(state: App) {
  if state.clash_notice() is some(notice) {
    widgets.notice("{notice} Press Esc to go on.")
  } else if state.dialog is :closed and not state.notice.is_empty() {
    widgets.notice(state.notice)  // An open dialog shows the notice itself.
  } else {
    show_hint(state)
  }

  if state.save_problem is some(problem) {
    ui.label("NOT SAVED: {problem}", style: Style { color: :red, bold: true })
  }

  ui.label(help.page_keys(state.page), style: Style { dim: true })
  ui.label(help.common_keys, style: Style { dim: true })
}

fn show_hint(state: App) {
  match state.page {
    :seating => grid.show_cursor(state)
    :checks => ui.label("None of these stops the lists from being printed.")
    :meals => ui.label("Costs are in RM. The menu that's ordered is in [brackets].")
    :moves => ui.label(moves_page.hint(state.plan))
    :arrange => ui.label(arrange_page.hint(state.start))
    :door_list => ui.label("To print this, open door-list.txt in the plan's folder.")
    :kitchen => ui.label("To print this, open kitchen-order.txt in the plan's folder.")
    :keys => ui.label("")
  }
}

fn show_dialog(edit state: App) {
  state.dialog = match replace(edit state.dialog, :closed) {
    :closed => :closed
    :guests(selected) => guest_list.show(edit state, selected)
    :table(form) => table_form.show(edit state, form)
    :swap(form) => swap_form.show(edit state, form)
    :prices(form) => prices_form.show(edit state, form)
    :picker(opened) => picker.show(edit state, opened)
    :household(form) => household_form.show(edit state, form)
  }
}
