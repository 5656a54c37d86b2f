// The whole screen, and the keys that work anywhere on it.
import extra/term_ui as ui
import extra/tui { Style }
import ./app { App }
import ./grid
import ./guest_list
import ./household_form
import ./table_form

pub fn show(edit state: App) {
  ui.intercept_keys(event => {
    :key(key, _) = event else return false
    state.notice.clear()
    not state.typed.is_empty() and grid.edit_count(edit state, key)
  })

  grid.show(edit state)
  if ui.is_pressed(:char('u'), help: "undo") { state.undo() }
  if ui.is_pressed(:char('U')) { state.redo() }
  if ui.is_pressed(:char('q'), help: "quit") { ui.quit() }

  // An open dialog shows the notice itself.
  notice = if state.dialog is :closed { state.notice } else { "" }
  ui.label(notice, style: Style { color: :yellow, bold: true })
  if state.save_problem is some(problem) {
    ui.label("NOT SAVED: {problem}", style: Style { color: :red, bold: true })
  }

  ui.key_help()
  show_dialog(edit state)
}

fn show_dialog(edit state: App) {
  state.dialog = match replace(edit state.dialog, :closed) {
    :closed => :closed
    :guests(selected) => guest_list.show(edit state, selected)
    :table(form) => table_form.show(edit state, form)
    :household(form) => household_form.show(edit state, form)
  }
}
