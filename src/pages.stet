// The pages that report on the plan.
import extra/term_ui as ui
import ./app { App }
import ./checks

// Shows a printed list, whose lines wrap if the screen is too narrow for them.
pub fn sheet(name: Str, text: Str) {
  lines = text.lines()
  ui.scroll_list(name, lines.size, at => ui.text(lines[at]))
}

pub fn concerns(edit state: App) {
  found = checks.concerns(state.plan)
  if found.is_empty() {
    return empty_page("Nobody is waiting or split, and every wish is met.")
  }

  state.selected = ui.list("concerns", found.size, state.selected, at => ui.text(found[at].text))
  if ui.is_pressed(:enter) { state.go_to_household(found[state.selected].row) }
}

pub fn empty_page(message: Str) {
  ui.text(message)
  ui.spacer()
}
