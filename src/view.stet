// The whole screen, and the keys that work anywhere on it.
import extra/term_ui as ui
import extra/tui { Style }
import ./app { App }
import ./grid

pub fn show(edit state: App) {
  ui.intercept_keys(event => {
    :key(key, _) = event else return false
    state.notice.clear()
    not state.typed.is_empty() and grid.edit_count(edit state, key)
  })

  grid.show(edit state)
  if ui.is_pressed(:char('q'), help: "quit") { ui.quit() }
  ui.label(state.notice, style: Style { color: :yellow, bold: true })
  ui.key_help()
}
