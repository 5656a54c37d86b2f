// The page that lists the sparse tables, each with the moves that would empty it.
import extra/term_ui as ui
import extra/tui { Style }
import ./app { App }
import ./banquet { Banquet }
import ./household { TableNumber }
import ./moves { Move }
import ./pages
import ./prices { Ringgit }
import ./suggest { Suggestion }

pub fn show(edit state: App) {
  if state.plan.households.any(party => party.is_partly_seated()) {
    ui.text("Where a household is partly seated, room is being left for its waiting guests.")
  }

  found = copy state.suggestions
  if found.is_empty() {
    return pages.empty_page("Every unpinned table in use is over half full.")
  }

  state.selected =
    ui.list("suggestions", found.size, state.selected, at => describe(state.plan, found[at]))
  chosen = found[state.selected]
  if chosen.finding is :way(proposed, _) and ui.is_pressed(:enter) {
    if state.change((edit plan) => plan = moves.empty_table(plan, chosen.from, proposed)) {
      state.notice = "Table {chosen.from} is now empty. Press u to undo."
    }
  }
}

fn describe(plan: Banquet, suggestion: Suggestion) {
  from = suggestion.from
  table_text = "table {from} ({plan.seated_at(from)} of {plan.table_at(from).seats})"
  match suggestion.finding {
    :way(proposed, saving) => {
      ui.text("Empty {table_text}: {effect(saving)}", style: Style { bold: true })
      for move in proposed { ui.text("    {move_text(plan, from, move)}") }
    }
    :no_way => ui.text("Keep {table_text}: no tables in use can take them all.")
    :gave_up => ui.text("No answer for {table_text}: there were too many arrangements to try.")
  }
}

fn effect(saving: Ringgit) -> Text {
  if saving > 0 { return "saves {prices.format(saving)}" }
  if saving < 0 { "costs {prices.format(-saving)} more" } else { "the bill stays the same" }
}

fn move_text(plan: Banquet, from: TableNumber, move: Move) -> Text {
  party = plan.households[move.row]
  rejoins = if party.seated_at(move.to) > 0 { ", joining their household" } else { "" }
  "{party.name} ({party.seated_at(from)}) to table {move.to}{rejoins}"
}

pub fn hint(plan: Banquet) -> Text {
  waiting = plan.households.sum(party => party.waiting())
  if waiting == 0 {
    return "Pinned tables are left alone, and those who sit together stay together."
  }

  "{waiting} still waiting for a seat, so you may need these tables after all."
}
