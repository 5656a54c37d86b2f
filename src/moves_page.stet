// The page that lists the sparse tables, each with the moves that would empty it.
import extra/term_ui as ui
import extra/tui { Style }
import ./app { App }
import ./banquet { Banquet }
import ./household { TableNumber }
import ./moves { Move }
import ./pages
import ./prices { Ringgit }
import ./suggest { Suggestion }

const scroll_bar_width = 2

// An item of the list: a suggestion's position, and the range of its moves that the item shows. The
// list scrolls by whole items, so a suggestion that's taller than it has several parts.
data Part { suggestion: Size, first: Size, end: Size }

pub fn show(edit state: App) {
  if state.plan.households.any(household => household.is_partly_seated()) {
    ui.text("Where a household is partly seated, room is being left for its waiting guests.")
  }

  found = copy state.suggestions
  if found.is_empty() {
    return pages.empty_page("Every unpinned table in use is over half full.")
  }

  ui.with_size((columns, rows) => {
    parts = parts_of(state.plan, found, max(columns - scroll_bar_width, 1), rows)
    current = parts.find_last_where(
      part => (part.suggestion, part.first) <= (state.selected, state.first_move)
    ) else panic("the first part begins at the first move")
    next = ui.list("suggestions", parts.size, current, at => {
      describe(state.plan, found[parts[at].suggestion], parts[at])
    })

    (state.selected, state.first_move) = (parts[next].suggestion, parts[next].first)
  })

  chosen = found[state.selected]
  if chosen.finding is :way(proposed, _) and ui.is_pressed(:enter) {
    if state.change((edit plan) => plan = moves.empty_table(plan, chosen.from, proposed)) {
      state.notice = "Table {chosen.from} is now empty. Press u to undo."
    }
  }
}

fn parts_of(plan: Banquet, found: [Suggestion], columns: Size, rows: Size) -> List<Part> {
  var parts = List<Part>()
  for at, suggestion in found {
    :way(proposed, saving) = suggestion.finding else {
      parts.push(Part { suggestion: at, first: 0, end: 0 })
      continue
    }

    heights = proposed.map(move => height(move_text(plan, suggestion.from, move), columns))
    room = rows - height(heading(plan, suggestion.from, proposed, saving), columns)

    // If there are several parts, each ends in a line that says so.
    room_in_part = if heights.sum() <= room { room } else { room - 1 }
    var first = 0
    for next in 1..heights.size {
      if heights[first..=next].sum() > room_in_part {
        parts.push(Part { suggestion: at, first, end: next })
        first = next
      }
    }

    parts.push(Part { suggestion: at, first, end: heights.size })
  }

  parts
}

fn height(text: Str, columns: Size) -> Size {
  if tui.display_width(text) <= columns { return 1 }
  tui.wrap([tui.Run { text, style: Style {} }], columns).size
}

fn describe(plan: Banquet, suggestion: Suggestion, part: Part) {
  from = suggestion.from
  table_text = "table {from} ({plan.seated_at(from)} of {plan.table_at(from).seats})"
  match suggestion.finding {
    :way(proposed, saving) => {
      ui.text(heading(plan, from, proposed, saving), style: Style { bold: true })
      for move in proposed[part.first..part.end] { ui.text(move_text(plan, from, move)) }
      if part.end - part.first < proposed.size {
        ui.label(
          "    Moves {part.first + 1}-{part.end} of {proposed.size}. ↑↓ shows the rest, and Enter makes them all."
        )
      }
    }
    :no_way => ui.text("Keep {table_text}: no tables in use can take them all.")
    :gave_up => ui.text("No answer for {table_text}: there were too many arrangements to try.")
  }
}

// Every heading is measured for each frame, so this counts only the households that move.
fn heading(plan: Banquet, from: TableNumber, proposed: [Move], saving: Ringgit) -> Text {
  seated = proposed.sum(move => plan.households[move.row].seated_at(from))
  "Empty table {from} ({seated} of {plan.table_at(from).seats}): {effect(saving)}"
}

fn effect(saving: Ringgit) -> Text {
  if saving > 0 { return "saves {prices.format(saving)}" }
  if saving < 0 { "costs {prices.format(-saving)} more" } else { "the bill stays the same" }
}

fn move_text(plan: Banquet, from: TableNumber, move: Move) -> Text {
  household = plan.households[move.row]
  rejoins = if household.seated_at(move.to) > 0 { ", joining their household" } else { "" }
  "    {household.name} ({household.seated_at(from)}) to table {move.to}{rejoins}"
}

pub fn hint(plan: Banquet) -> Text {
  waiting = plan.households.sum(household => household.waiting())
  if waiting == 0 {
    return "Pinned tables are left alone, and those who sit together stay together."
  }

  "{waiting} still waiting for a seat, so you may need these tables after all."
}
