// The dialog for choosing a household by name: to jump to it, or to keep it together with another
// or apart.
import unicode
import extra/term_ui as ui
import extra/tui { Style }
import ./app { App, Dialog }
import ./banquet { Banquet, Wish }

// `tying` is the household whose wishes are being set, or none if this is just a search.
pub data Picker { tying: Size? = none, query: Text = "", selected: Size = 0 }

table next_wish(wish: Wish?) -> Wish? {
  none            => :together
  some(:together) => :apart
  some(:apart)    => none
}

// Returns the dialog to show next.
pub fn show(edit state: App, take opened: Picker) -> Dialog {
  var picker = opened, is_entered = false, is_closing = false
  plan = copy state.plan
  title = if picker.tying is some(row) { "Keep {plan.households[row].name}…" } else { "Find" }
  var matches = List<Size>()
  ui.dialog("picker", title, width: :fixed(64), () => {
    is_entered = ui.text_input("query", edit picker.query, placeholder: "Type part of a name")
    if ui.has_changed("query text", picker.query) { picker.selected = 0 }
    matches = picker.matches(plan)
    picker.selected = ui.list(
      "matches",
      matches.size,
      picker.selected,
      takes_focus: false,
      height: :fixed(10),
      at => { ui.label(picker.describe(plan, matches[at])) },
    )

    is_closing = ui.is_pressed(:escape)
    action = if picker.tying is none { "go there" } else { "together, apart or neither" }
    ui.label("↑↓ choose  enter {action}  esc close", style: Style { dim: true })
  })

  if is_entered and matches.get(picker.selected) is some(chosen) {
    row = picker.tying else {
      state.go_to_household(chosen)
      return :closed
    }

    wish = next_wish(plan.wish_between(row, chosen))
    _ = state.change((edit draft) => draft.set_wish(row, chosen, wish))
  }

  if is_closing { :closed } else { :picker(picker) }
}

fn Picker.matches(self, plan: Banquet) -> List<Size> {
  query = unicode.name_key(@query)
  var rows = List<Size>()
  for row, household in plan.households {
    if @tying != some(row) and unicode.name_key(household.name).contains(query) { rows.push(row) }
  }

  rows
}

fn Picker.describe(self, plan: Banquet, other: Size) -> Text {
  name = plan.households[other].name
  row = @tying else return name
  "{(plan.wish_between(row, other)?.label else "").pad_end(14)}{name}"
}
