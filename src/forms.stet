// What the forms have in common: labeled fields, and reading what was typed in them.
import unicode
import extra/term_ui as ui
import extra/tui { Style }
import ./household { Name, is_name }
import ./widgets

const label_width = 24
const usual_keys = "tab next field  ←→ choose  enter save  esc cancel"

// A field that can't be accepted, and what to tell the user.
pub data BadField { message: Text }

pub type Outcome = open | submitted | canceled

// Draws a form, and returns what the latest key did to it. Enter submits it from any field.
pub fn dialog(title: Str, notice: Str, keys: Str = usual_keys, fields: fn()) -> Outcome {
  var outcome = Outcome.open
  ui.dialog("form", title, width: :fixed(64), () => {
    ui.intercept_keys(event => {
      if event is :key(:enter, _) { outcome = :submitted }
      outcome == :submitted
    })

    fields()
    if ui.is_pressed(:escape) { outcome = :canceled }
    widgets.notice(notice)
    ui.label(keys, style: Style { dim: true })
  })

  outcome
}

pub fn text_field(label: Str, edit value: Text, placeholder: Str = "") {
  labeled(label, () => _ = ui.text_input(label, edit value, placeholder: placeholder))
}

// While `is_offered`, typing or pasting replaces the value. Any edit ends that.
pub fn offered_field(label: Str, edit value: Text, edit is_offered: Bool, placeholder: Str) {
  ui.intercept_keys(event => {
    if is_offered and ui.has_focus(label) and inserts_text(event) {
      (value, is_offered) = ("", false)
    }

    false
  })

  text_field(label, edit value, placeholder)
  if ui.has_changed(label, value) { is_offered = false }
}

fn inserts_text(event: tui.Event) -> Bool {
  match event {
    :key(:char(_), :plain) => true
    :paste(text) => not text.is_empty()
    else => false
  }
}

pub fn choice_field(label: Str, choices: [Str], edit selected: Size) {
  labeled(label, () => ui.tabs(label, choices, edit selected))
}

fn labeled(label: Str, field: fn()) {
  ui.row(() => {
    has_focus = ui.has_focus(label)
    mark = if has_focus { ">" } else { " " }
    ui.label("{mark} {label}", style: Style { bold: has_focus }, width: :fixed(label_width))
    field()
  })
}

// Runs of spaces become one, since two spaces separate the columns of the printed lists.
// Pasted text may hold invisible characters, which would let one name pass for two.
pub fn read_name(typed: Str) -> Name {
  visible = unicode.split_where(typed, is_stray).join("")
  name = unicode.words(visible).join(" ")
  if not is_name(name) or looks_blank(name) {
    fail BadField { message: "Type a name, in printable characters." }
  }

  name
}

pub fn looks_blank(typed: Str) -> Bool {
  unicode.words(typed).all(word => word.chars.all(char => unicode.is_default_ignorable(char)))
}

// Joiners and variation selectors are invisible too, but they change how their neighbors are drawn.
fn is_stray(char: Char) -> Bool {
  is_joiner = char is '\u{200c}' | '\u{200d}'
  unicode.is_default_ignorable(char)
    and not is_joiner
    and unicode.category(char) != :nonspacing_mark
}

// A blank field stands for `usual`, which it shows as its placeholder.
pub fn read_number(label: Str, typed: Str, usual: Int, low: Int, high: Int) -> Int {
  claim if succeeds { low <= result <= high }

  number = if typed.is_blank() { some(usual) } else { typed.trim().to_int() }
  if number is some(value) and low <= value <= high { return value }
  fail BadField { message: "{label} must be a number from {low} to {high}." }
}
