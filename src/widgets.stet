// Ways of showing text that several pages and dialogs share.
import extra/term_ui as ui
import extra/tui { Style }

// Says what came of the last key, or of a clash.
pub fn notice(text: Str) { ui.text(text, style: Style { color: :yellow, bold: true }) }

// Wraps only between the parts, so that an amount is never cut short or parted from its RM.
pub fn wrap_between(parts: [Text], separator: Str, style: Style = Style {}) {
  ui.with_size(height: :fit, (columns, _) => {
    var lines = List<Text>()
    for part in parts {
      if edit lines.last() is some(line)
          and tui.display_width("{line}{separator}{part}") <= columns {
        line.add("{separator}{part}")
      } else {
        lines.push(part)
      }
    }

    for line in lines { ui.label(line, style: style) }
  })
}
