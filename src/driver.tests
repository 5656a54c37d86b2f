// Runs the whole interface without a terminal.
import extra/term_ui as ui
import ./app { App }
import ./banquet { Banquet }
import ./view

pub const up = "\x1b[A"
pub const down = "\x1b[B"
pub const right = "\x1b[C"
pub const left = "\x1b[D"
pub const escape = "\x1b"

pub fn paste(text: Str) -> Text { "\x1b[200~{text}\x1b[201~" }

pub data Driver { state: App, session: ui.Session, screen: Text = "" }

pub fn Driver.new(take plan: Banquet, size: (Int, Int) = (80, 24)) -> Driver {
  var driver = Driver { state: App.new(plan), session: ui.Session.new(size) }
  driver.press("")
  driver
}

pub fn Driver.press(edit self, keys: Str) {
  @session.send_keys(keys, uses_alt: false)
  edit state = @state
  frame = @session.render((edit provider) => with ui.View = edit provider { view.show(edit state) })
  @screen = frame.text()
}

// Looks for the words on one line of the screen, however they're spaced.
pub fn Driver.shows(self, words: Str) -> Bool {
  @screen.lines().any(line => line.words().list().join(" ").contains(words))
}
