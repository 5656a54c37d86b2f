// Runs the whole interface without a terminal.
import extra/term_ui as ui
import ./app { App, Page }
import ./banquet { Banquet }
import ./keys { to_page }
import ./view

pub data Driver { state: App, session: ui.Session, screen: Text = "" }

pub fn Driver.new(take plan: Banquet, size: (Int, Int) = (80, 24)) -> Driver {
  var driver = Driver { state: App.new(plan), session: ui.Session.new(size) }
  driver.press("")
  driver
}

pub fn Driver.press(edit self, keys: Str) {
  @session.send_keys(keys, uses_alt: false)
  edit state = @state
  frame = @session.render((edit provider) => with ui.View = edit provider { view.show(edit state) })
  @screen = frame.text()
}

pub fn Driver.go_to(edit self, page: Page) { @press(to_page(page, from: @state.page)) }

// Looks for the words on one line of the screen, however they're spaced.
pub fn Driver.shows(self, words: Str) -> Bool {
  @screen.lines().any(line => line.words().list().join(" ").contains(words))
}
