// What the user is told about the keys.
import ./app { Page }

// The two lines at the foot of the screen: the page's own keys, and those that work on every page.
pub table page_keys(page: Page) -> Str {
  :seating                        => "0-9 count  space seat  enter guests  a add  e edit  k together/apart  t table"
  :checks                         => "↑↓ choose  enter go to the household"
  :meals                          => "↑↓ choose  s order standard  v order vegetarian  h order halal"
  :moves                          => "↑↓ choose  enter make these moves"
  :arrange                        => "←→ choose a proposal  ↑↓ scroll  enter take it"
  :door_list or :kitchen or :keys => "↑↓ scroll"
}

pub const common_keys = "tab next page  $ prices  u undo  ? all keys  q quit"

pub const all_keys = """
  ON THE SEATING GRID
  arrows   Move. So do Page Up, Page Down, Home and End.
  0-9      Type how many of the household sit at this table, and then Enter.
  space    Seat everyone in the household who is waiting.
  delete   Send those at this table back to wait.
  enter    List the household's guests, to change one's meal, age or seat.
  a e x    Add, edit or remove a household.
  n t X    Add, edit or remove a table. Editing sets its seats, menu and pin.
  s        Swap this table's guests, dishes, name and pin with another's.
  k        Keep the household together with another, or apart.
  /        Find a household.
  Marks    /3 split household   * pinned   V vegetarian   H halal   B G side

  ON EVERY PAGE
  tab      Next page. Shift-Tab goes back.
  $        Set the prices, and the venue's minimum number of tables.
  u U      Undo, and redo.
  q        Quit. Every change is saved as it's made.
  """
