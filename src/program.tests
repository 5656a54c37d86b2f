// Runs the real main on a simulated machine, with its plan in the folder "wedding".
import io
import extra/tui
import server/scenarios { HostProcess, becomes_true, read_file, start_command }
import ./plan_file
import ./samples { household_of, plan_with }

pub fn screen(program: HostProcess) -> Text {
  var pane = tui.Pane.new(80, 24, 0)
  _ = pane.push(program.terminal_output().bytes)
  pane.frame(0).text()
}

// What the program printed once it had left the screen.
pub fn last_words(program: HostProcess) -> Text {
  (_, some(printed)) =
    program.terminal_output().cut_text("\x1b[?1049l") else panic("it hasn't left the screen")
  printed.replace("\r", "")
}

// Types the keys, and waits for the screen to show the text.
pub fn press(program: HostProcess, keys: Str, expected: Str) {
  program.type_text(keys)
  expect becomes_true(1s, () => screen(program).contains(expected))
}

pub fn open() -> HostProcess {
  program = start_command("wedding", has_terminal: true)
  press(program, "", "Household")
  program
}

// Opens a plan, and then puts something else in its file.
pub fn open_and_replace(contents: Str, original: Text = just_tan()) -> HostProcess {
  scenarios.write_file("wedding/plan.json", original)
  program = open()
  scenarios.wait(1s)
  scenarios.write_file("wedding/plan.json", contents)
  program
}

pub fn saved_names(folder: Str = "wedding") -> List<Text> {
  contents = read_file("{folder}/plan.json") else return []
  plan_file.decode(contents).households.map(household => household.name)
}

pub fn saved_lists() -> (Text, Text) {
  (io.read_text("wedding/door-list.txt"), io.read_text("wedding/kitchen-order.txt"))
}

pub fn just_tan() -> Text { plan_file.encode(plan_with([household_of("Tan", "2 2")])) }

pub fn tan_and_aziz() -> Text {
  plan_file.encode(plan_with([household_of("Tan", "2 2"), household_of("Aziz", "4@3h")]))
}

pub fn tan_and_lim() -> Text {
  plan_file.encode(plan_with([household_of("Tan", "2 2"), household_of("Lim", "- -")]))
}

pub fn tan_and_ong() -> Text {
  plan_file.encode(plan_with([household_of("Tan", "2 2"), household_of("Ong", "- -")]))
}
