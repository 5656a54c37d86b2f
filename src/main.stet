// banquet FOLDER
//
// Plans the tables of a wedding banquet. The plan, the door list and the kitchen order are saved in
// FOLDER as they change.
import cli
import io
import screen_io { ScreenIo }
import system
import terminal
import extra/term_ui as ui
import ./app { App }
import ./banquet { Banquet }
import ./door_list
import ./order_sheet
import ./plan_file
import ./view

// Plans the tables of a wedding banquet, and keeps the plan and its lists in FOLDER.
data Options { folder: cli.File }

Options is cli.Cli { folder as "FOLDER" }

const save_interval = 250ms

// How long the program has to finish after a signal such as SIGTERM.
const time_to_stop = 5s

// Without the mouse, text can be selected as usual. Without Alt, a key just after Esc isn't lost.
fn keyboard_only() -> ui.Options { ui.Options { uses_mouse: false, uses_alt: false } }

type Failure { message: LogLine }

// `saved` is the plan that this run last wrote to the folder.
type State { app: App, saved: Frozen<Banquet>? = none }

// Nothing is saved until this run has locked the folder, and then loaded its plan. That the lock is
// held to the end is only tested.
claim before io.save(_, _, _) { io.lock returned _ and load returned _ }
claim before load(_) { io.lock returned _ }
claim never uses files except [files.read, io.make_folders, io.lock, io.save]

// The lists are printed without starting the program, so they too have to outlast a power cut.
claim before io.save(_, _, durable) { durable }

fn load(folder: Path) -> Banquet {
  // A file that's there but can't be read, or isn't a plan, is never taken for a new plan.
  claim if succeeds {
    (last plan_file.decode returned plan and identical(result, plan))
      or io.read failed io.Error { reason: :missing, .. }
  }

  contents = io.read("{folder}/plan.json") catch e {
    if e.reason is :missing { return Banquet.new() }
    fail Failure { message: "can't read the plan: {e}" }
  }

  plan_file.decode(contents) catch e {
    fail Failure { message: "plan.json isn't a valid plan: {system.unquoted_line(e.reason)}" }
  }
}

fn save_changes(folder: Path, edit state: State) {
  plan = state.app.plan
  if state.saved == some(plan) { return }
  state.saved = none  // A save that fails may still have changed the folder.
  io.save("{folder}/plan.json", plan_file.encode(plan))
  save_lists(folder, plan)
  state.saved = plan
}

// If one list can't be saved, the other is still brought up to date.
fn save_lists(folder: Path, plan: Banquet) {
  var door_problem: io.Error? = none
  io.save("{folder}/door-list.txt", door_list.text(plan)) catch e { door_problem = e }
  io.save("{folder}/kitchen-order.txt", order_sheet.text(plan))
  if door_problem is some(problem) { fail problem }
}

// The user can carry on after a failure, and the save is tried again.
fn autosave(folder: Path, edit state: State) {
  if ui.every("save", save_interval) {
    state.app.save_problem = none
    save_changes(folder, edit state) catch e { state.app.save_problem = "{e}" }
  }
}

// Two runs on one folder would each overwrite the other's changes.
fn lock(folder: Path) -> io.Lock {
  io.make_folders(folder)
  io.lock("{folder}/", 0s)
}

fn run(folder: Path) -> ui.Ending {
  _lock = lock(folder) catch e {
    if e.reason is :busy {
      fail Failure { message: "that plan is already open somewhere else" }
    }

    fail Failure { message: "can't use the folder: {e}" }
  }

  var state = State { app: App.new(load(folder)) }
  (ending, received) = terminal.full_screen(time_to_stop, screen => with ScreenIo = screen.io() {
    ui.run(
      edit state,
      keyboard_only(),
      (edit draft, edit provider) => with ui.View = edit provider {
        view.show(edit draft.app)
        autosave(folder, edit draft)
      },
    )
  }) catch e {
    fail Failure { message: "can't use the terminal: {e}" }
  }

  // If a signal stopped the program, it exits by that signal once main has returned.
  if received is some(signal) { Signals.exit_with_signal(signal) }

  save_changes(folder, edit state) catch e {
    Console.print(plan_file.encode(state.app.plan))
    fail Failure { message: "can't save, so the plan is printed above: {e}" }
  }

  ending
}

fn main() -> u8 {
  options = cli.read<Options>("banquet") catch e { return cli.report(e) }
  ending = run(options.folder.path()) catch failure {
    return io.report(1, "banquet: {failure.message}")
  }

  match ending {
    :quit => 0
    :interrupted => 130  // as a shell reports Ctrl-C
  }
}
