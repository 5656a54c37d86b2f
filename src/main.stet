// banquet FOLDER
//
// Plans the tables of a wedding banquet. The plan, the door list and the kitchen order are saved in
// FOLDER as they change.
import cli
import io
import screen_io { ScreenIo }
import terminal
import extra/term_ui as ui
import ./ending
import ./shared_folder { Failure, State }
import ./signals
import ./view

// Plans the tables of a wedding banquet, and keeps the plan and its lists in FOLDER.
data Options { folder: cli.File }

Options is cli.Cli { folder as "FOLDER" }

const save_interval = 250ms

// Nothing is saved until this run has locked the folder, and then loaded its plan. That the lock is
// held to the end is only tested.
claim before io.save(_, _, _) { io.lock returned _ }
claim before io.save_new(_, _, _) { io.lock returned _ }
claim before shared_folder.load(_, _) { io.lock returned _ }

claim never uses files except [
  files.read,
  io.make_folders,
  io.lock,
  io.save,
  shared_folder.set_aside,
]

claim never uses io.save except [shared_folder.update_files]
claim never uses shared_folder.set_aside except [shared_folder.catch_up, shared_folder.save_at_end]

// The lists are printed without starting the program, so they too have to outlast a power cut.
claim before io.save(_, _, durable) { durable }

pub fn main() -> u8 {
  options = cli.read<Options>("banquet") catch e { return cli.report(e) }
  ui_ending = run(options.folder.path()) catch failure {
    return io.report(1, "banquet: {failure.message}")
  }

  match ui_ending {
    :quit => 0
    :interrupted => 130  // as a shell reports Ctrl-C
  }
}

fn run(folder: Path) -> ui.Ending {
  _lock = shared_folder.lock(folder)
  var state = shared_folder.open_plan(folder)
  signals.until_any(() => {
    ui_ending = take_over_screen(folder, edit state)
    as_cleanup(() => {
      last_save = shared_folder.save_at_end(folder, edit state)
      ending.report(last_save, state.app)
    })

    ui_ending
  })
}

fn take_over_screen(folder: Path, edit state: State) -> ui.Ending {
  (ui_ending, _) = terminal.full_screen(
    signals.time_to_stop,
    screen => with ScreenIo = screen.io() {
      ui.run(
        edit state,
        keyboard_only(),
        (edit draft, edit provider) => with ui.View = edit provider {
          view.show(edit draft.app)
          autosave(folder, edit draft)
        },
      )
    },
  ) catch e {
    fail Failure { message: "can't use the terminal: {e}" }
  }

  ui_ending
}

// Without the mouse, text can be selected as usual. Without Alt, a key just after Esc isn't lost.
fn keyboard_only() -> ui.Options { ui.Options { uses_mouse: false, uses_alt: false } }

// The user can carry on after a failure, and the save is tried again.
fn autosave(folder: Path, edit state: State) {
  if ui.every("save", save_interval) {
    state.app.save_problem = none
    shared_folder.save_changes(folder, edit state) catch e { state.app.save_problem = "{e}" }
  }
}
