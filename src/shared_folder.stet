// The folder that holds plan.json and the two lists. The other family may save there at any time.
// The claims about every save that the program makes are in main.stet.
import io
import system
import ./app { App }
import ./banquet { Banquet }
import ./door_list
import ./order_sheet
import ./plan_file

// Why the program can't start or can't save, in words for the user.
pub data Failure { message: LogLine }

pub Failure is Shown {
  fn text(self) -> LogLine { @message }
}

// plan.json holds our plan, and it's only a list that couldn't be saved.
pub type UnsavedList { problem: io.Error }

pub UnsavedList is Shown {
  fn text(self) -> LogLine { "{@problem}" }
}

// What plan.json held at some time. Comparing its bytes is far quicker than decoding them again.
type Version { plan: Frozen<Banquet>, contents: Frozen<List<u8>> }

pub type State {
  pub app: App,
  // What this run last read from plan.json or wrote to it. After a save that failed, there are two,
  // since the file may hold either.
  known: List<Version> = [],
  // The plan that needn't be written to plan.json again, and the same for the two lists.
  saved: Frozen<Banquet>? = none,
  listed: Frozen<Banquet>? = none,
  // The subfolder that this run last tried to set its plan aside in.
  last_aside: Text? = none,
}

// Two runs on one folder would each overwrite the other's changes.
pub fn lock(folder: Path) -> io.Lock {
  {
    io.make_folders(folder)
    io.lock("{folder}/", 0s)
  } catch e {
    if e.reason is :busy {
      fail Failure { message: "that plan is already open somewhere else" }
    }

    fail Failure { message: "can't use the folder: {e}" }
  }
}

// Lists with no plan.json may be the last record of a plan, and a new one would blank them.
pub fn open_plan(folder: Path) -> State {
  if load(folder) is some(found) {
    return State { app: App.new(found.plan.value), known: [found] }
  }

  has_lists = (io.exists("{folder}/door-list.txt")
      or io.exists("{folder}/kitchen-order.txt")) catch e {
    fail Failure { message: "can't use the folder: {e}" }
  }

  if has_lists {
    fail Failure {
      message: "plan.json is missing, but the door list or the kitchen order is there. Bring plan.json back, or remove the lists to start a new plan.",
    }
  }

  State { app: App.new(Banquet.new()) }
}

// Returns none if there's no file.
fn load(folder: Path, known: [Version] = []) -> Version? {
  // A file that's there but can't be read, or isn't a plan, is never taken for a new plan.
  claim if succeeds {
    if result is some(found) {
      (last plan_file.decode returned plan and identical(found.plan.value, plan))
        or (last io.read returned contents
          and found.contents.value == contents
          and known.has(found))
    } else {
      io.read failed io.Error { reason: :missing, .. }
    }
  }

  contents = io.read("{folder}/plan.json") catch e {
    if e.reason is :missing { return none }
    fail Failure { message: "can't read the plan: {e}" }
  }

  if known.first_where(version => version.contents.value == contents) is some(version) {
    return version
  }

  plan = plan_file.decode(contents) catch e {
    fail Failure { message: "plan.json isn't a valid plan: {system.unquoted_line(e.reason)}" }
  }

  Version { plan: Frozen.of(plan), contents: Frozen.of(contents) }
}

pub fn save_changes(folder: Path, edit state: State) {
  if state.listed == some(state.app.plan) { return }
  state.listed = none  // A save that fails may still have changed the folder.
  update_files(folder, edit state)
}

// Writes whichever files are out of date.
fn update_files(folder: Path, edit state: State) {
  // Each save begins with a look at plan.json, and writes nothing if that fails.
  claim before io.save(_, _, _) { load returned _ and catch_up returned _ }

  catch_up(folder, edit state)
  plan = state.app.plan
  if state.saved != some(plan) {
    contents = Frozen.of(plan_file.encode(plan).into_bytes())
    state.saved = none
    state.known.push(Version { plan, contents })
    io.save("{folder}/plan.json", contents.value)
    state.known = [Version { plan, contents }]
    state.saved = plan
  }

  if state.listed != some(plan) {
    save_lists(folder, plan) catch problem { fail UnsavedList { problem } }
    state.listed = plan
  }
}

// If someone else has saved a different plan, this sets ours aside and takes theirs.
fn catch_up(folder: Path, edit state: State) {
  claim before set_aside(_, _, _) { load returned _ }

  // Our plan stays open, unless it has been set aside.
  claim state.app.plan == old state.app.plan
    or (last set_aside(_, ours, _) returned _ and ours == (old state.app.plan).value)

  // If the file holds a plan that this run didn't know, that's now open, and isn't written again.
  claim if succeeds {
    last load returned found
      and if found is some(version) {
        (any earlier in old state.known { earlier.plan == version.plan })
          or (state.app.plan == version.plan and state.saved == some(version.plan))
      } else {
        true
      }
  }

  found = load(folder, state.known) else {
    state.saved = none
    state.known.truncate(1)  // A save that failed didn't leave its plan there.
    return
  }

  if not state.known.any(version => version.plan == found.plan) {
    name = set_aside(folder, state.app.plan, edit state.last_aside) catch e {
      fail Failure { message: "changed elsewhere, and can't set ours aside: {e}" }
    }

    state.app.take_theirs(found.plan, name)
    state.saved = found.plan
  }

  state.known = [found]
}

// Saves the plan in a new subfolder, and returns its name. A failing disk may not let a try be
// tidied away, so the next one uses the same subfolder, unless that has a plan.
fn set_aside(folder: Path, plan: Banquet, edit last_tried: Text?) -> Text {
  claim if succeeds {
    last io.save_new(_, contents, _) returned _ and contents == plan_file.encode(plan).bytes
  }

  claim never uses files except [
    files.read,
    io.make_folders,
    io.save_new,
    io.remove_folder_if_empty,
  ]

  var number = 0
  loop {
    number += 1
    name = "set-aside-{number}"
    subfolder: Path = "{folder}/{name}"
    file: Path = "{subfolder}/plan.json"
    if io.exists(subfolder) and (last_tried != some(name) or io.exists(file)) { continue }

    last_tried = name
    {
      io.make_folders(subfolder)
      io.save_new(file, plan_file.encode(plan))
    } catch e {
      _ = io.remove_folder_if_empty(subfolder) catch _ { false }
      fail e
    }

    return name
  }
}

// If one list can't be saved, the other is still brought up to date.
fn save_lists(folder: Path, plan: Banquet) {
  var door_problem: io.Error? = none
  io.save("{folder}/door-list.txt", door_list.text(plan)) catch e { door_problem = e }
  io.save("{folder}/kitchen-order.txt", order_sheet.text(plan))
  if door_problem is some(problem) { fail problem }
}

// What came of the last save. A list can fail only once plan.json is up to date.
pub type LastSave =
  | saved
  | list_unsaved(problem: LogLine)
  | plan_set_aside(subfolder: Text, problem: LogLine)
  | plan_unsaved(problem: LogLine)

// This looks at plan.json even if nothing is left to save, since someone may have saved over ours.
pub fn save_at_end(folder: Path, edit state: State) -> LastSave {
  // Unless plan.json has been brought up to date, it tries to set the open plan aside.
  claim update_files returned _
    or update_files failed UnsavedList(_)
    or set_aside(_, state.app.plan.value, _) called

  update_files(folder, edit state) catch e {
    if e is UnsavedList(_) { return :list_unsaved("{e}") }

    // If this fails too, it's still the save's own problem that's reported.
    subfolder = set_aside(folder, state.app.plan, edit state.last_aside) catch _ {
      return :plan_unsaved("{e}")
    }

    return :plan_set_aside(subfolder, "{e}")
  }

  :saved
}
