// What the user is told once the screen has closed. The plan is saved or set aside before any of
// this, since the terminal may have gone.
import system
import ./app { App }
import ./plan_file
import ./shared_folder { Failure, LastSave }

// Fails unless everything was saved and the user has seen every clash.
pub fn report(last_save: LastSave, state: App) {
  clash = state.clash_notice().map(notice => system.unquoted_line(notice))
  message: LogLine = match (last_save, clash) {
    (:saved, none) => return
    (:saved, some(notice)) => notice
    (:list_unsaved(problem), some(notice)) => "{notice} Can't save the lists: {problem}"
    (:list_unsaved(problem), none) | (:plan_unsaved(problem), none) => {
      print_plan(state)
      "can't save, so the plan is printed above: {problem}"
    }
    (:plan_unsaved(problem), some(notice)) => {
      print_plan(state)
      "{notice} Can't save, so the plan is printed above: {problem}"
    }
    (:plan_set_aside(subfolder, problem), none) => {
      print_plan(state)
      "can't save, so the plan is printed above and set aside in {subfolder}: {problem}"
    }
    (:plan_set_aside(subfolder, problem), some(notice)) => {
      print_plan(state)
      "{notice} Can't save, so the plan is printed above and set aside in {subfolder}: {problem}"
    }
  }

  fail Failure { message }
}

fn print_plan(state: App) { Console.print(plan_file.encode(state.plan)) }
