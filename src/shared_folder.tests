// Opening the folder and saving in it. The tests of a clash in the whole program are in
// clashes.tests.
import system { FakeDisk }
import server/scenarios { becomes_true, read_file, run_command, start_command }
import ./keys { add_household, right }
import ./main
import ./program { just_tan, open, press, saved_lists, saved_names, screen }
import ./samples { household_of, plan_of, plan_with }

test "the other family can't open the plan until the first has closed it" with scenarios {
  scenarios.run(main.main, autostart: false, () => {
    first = open()
    second = start_command("wedding", has_terminal: true)
    second.type_text("aLim\rq")
    first.type_text("aTan\r")
    expect second.wait_for_exit(1s) == 1 and screen(second).contains("already open")
    first.type_text("q")
    expect first.wait_for_exit(1s) == 0
    third = open()
    third.type_text("aLim\rq")
    expect third.wait_for_exit(1s) == 0 and saved_names() == ["Tan", "Lim"]
  })
}

test "a file that isn't a plan is left alone" with scenarios {
  scenarios.run(
    main.main,
    autostart: false,
    files: [("wedding/plan.json", "shopping list")],
    () => {
      expect run_command("wedding", has_terminal: true).exit_code == 1
      expect read_file("wedding/plan.json") == "shopping list"
    },
  )
}

test "a plan that we aren't allowed to read is left alone" with scenarios {
  saved = plan_file.encode(plan_of(["2 2"]))
  scenarios.run(main.main, autostart: false, files: [("wedding/plan.json", saved)], () => {
    scenarios.main_host().edit_disk(disk => disk.denied = ["wedding/plan.json"])
    ended = run_command("wedding", has_terminal: true)
    expect ended.exit_code == 1 and (ended.stdout + ended.stderr).contains("can't read the plan")
    expect read_file("wedding/plan.json") == saved and read_file("wedding/door-list.txt") is none
  })
}

test "it won't start while plan.json is away, and opens once that's back" with scenarios {
  scenarios.run(main.main, autostart: false, () => {
    first = open()
    first.type_text(add_household("Tan", guests: "2") + "{right} q")
    expect first.wait_for_exit(1s) == 0
    before = saved_lists()
    scenarios.main_host().edit_disk(disk => _ = disk.files.swap_remove("wedding/plan.json"))

    refused = start_command("wedding", has_terminal: true)
    expect refused.wait_for_exit(1s) == 1
    expect refused.terminal_output().contains("Bring plan.json back, or remove the lists")
    expect read_file("wedding/plan.json") is none and saved_lists() == before

    scenarios.write_file("wedding/plan.json", just_tan())
    press(open(), "", "B Tan")
  })
}

test "whichever files have arrived, starting loses none of what they say" with scenarios {
  scenarios.run(main.main, autostart: false, () => {
    plan = plan_with([household_of("Tan", "2 2")])
    files: List<(Text, Text)> = [
      ("wedding/plan.json", just_tan()),
      ("wedding/door-list.txt", door_list.text(plan)),
      ("wedding/kitchen-order.txt", order_sheet.text(plan)),
      ("wedding/notes.txt", "Ring the florist."),
    ]
    has_arrived = files.map(_ => each(false, true))
    for at, (path, text) in files {
      if has_arrived[at] { scenarios.write_file(path, text) }
    }

    program = start_command("wedding", has_terminal: true)
    program.type_text("q")
    is_refused = not has_arrived[0] and (has_arrived[1] or has_arrived[2])
    code = program.wait_for_exit(1s)
    for at, (path, text) in files {
      if has_arrived[at] { expect read_file(path) == text }
      if is_refused and not has_arrived[at] { expect read_file(path) is none }
    }

    expect code == if is_refused { 1 } else { 0 }
    if not is_refused and not has_arrived[0] {
      expect read_file("wedding/plan.json") == plan_file.encode(Banquet.new())
    }
  })
}

test "lists that are out of date are rewritten at the start, with no change made" with scenarios {
  plan = plan_of(["2 2v -h"])
  saved = plan_file.encode(plan)
  scenarios.run(main.main, autostart: false, files: [("wedding/plan.json", saved)], () => {
    scenarios.write_file("wedding/kitchen-order.txt", "out of date")
    _ = open()
    scenarios.wait(1s)
    expect read_file("wedding/door-list.txt") == door_list.text(plan)
    expect read_file("wedding/kitchen-order.txt") == order_sheet.text(plan)
  })
}

test "a change outlasts a power cut a second later" with scenarios {
  scenarios.run(main.main, autostart: false, () => {
    press(open(), "aTan\r", "B Tan")
    scenarios.wait(1s)
    scenarios.power_loss()
    expect saved_names() == ["Tan"]
  })
}

test "a save that fails is shown, and tried again" with scenarios {
  scenarios.run(main.main, autostart: false, () => {
    program = open()
    scenarios.set_disk_fault(:full)
    press(program, "aTan\r", "NOT SAVED")
    scenarios.set_disk_fault(:ok)
    expect becomes_true(1s, () => not screen(program).contains("NOT SAVED"))
    expect saved_names() == ["Tan"]
  })
}

test "a change that was half saved, and then undone, doesn't stay in the folder" with scenarios {
  scenarios.run(main.main, autostart: false, () => {
    program = open()
    scenarios.wait(1s)
    scenarios.main_host().edit_disk(disk => disk.denied = ["wedding/kitchen-order.txt"])
    press(program, "aTan\r", "NOT SAVED")
    expect saved_names() == ["Tan"]

    scenarios.main_host().edit_disk(disk => disk.denied = [])
    program.type_text("uq")
    expect program.wait_for_exit(1s) == 0 and saved_names() == []
  })
}

test "the kitchen order gets a new halal meal even if the door list can't be saved" with scenarios {
  scenarios.run(main.main, autostart: false, () => {
    program = open()
    scenarios.wait(1s)
    scenarios.main_host().edit_disk(disk => disk.denied = ["wedding/door-list.txt"])
    press(program, add_household("Aziz", halal: "1"), "NOT SAVED")
    expect (read_file("wedding/kitchen-order.txt") else "").contains("1 halal")
  })
}

// The rest call this module directly, on a disk that they can make fail at any point.
fn saved_plan() -> Banquet {
  load("wedding")?.plan.value else panic("plan.json is missing")
}

test "whichever files can't be written, one is named, and the others follow the saved plan"
    with Fs, Disk, FileInfo, FileControl = FakeDisk.new() {
  io.make_folders("wedding")
  var state = State { app: App.new(plan_of(["2"])) }
  save_changes("wedding", edit state)

  var denied = List<Text>()
  for name in io.list_names("wedding") {
    if each(false, true) { denied.push(name) }
  }

  Fs.denied = denied.map(name => "wedding/{name}")
  state.app = App.new(plan_of(["2h", "3v"]))
  var problem = ""
  save_changes("wedding", edit state) catch e { problem = "{e}" }
  expect if denied.is_empty() {
    problem.is_empty()
  } else {
    denied.any(name => problem.contains(name))
  }

  Fs.denied = []
  saved = saved_plan()
  expect denied.has("plan.json") or saved == state.app.plan.value
  for (name, text) in [
    ("door-list.txt", door_list.text(saved)),
    ("kitchen-order.txt", order_sheet.text(saved)),
  ] {
    expect denied.has(name) or io.read_text("wedding/{name}") == text
  }
}

test "a power cut at any point in a save leaves the old plan or the new one"
    with Fs, Disk, FileInfo, FileControl = FakeDisk.new() {
  io.make_folders("wedding")
  (before, after) = (plan_of(["2 2"]), plan_of(["2 2", "3v"]))
  var state = State { app: App.new(before) }
  save_changes("wedding", edit state)

  state.app = App.new(after)
  Disk.power_loss_after = each(0..20)
  is_saved = {
    save_changes("wedding", edit state)
    true
  } catch _ {
    false
  }

  Disk.restart(each(0..10))
  found = saved_plan()
  expect found == after or (found == before and not is_saved)
}

test "a halal meal that was saved is still on the kitchen order after a power cut"
    with Fs, Disk, FileInfo, FileControl = FakeDisk.new() {
  io.make_folders("wedding")
  var state = State { app: App.new(plan_of(["2"])) }
  save_changes("wedding", edit state)
  state.app = App.new(plan_of(["2h"]))
  save_changes("wedding", edit state)

  Disk.restart(each(0..10))
  expect io.read_text("wedding/kitchen-order.txt") == order_sheet.text(state.app.plan)
  expect io.read_text("wedding/door-list.txt") == door_list.text(state.app.plan)
}

test "a plan is set aside under the lowest free number, and outlasts a power cut"
    with Fs, Disk, FileInfo, FileControl = FakeDisk.new() {
  io.make_folders("wedding/set-aside-1")
  io.make_folders("wedding/set-aside-4")
  io.save("wedding/set-aside-2", "a file")
  plan = plan_of(["2h"])
  var last_tried: Text? = none
  expect set_aside("wedding", plan, edit last_tried) == "set-aside-3"
  Disk.restart(each(0..10))
  expect load("wedding/set-aside-3")?.plan.value == some(plan)
}

test "a save of ours that failed at any point isn't taken for theirs"
    with Fs, Disk, FileInfo, FileControl = FakeDisk.new() {
  io.make_folders("wedding")
  var state = State { app: App.new(plan_of(["2"])) }
  save_changes("wedding", edit state)
  if each(false, true) { io.remove("wedding/plan.json") }
  for (guests, fault) in [("3", each(0..8)), ("4", each(0..8))] {
    state.app = App.new(plan_of([guests]))
    Fs.failing_changes = [fault]
    save_changes("wedding", edit state) catch _ {}
  }

  Fs.failing_changes = []
  state.app = App.new(plan_of([each("2", "3", "4", "5")]))
  save_changes("wedding", edit state)
  expect saved_plan() == state.app.plan.value and plans_set_aside().is_empty()
}

// A save's `fault` is the number of calls to the disk that pass before one fails.
type CallCount = Int where 0 <= it <= 80
type Step = we_add | they_add | they_damage | they_delete | save | failing_save(fault: CallCount)

// The plans in the subfolders, by the name of each.
fn plans_set_aside() -> Map<Text, Banquet> {
  names = io.list_names("wedding").filter(name => io.exists("wedding/{name}/plan.json"))
  Map.of(names, name => (name, plan_file.decode(io.read("wedding/{name}/plan.json"))))
}

test "however both families' saves and a failing disk take turns, neither plan is lost" (
  steps: [Step; 12],
) with Fs, Disk, FileInfo, FileControl = FakeDisk.new() {
  io.make_folders("wedding")
  var state = State { app: App.new(Banquet.new()) }
  save_changes("wedding", edit state)

  // `unseen` is what they've put in plan.json, until it's on our screen.
  var unseen: Text? = none, is_changed = false
  for at, step in steps {
    match step {
      :we_add => is_changed =
        state.app.change((edit plan) => { plan.add_household(household_of("Ours {at}", "-v")) })
      :they_add => unseen = plan_file.encode(plan_with([household_of("Theirs {at}", "2h")]))
      :they_damage => unseen = "half an edit"
      :they_delete => unseen = none
      :save | :failing_save(_) => {}
    }

    if step is :they_add | :they_damage { io.save("wedding/plan.json", unseen else "") }
    if step is :they_delete { io.remove("wedding/plan.json") }
    if step is not :save | :failing_save(_) { continue }

    (ours, earlier, old_lists) = (copy state.app.plan.value, plans_set_aside(), saved_lists())
    if step is :failing_save(fault) { Fs.failing_calls = [fault] }
    var is_saved = true
    save_changes("wedding", edit state) catch _ { is_saved = false }
    Fs.failing_calls = []

    (shown, aside) = (copy state.app.plan.value, plans_set_aside())
    expect earlier.all((name, plan) => aside.get(name) == some(plan))
    expect io.list_names("wedding").count(name => name.starts_with("set-aside-")) <= aside.size + 1
    expect is_saved or step != :save or unseen == "half an edit"
    if unseen is some(theirs) {
      expect io.read_text("wedding/plan.json") == theirs
      if shown == ours {
        expect saved_lists() == old_lists and not (is_saved and is_changed)
        continue
      }

      expect shown == plan_file.decode(theirs)
      expect aside.get("set-aside-{earlier.size + 1}") == some(ours)
      unseen = none
    } else {
      expect shown == ours and aside == earlier
    }

    if is_saved {
      expect saved_lists() == (door_list.text(shown), order_sheet.text(shown))
      expect not is_changed or plan_file.decode(io.read("wedding/plan.json")) == shown
      is_changed = false
    }
  }
}
