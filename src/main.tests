// These tests run the real main on a simulated machine.
import sockets { FakeSignals }
import system { FakeDisk, FakeEnv, FakeLog, FakeStdin, FakeStdout }
import unix { FakeTerminal, SignalKind }
import extra/tui
import server/scenarios { HostProcess, becomes_true, read_file, run_command, start_command }
import ./driver { down, escape, paste, right }
import ./samples { party, plan_of }

fn screen(program: HostProcess) -> Text {
  var pane = tui.Pane.new(80, 24, 0)
  _ = pane.push(program.terminal_output().bytes)
  pane.frame(0).text()
}

// Types the keys, and waits for the screen to show the text.
fn press(program: HostProcess, keys: Str, expected: Str) {
  program.type_text(keys)
  expect becomes_true(1s, () => screen(program).contains(expected))
}

fn open() -> HostProcess {
  program = start_command("wedding", has_terminal: true)
  press(program, "", "Household")
  program
}

fn saved_plan() -> Banquet {
  load("wedding")?.plan.value else panic("plan.json is missing")
}

fn saved_names(folder: Str = "wedding") -> List<Text> {
  contents = read_file("{folder}/plan.json") else return []
  plan_file.decode(contents).households.map(party => party.name)
}

test "the plan is there when we come back" with scenarios {
  scenarios.run(main, autostart: false, () => {
    first = open()
    first.type_text("aTan\t4\r q")
    expect first.wait_for_exit(1s) == 0
    press(open(), "", "Tan · Table 1 (Elders): 4 of 10")
  })
}

test "the circles are there when we come back" with scenarios {
  scenarios.run(main, autostart: false, () => {
    first = open()
    first.type_text("aTan\t4\t\t\t\t\t\t\tCousins\rq")
    expect first.wait_for_exit(1s) == 0
    press(open(), "", "Tan · Cousins · Table 1")
  })
}

test "the elders' table is at its new number when we come back" with scenarios {
  scenarios.run(main, autostart: false, () => {
    first = open()
    first.type_text("aGong\t2\r s8\rq")
    expect first.wait_for_exit(1s) == 0
    expect (read_file("wedding/kitchen-order.txt") else "").contains("8 Elders")
    second = open()
    press(second, "", "Gong · Table 1: 0 of 10, standard")
    expect not screen(second).contains("pinned")
    press(second, "\x1b[C".repeat(7), "Gong · Table 8 (Elders): 2 of 10, standard, pinned")
  })
}

test "the printed lists follow the plan" with scenarios {
  scenarios.run(main, autostart: false, () => {
    program = open()
    program.type_text("aTan\t4\t\t1\r q")
    expect program.wait_for_exit(1s) == 0
    expect (read_file("wedding/door-list.txt") else "").contains("4 seated, 0 waiting")
    expect (read_file("wedding/kitchen-order.txt") else "").contains("RM 2,046")
  })
}

test "the last change is saved after Ctrl-C, which isn't a success" with scenarios {
  scenarios.run(main, autostart: false, () => {
    program = open()
    program.type_text("aTan\r\x03")
    expect program.wait_for_exit(1s) == 130 and saved_names() == ["Tan"]
  })
}

test "redrawing with Ctrl-L between the digits of a count doesn't change it" with scenarios {
  scenarios.run(main, autostart: false, () => {
    press(open(), "aTan\t10\r1\x0c0\r", "10 seated, 0 waiting")
  })
}

test "Ctrl-C quits while a count that doesn't fit is being typed" with scenarios {
  scenarios.run(main, autostart: false, () => {
    program = open()
    program.type_text("aTan\r9\x03")
    expect program.wait_for_exit(1s) == 130
  })
}

test "the last change is saved after a signal" with scenarios {
  scenarios.run(main, autostart: false, () => {
    program = open()
    press(program, "aTan\r", "B Tan")
    program.signal(each(:term, :hup))
    expect program.wait_for_exit(6s) is not none and saved_names() == ["Tan"]
  })
}

test "a change outlasts a power cut a second later" with scenarios {
  scenarios.run(main, autostart: false, () => {
    press(open(), "aTan\r", "B Tan")
    scenarios.wait(1s)
    scenarios.power_loss()
    expect saved_names() == ["Tan"]
  })
}

test "the other family can't open the plan until the first has closed it" with scenarios {
  scenarios.run(main, autostart: false, () => {
    first = open()
    second = start_command("wedding", has_terminal: true)
    second.type_text("aLim\rq")
    first.type_text("aTan\r")
    expect second.wait_for_exit(1s) == 1 and screen(second).contains("already open")
    first.type_text("q")
    expect first.wait_for_exit(1s) == 0
    third = open()
    third.type_text("aLim\rq")
    expect third.wait_for_exit(1s) == 0 and saved_names() == ["Tan", "Lim"]
  })
}

test "a save that fails is shown, and tried again" with scenarios {
  scenarios.run(main, autostart: false, () => {
    program = open()
    scenarios.set_disk_fault(:full)
    press(program, "aTan\r", "NOT SAVED")
    scenarios.set_disk_fault(:ok)
    expect becomes_true(1s, () => not screen(program).contains("NOT SAVED"))
    expect saved_names() == ["Tan"]
  })
}

test "a plan that can't be saved is printed at the end" with scenarios {
  scenarios.run(main, autostart: false, () => {
    program = open()
    scenarios.set_disk_fault(:full)
    program.type_text("aTan\rq")
    expect program.wait_for_exit(1s) == 1 and program.terminal_output().contains(`"name": "Tan"`)
    expect not program.terminal_output().contains("set-aside")
  })
}

test "a file that isn't a plan is left alone" with scenarios {
  scenarios.run(main, autostart: false, files: [("wedding/plan.json", "shopping list")], () => {
    expect run_command("wedding", has_terminal: true).exit_code == 1
    expect read_file("wedding/plan.json") == "shopping list"
  })
}

test "a plan that we aren't allowed to read is left alone" with scenarios {
  saved = plan_file.encode(plan_of(["2 2"]))
  scenarios.run(main, autostart: false, files: [("wedding/plan.json", saved)], () => {
    scenarios.main_host().edit_disk(disk => disk.denied = ["wedding/plan.json"])
    ended = run_command("wedding", has_terminal: true)
    expect ended.exit_code == 1 and (ended.stdout + ended.stderr).contains("can't read the plan")
    expect read_file("wedding/plan.json") == saved and read_file("wedding/door-list.txt") is none
  })
}

test "it won't start while plan.json is away, and opens once that's back" with scenarios {
  scenarios.run(main, autostart: false, () => {
    first = open()
    first.type_text("aTan\t2\r{right} q")
    expect first.wait_for_exit(1s) == 0
    before = saved_lists()
    scenarios.main_host().edit_disk(disk => _ = disk.files.swap_remove("wedding/plan.json"))

    refused = start_command("wedding", has_terminal: true)
    expect refused.wait_for_exit(1s) == 1
    expect refused.terminal_output().contains("Bring plan.json back, or remove the lists")
    expect read_file("wedding/plan.json") is none and saved_lists() == before

    scenarios.write_file("wedding/plan.json", just_tan())
    press(open(), "", "B Tan")
  })
}

test "whichever files have arrived, starting loses none of what they say" with scenarios {
  scenarios.run(main, autostart: false, () => {
    plan = plan_with([("Tan", "2 2")])
    files: List<(Text, Text)> = [
      ("wedding/plan.json", just_tan()),
      ("wedding/door-list.txt", door_list.text(plan)),
      ("wedding/kitchen-order.txt", order_sheet.text(plan)),
      ("wedding/notes.txt", "Ring the florist."),
    ]
    has_arrived = files.map(_ => each(false, true))
    for at, (path, text) in files {
      if has_arrived[at] { scenarios.write_file(path, text) }
    }

    program = start_command("wedding", has_terminal: true)
    program.type_text("q")
    is_refused = not has_arrived[0] and (has_arrived[1] or has_arrived[2])
    code = program.wait_for_exit(1s)
    for at, (path, text) in files {
      if has_arrived[at] { expect read_file(path) == text }
      if is_refused and not has_arrived[at] { expect read_file(path) is none }
    }

    expect code == if is_refused { 1 } else { 0 }
    if not is_refused and not has_arrived[0] {
      expect read_file("wedding/plan.json") == plan_file.encode(Banquet.new())
    }
  })
}

test "lists that are out of date are rewritten at the start, with no change made" with scenarios {
  plan = plan_of(["2 2v -h"])
  saved = plan_file.encode(plan)
  scenarios.run(main, autostart: false, files: [("wedding/plan.json", saved)], () => {
    scenarios.write_file("wedding/kitchen-order.txt", "out of date")
    _ = open()
    scenarios.wait(1s)
    expect read_file("wedding/door-list.txt") == door_list.text(plan)
    expect read_file("wedding/kitchen-order.txt") == order_sheet.text(plan)
  })
}

test "a change that was half saved, and then undone, doesn't stay in the folder" with scenarios {
  scenarios.run(main, autostart: false, () => {
    program = open()
    scenarios.wait(1s)
    scenarios.main_host().edit_disk(disk => disk.denied = ["wedding/kitchen-order.txt"])
    press(program, "aTan\r", "NOT SAVED")
    expect saved_names() == ["Tan"]

    scenarios.main_host().edit_disk(disk => disk.denied = [])
    program.type_text("uq")
    expect program.wait_for_exit(1s) == 0 and saved_names() == []
  })
}

test "the kitchen order gets a new halal meal even if the door list can't be saved" with scenarios {
  scenarios.run(main, autostart: false, () => {
    program = open()
    scenarios.wait(1s)
    scenarios.main_host().edit_disk(disk => disk.denied = ["wedding/door-list.txt"])
    press(program, "aAziz\t\t\t\t1\r", "NOT SAVED")
    expect (read_file("wedding/kitchen-order.txt") else "").contains("1 halal")
  })
}

test "whichever files can't be written, one is named, and the others follow the saved plan"
    with Fs, Disk, FileInfo, FileControl = FakeDisk.new() {
  io.make_folders("wedding")
  var state = State { app: App.new(plan_of(["2"])) }
  save_changes("wedding", edit state)

  var denied = List<Text>()
  for name in io.list_names("wedding") {
    if each(false, true) { denied.push(name) }
  }

  Fs.denied = denied.map(name => "wedding/{name}")
  state.app = App.new(plan_of(["2h", "3v"]))
  var problem = ""
  save_changes("wedding", edit state) catch e { problem = "{e}" }
  expect if denied.is_empty() {
    problem.is_empty()
  } else {
    denied.any(name => problem.contains(name))
  }

  Fs.denied = []
  saved = saved_plan()
  expect denied.has("plan.json") or saved == state.app.plan.value
  for (name, text) in [
    ("door-list.txt", door_list.text(saved)),
    ("kitchen-order.txt", order_sheet.text(saved)),
  ] {
    expect denied.has(name) or io.read_text("wedding/{name}") == text
  }
}

test "a power cut at any point in a save leaves the old plan or the new one"
    with Fs, Disk, FileInfo, FileControl = FakeDisk.new() {
  io.make_folders("wedding")
  (before, after) = (plan_of(["2 2"]), plan_of(["2 2", "3v"]))
  var state = State { app: App.new(before) }
  save_changes("wedding", edit state)

  state.app = App.new(after)
  Disk.power_loss_after = each(0..20)
  is_saved = {
    save_changes("wedding", edit state)
    true
  } catch _ {
    false
  }

  Disk.restart(each(0..10))
  found = saved_plan()
  expect found == after or (found == before and not is_saved)
}

test "a halal meal that was saved is still on the kitchen order after a power cut"
    with Fs, Disk, FileInfo, FileControl = FakeDisk.new() {
  io.make_folders("wedding")
  var state = State { app: App.new(plan_of(["2"])) }
  save_changes("wedding", edit state)
  state.app = App.new(plan_of(["2h"]))
  save_changes("wedding", edit state)

  Disk.restart(each(0..10))
  expect io.read_text("wedding/kitchen-order.txt") == order_sheet.text(state.app.plan)
  expect io.read_text("wedding/door-list.txt") == door_list.text(state.app.plan)
}

// The other family saves in the same folder.
fn plan_with(households: [(Str, Str)]) -> Banquet {
  var plan = Banquet.new()
  for (name, guests) in households { plan.add_household(party(name, guests)) }
  plan
}

fn just_tan() -> Text { plan_file.encode(plan_with([("Tan", "2 2")])) }

fn tan_and_aziz() -> Text {
  plan_file.encode(plan_with([("Tan", "2 2"), ("Aziz", "3h 3h 3h 3h")]))
}

fn tan_and_lim() -> Text {
  plan_file.encode(plan_with([("Tan", "2 2"), ("Lim", "- -")]))
}

fn tan_and_ong() -> Text {
  plan_file.encode(plan_with([("Tan", "2 2"), ("Ong", "- -")]))
}

// Opens a plan, and then puts something else in its file.
fn open_and_replace(contents: Str, original: Text = just_tan()) -> HostProcess {
  scenarios.write_file("wedding/plan.json", original)
  program = open()
  scenarios.wait(1s)
  scenarios.write_file("wedding/plan.json", contents)
  program
}

test "a household from outside is kept, and our plan is set aside, at each clash" with scenarios {
  scenarios.run(main, autostart: false, () => {
    program = open_and_replace(tan_and_aziz())
    press(program, "aLim\t2\r", "The plan was changed elsewhere. Ours is now in set-aside-1.")
    shown = screen(program)
    expect shown.contains("6 seated, 0 waiting · 0 split · pay for 2 tables · RM 4,608")
    expect shown.contains("B Tan") and shown.contains("B Aziz") and not shown.contains("Lim")
    expect read_file("wedding/plan.json") == tan_and_aziz()
    expect (read_file("wedding/kitchen-order.txt") else "").contains("4 halal")
    expect (read_file("wedding/door-list.txt") else "").contains("Aziz")
    press(program, "{escape}u", "There's nothing to undo.")
    expect not screen(program).contains("set-aside")

    scenarios.write_file("wedding/plan.json", just_tan())
    press(program, "aOng\r", "Ours is now in set-aside-2.")
    expect read_file("wedding/set-aside-1/plan.json") == tan_and_lim()
    program.type_text("{escape}q")
    expect program.wait_for_exit(1s) == 0 and read_file("wedding/plan.json") == just_tan()

    press(start_command("wedding/set-aside-1", has_terminal: true), "", "B Lim")
    press(start_command("wedding/set-aside-2", has_terminal: true), "", "B Ong")
  })
}

test "a name that's typed after a clash doesn't go into their plan" with scenarios {
  scenarios.run(main, autostart: false, () => {
    theirs = plan_file.encode(plan_with([("Aziz", "3h 3h 3h 3h")]))
    program = open_and_replace(theirs, original: plan_file.encode(Banquet.new()))
    press(program, "aOng\t2\ra", "set-aside-1")
    program.type_text("Alex\rx\tq" + paste("ex"))
    expect program.wait_for_exit(2s) is none
    expect screen(program).contains("Ours is now in set-aside-1. Press Esc")
    expect read_file("wedding/plan.json") == theirs
    expect saved_names("wedding/set-aside-1") == ["Ong"]

    program.type_text(escape)
    scenarios.wait(1s)
    shown = screen(program)
    expect shown.contains("B Aziz") and not shown.contains("set-aside")
    expect not shown.contains("esc c")
    program.type_text("aAlex\rq")
    expect program.wait_for_exit(1s) == 0 and saved_names() == ["Aziz", "Alex"]
  })
}

test "counts that are typed after a clash seat nobody, and Ctrl-C reports it" with scenarios {
  scenarios.run(main, autostart: false, () => {
    tan = ("Tan", "- -")
    lim = ("Lim", "- -")
    ong = ("Ong", "- -")
    theirs = plan_file.encode(plan_with([tan, lim, ong, ("Aziz", "3h 3h 3h 3h")]))
    program = open_and_replace(theirs, original: plan_file.encode(plan_with([tan, lim, ong])))
    press(program, "{right}2{down}", "set-aside-1")
    program.type_text("2{down}2\r")
    scenarios.wait(1s)
    expect screen(program).contains("4 seated, 6 waiting · 0 split · pay for 1 table · RM 2,720")
    expect read_file("wedding/set-aside-1/plan.json")
      == plan_file.encode(plan_with([("Tan", "2 2"), lim, ong]))

    program.type_text("\x03")
    expect program.wait_for_exit(1s) == 1 and read_file("wedding/plan.json") == theirs
    expect screen(program).contains("The plan was changed elsewhere. Ours is now in set-aside-1.")
    expect read_file("wedding/set-aside-2/plan.json") is none
  })
}

test "a second clash doesn't hide where our plan went in the first" with scenarios {
  scenarios.run(main, autostart: false, () => {
    program = open_and_replace(tan_and_aziz())
    press(program, "aLim\t2\r", "Ours is now in set-aside-1.")
    scenarios.write_file("wedding/plan.json", just_tan())
    program.type_text("\x03")
    expect program.wait_for_exit(1s) == 1 and read_file("wedding/plan.json") == just_tan()
    expect screen(program).contains("Ours is now in set-aside-1.")
    expect screen(program).replace("\n", "").contains("set-aside-2")
    expect read_file("wedding/set-aside-1/plan.json") == tan_and_lim()
    expect read_file("wedding/set-aside-2/plan.json") == tan_and_aziz()
  })
}

test "a clash is still reported on quitting if their plan has since been damaged" with scenarios {
  scenarios.run(main, autostart: false, () => {
    program = open_and_replace(tan_and_aziz())
    press(program, "aLim\t2\r", "Ours is now in set-aside-1.")
    scenarios.write_file("wedding/plan.json", "half an edit")
    program.type_text("\x03")
    expect program.wait_for_exit(1s) == 1
    printed = program.terminal_output().replace("\r", "")
    expect printed.contains("in set-aside-1. Can't save, so") and printed.contains(tan_and_aziz())
  })
}

test "half an edit is left alone, and our plan is printed at the end" with scenarios {
  scenarios.run(main, autostart: false, () => {
    program = open_and_replace("half an edit")
    lists = (read_file("wedding/door-list.txt"), read_file("wedding/kitchen-order.txt"))
    press(program, "aLim\t2\r", "NOT SAVED")
    program.type_text("q")
    expect program.wait_for_exit(1s) == 1 and read_file("wedding/plan.json") == "half an edit"
    expect program.terminal_output().replace("\r", "").contains(tan_and_lim())
    expect (read_file("wedding/door-list.txt"), read_file("wedding/kitchen-order.txt")) == lists
  })
}

fn saved_lists() -> (Text?, Text?) {
  (read_file("wedding/door-list.txt"), read_file("wedding/kitchen-order.txt"))
}

test "a plan that can't be saved is set aside at the end, and not before" with scenarios {
  scenarios.run(main, autostart: false, () => {
    program = open_and_replace("\{")
    before = saved_lists()
    press(program, "aOng\t2\r", "NOT SAVED")
    scenarios.wait(2s)
    expect read_file("wedding/set-aside-1/plan.json") is none

    if each(false, true) {
      signal = each(SignalKind.hup, SignalKind.term)
      program.signal(signal)
      expect program.wait_for_exit(1s) == Int(signal.exit_code())
    } else {
      program.type_text(each("q", "\x03"))
      expect program.wait_for_exit(1s) == 1
    }

    expect program.terminal_output().contains(`"name": "Ong"`)
    expect screen(program).contains("set aside in set-aside-1")
    expect read_file("wedding/plan.json") == "\{" and saved_lists() == before
    expect read_file("wedding/set-aside-2/plan.json") is none
    again = start_command("wedding/set-aside-1", has_terminal: true)
    press(again, "", "2 seated, 2 waiting · 0 split · pay for 1 table · RM 1,888")
    expect screen(again).contains("B Tan") and screen(again).contains("B Ong")
  })
}

type Trouble = fine | missing | list_denied | damaged | plan_denied | theirs

// Returns the exit code that's due if the plan is saved, or if it isn't.
fn end_somehow(program: HostProcess, is_saved: Bool) -> Int {
  if each(false, true) {
    names = "term int hup quit xcpu usr1 usr2 alrm vtalrm prof".words().list()
    signal = SignalKind.from_name(each(names)) else panic("it's a signal")
    program.signal(signal)
    return Int(signal.exit_code())
  }

  (keys, code) = each(("q", 0), ("\x03", 130))
  is_held = screen(program).contains("Press Esc")  // After a clash, q does nothing.
  program.type_text(if is_held { "\x03" } else { keys })
  if is_saved { code } else { 1 }
}

test "however the program ends, and whatever is wrong, our plan is in just one file"
    with scenarios {
  set_time_limit(120s)
  scenarios.run(main, autostart: false, () => {
    trouble = each(Trouble.all)
    contents = match trouble {
      :damaged => "\{"
      :theirs => tan_and_aziz()
      else => just_tan()
    }

    program = open_and_replace(contents)
    before = saved_lists()
    scenarios.main_host().edit_disk(disk => match trouble {
      :missing => _ = disk.files.swap_remove("wedding/plan.json")
      :list_denied => disk.denied = ["wedding/door-list.txt"]
      :plan_denied => disk.denied = ["wedding/plan.json"]
      else => {}
    })

    program.type_text("aLim\t2\r")
    scenarios.wait(each(10ms, 1s))  // That's before the next save, or after it.
    code = end_somehow(program, is_saved: trouble is :fine | :missing)
    expect program.wait_for_exit(1s) == code

    (saved, aside) = (read_file("wedding/plan.json"), read_file("wedding/set-aside-1/plan.json"))
    if trouble is :fine | :missing | :list_denied {
      expect saved == tan_and_lim() and aside is none
    } else {
      expect saved == contents and aside == tan_and_lim()
      expect program.terminal_output().contains("set-aside-1")
      expect trouble == :theirs or saved_lists() == before
    }

    expect read_file("wedding/set-aside-2/plan.json") is none
  })
}

test "a signal doesn't cut the last save short" with scenarios {
  scenarios.run(main, autostart: false, () => {
    program = open_and_replace("\{")
    press(program, "aLim\t2\r", "NOT SAVED")
    scenarios.set_disk_fault(:slow(200ms))
    program.type_text("q")
    scenarios.wait(100ms)
    program.signal(each(:hup, :int, :term))
    expect program.wait_for_exit(5s) is not none
    expect read_file("wedding/set-aside-1/plan.json") == tan_and_lim()
  })
}

test "once half an edit is taken back, our plan is saved and nothing is set aside" with scenarios {
  scenarios.run(main, autostart: false, () => {
    program = open_and_replace("half an edit")
    press(program, "aLim\t2\r", "NOT SAVED")
    scenarios.write_file("wedding/plan.json", just_tan())
    program.type_text("q")
    expect program.wait_for_exit(1s) == 0 and saved_names() == ["Tan", "Lim"]
    expect read_file("wedding/set-aside-1/plan.json") is none
  })
}

test "a change from outside that's found on quitting is reported" with scenarios {
  scenarios.run(main, autostart: false, () => {
    program = open_and_replace(tan_and_aziz())
    program.type_text("aLim\t2\r" + each("q", "\x03"))
    expect program.wait_for_exit(1s) == 1
    expect program.terminal_output().contains("changed elsewhere. Ours is now in set-aside-1.")
    expect read_file("wedding/plan.json") == tan_and_aziz()
    expect read_file("wedding/set-aside-1/plan.json") == tan_and_lim()
    expect (read_file("wedding/kitchen-order.txt") else "").contains("4 halal")
  })
}

test "quitting keeps our saved change if they've since saved over it" with scenarios {
  scenarios.run(main, autostart: false, () => {
    program = open_and_replace(just_tan())
    press(program, "aLim\t2\r", "B Lim")
    scenarios.wait(1s)
    scenarios.write_file("wedding/plan.json", tan_and_aziz())
    program.type_text("q")
    expect program.wait_for_exit(1s) == 1 and read_file("wedding/plan.json") == tan_and_aziz()
    expect read_file("wedding/set-aside-1/plan.json") == tan_and_lim()
    expect (read_file("wedding/kitchen-order.txt") else "").contains("4 halal")
  })
}

test "quitting says where our plan went even if a list can't be saved" with scenarios {
  scenarios.run(main, autostart: false, () => {
    program = open_and_replace(tan_and_aziz())
    scenarios.main_host().edit_disk(disk => disk.denied = ["wedding/door-list.txt"])
    program.type_text("aLim\t2\rq")
    expect program.wait_for_exit(1s) == 1
    expect program.terminal_output().contains("in set-aside-1. Can't save the lists")
  })
}

// What the program printed once it had left the screen.
fn last_words(program: HostProcess) -> Text {
  (_, some(printed)) =
    program.terminal_output().cut_text("\x1b[?1049l") else panic("it hasn't left the screen")
  printed.replace("\r", "")
}

test "if only a list can't be saved, the plan is printed and isn't set aside" with scenarios {
  scenarios.run(main, autostart: false, () => {
    program = open_and_replace(just_tan())
    scenarios.main_host().edit_disk(disk => disk.denied = ["wedding/door-list.txt"])
    program.type_text("aOng\t2\rq")
    expect program.wait_for_exit(1s) == 1 and read_file("wedding/plan.json") == tan_and_ong()
    expect read_file("wedding/set-aside-1/plan.json") is none
    expect last_words(program)
      == tan_and_ong()
        + "\nbanquet: can't save, so the plan is printed above: "
        + "\"wedding/door-list.txt\": access is denied\n"
  })
}

test "if a list can't be saved after a clash, their plan isn't printed" with scenarios {
  scenarios.run(main, autostart: false, () => {
    program = open_and_replace(tan_and_aziz())
    scenarios.main_host().edit_disk(disk => disk.denied = ["wedding/door-list.txt"])
    press(program, "aOng\t2\r", "Ours is now in set-aside-1.")
    program.type_text("\x03")
    expect program.wait_for_exit(1s) == 1
    expect last_words(program)
      == "banquet: The plan was changed elsewhere. Ours is now in set-aside-1. "
        + "Can't save the lists: \"wedding/door-list.txt\": access is denied\n"
  })
}

test "if plan.json is damaged after a clash, their plan is set aside too" with scenarios {
  scenarios.run(main, autostart: false, () => {
    program = open_and_replace(tan_and_aziz())
    press(program, "aOng\t2\r", "Ours is now in set-aside-1.")
    scenarios.write_file("wedding/plan.json", "\{")
    program.type_text("\x03")
    expect program.wait_for_exit(1s) == 1
    expect read_file("wedding/set-aside-1/plan.json") == tan_and_ong()
    expect read_file("wedding/set-aside-2/plan.json") == tan_and_aziz()
    expect last_words(program).starts_with(
      tan_and_aziz()
        + "\nbanquet: The plan was changed elsewhere. Ours is now in set-aside-1. Can't save, so "
        + "the plan is printed above and set aside in set-aside-2: plan.json isn't a valid plan"
    )
  })
}

test "the notice of a clash outlasts keys that begin as Esc does, and Ctrl-Z" with scenarios {
  scenarios.run(main, autostart: false, () => {
    program = open_and_replace(tan_and_aziz())
    press(program, "aOng\t2\r", "Ours is now in set-aside-1.")
    for key in ["\x1bOP", "\x1b[15~", "\x1b[Z", "\x1b[6~"] {  // F1, F5, Shift-Tab and Page Down
      program.type_text(key)
      scenarios.wait(1s)
      expect screen(program).contains("Ours is now in set-aside-1.")
    }

    program.type_text("\x1a")
    scenarios.wait(1s)
    expect last_words(program) == "" and program.exit_code() is none

    program.signal(:cont)
    press(program, "", "Ours is now in set-aside-1. Press Esc")
    program.type_text("x")
    scenarios.wait(1s)
    expect screen(program).contains("B Tan") and screen(program).contains("B Aziz")
    program.type_text("{escape}q")
    expect program.wait_for_exit(1s) == 0 and read_file("wedding/plan.json") == tan_and_aziz()
  })
}

test "a clash closes a form, drops a half-typed count and leaves nothing to redo" with scenarios {
  scenarios.run(main, autostart: false, () => {
    program = open_and_replace(tan_and_aziz())
    unfinished = each("ex", "\r", "k", "t", "$", "7")
    press(program, "aLim\raOng\raNg\ru{unfinished}", "Ours is now in set-aside-1.")
    expect not screen(program).contains("esc c") and not screen(program).contains("7_")
    press(program, "{escape}U", "There's nothing to redo.")
    program.type_text("q")
    expect program.wait_for_exit(1s) == 0 and read_file("wedding/plan.json") == tan_and_aziz()
  })
}

test "the same plan, laid out differently, isn't a change from outside" with scenarios {
  scenarios.run(main, autostart: false, () => {
    program = open_and_replace(just_tan().replace("\n", ""))
    program.type_text("aLim\t2\rq")
    expect program.wait_for_exit(1s) == 0 and read_file("wedding/plan.json") == tan_and_lim()
  })
}

test "while our plan can't be set aside, it stays open and nothing is overwritten" with scenarios {
  scenarios.run(main, autostart: false, () => {
    program = open_and_replace(tan_and_aziz())
    door = read_file("wedding/door-list.txt")
    scenarios.set_disk_fault(:full)
    press(program, "aLim\t2\r", "NOT SAVED")
    scenarios.wait(2s)
    expect screen(program).contains("B Lim") and read_file("wedding/door-list.txt") == door

    scenarios.set_disk_fault(:ok)
    press(program, "", "Ours is now in set-aside-1.")
    expect read_file("wedding/plan.json") == tan_and_aziz()
    expect read_file("wedding/set-aside-1/plan.json") == tan_and_lim()
  })
}

test "a plan is set aside under the lowest free number, and outlasts a power cut"
    with Fs, Disk, FileInfo, FileControl = FakeDisk.new() {
  io.make_folders("wedding/set-aside-1")
  io.make_folders("wedding/set-aside-4")
  io.save("wedding/set-aside-2", "a file")
  plan = plan_of(["2h"])
  var last_tried: Text? = none
  expect set_aside("wedding", plan, edit last_tried) == "set-aside-3"
  Disk.restart(each(0..10))
  expect load("wedding/set-aside-3")?.plan.value == some(plan)
}

test "a save of ours that failed at any point isn't taken for theirs"
    with Fs, Disk, FileInfo, FileControl = FakeDisk.new() {
  io.make_folders("wedding")
  var state = State { app: App.new(plan_of(["2"])) }
  save_changes("wedding", edit state)
  if each(false, true) { io.remove("wedding/plan.json") }
  for (guests, fault) in [("3", each(0..8)), ("4", each(0..8))] {
    state.app = App.new(plan_of([guests]))
    Fs.failing_changes = [fault]
    save_changes("wedding", edit state) catch _ {}
  }

  Fs.failing_changes = []
  state.app = App.new(plan_of([each("2", "3", "4", "5")]))
  save_changes("wedding", edit state)
  expect saved_plan() == state.app.plan.value and plans_set_aside().is_empty()
}

// A save's `fault` is the number of calls to the disk that pass before one fails.
type CallCount = Int where 0 <= it <= 80
type Step = we_add | they_add | they_damage | they_delete | save | failing_save(fault: CallCount)

// The plans in the subfolders, by the name of each.
fn plans_set_aside() -> Map<Text, Banquet> {
  names = io.list_names("wedding").filter(name => io.exists("wedding/{name}/plan.json"))
  Map.of(names, name => (name, plan_file.decode(io.read("wedding/{name}/plan.json"))))
}

fn lists() -> (Text, Text) {
  (io.read_text("wedding/door-list.txt"), io.read_text("wedding/kitchen-order.txt"))
}

test "however both families' saves and a failing disk take turns, neither plan is lost" (
  steps: [Step; 12],
) with Fs, Disk, FileInfo, FileControl = FakeDisk.new() {
  io.make_folders("wedding")
  var state = State { app: App.new(Banquet.new()) }
  save_changes("wedding", edit state)

  // `unseen` is what they've put in plan.json, until it's on our screen.
  var unseen: Text? = none, is_changed = false
  for at, step in steps {
    match step {
      :we_add => is_changed =
        state.app.change((edit plan) => { plan.add_household(party("Ours {at}", "-v")) })
      :they_add => unseen = plan_file.encode(plan_with([("Theirs {at}", "2h")]))
      :they_damage => unseen = "half an edit"
      :they_delete => unseen = none
      :save | :failing_save(_) => {}
    }

    if step is :they_add | :they_damage { io.save("wedding/plan.json", unseen else "") }
    if step is :they_delete { io.remove("wedding/plan.json") }
    if step is not :save | :failing_save(_) { continue }

    (ours, earlier, old_lists) = (copy state.app.plan.value, plans_set_aside(), lists())
    if step is :failing_save(fault) { Fs.failing_calls = [fault] }
    var is_saved = true
    save_changes("wedding", edit state) catch _ { is_saved = false }
    Fs.failing_calls = []

    (shown, aside) = (copy state.app.plan.value, plans_set_aside())
    expect earlier.all((name, plan) => aside.get(name) == some(plan))
    expect io.list_names("wedding").count(name => name.starts_with("set-aside-")) <= aside.size + 1
    expect is_saved or step != :save or unseen == "half an edit"
    if unseen is some(theirs) {
      expect io.read_text("wedding/plan.json") == theirs
      if shown == ours {
        expect lists() == old_lists and not (is_saved and is_changed)
        continue
      }

      expect shown == plan_file.decode(theirs)
      expect aside.get("set-aside-{earlier.size + 1}") == some(ours)
      unseen = none
    } else {
      expect shown == ours and aside == earlier
    }

    if is_saved {
      expect lists() == (door_list.text(shown), order_sheet.text(shown))
      expect not is_changed or plan_file.decode(io.read("wedding/plan.json")) == shown
      is_changed = false
    }
  }
}

fn names_on_disk() -> List<Text> {
  var names = List<Text>()
  scenarios.main_host().edit_disk(disk => names = disk.files.keys() + disk.folders.keys())
  names
}

test "with no folder, or with two, it makes nothing and points to --help" with scenarios {
  scenarios.run(main, autostart: false, () => {
    before = names_on_disk()
    ended = run_command(each("", "wedding dinner"))
    expect ended.exit_code == 2 and ended.stderr.contains("--help") and names_on_disk() == before
  })
}

test "--help says how to run it" with scenarios {
  scenarios.run(main, autostart: false, () => {
    ended = run_command("--help")
    expect ended.exit_code == 0
      and ended.stdout.starts_with(
        "usage: banquet FOLDER\n"
          + "Plans the tables of a wedding banquet, and keeps the plan and its lists in FOLDER.\n"
      )
  })
}

test "an ordinary file that's given for the folder is left alone" with scenarios {
  scenarios.run(main, autostart: false, files: [("wedding", "shopping list")], () => {
    ended = run_command("wedding")
    expect ended.exit_code == 1 and ended.stderr.contains("can't use the folder")
    expect read_file("wedding") == "shopping list"
  })
}

test "it says so if there's no terminal" with scenarios {
  scenarios.run(main, autostart: false, () => {
    ended = run_command("wedding")
    expect ended.exit_code == 1 and ended.stderr.contains("can't use the terminal")
  })
}

test "the terminal is put back after q, and after SIGTERM"
    with Env = FakeEnv { vars: Map(), arguments: ["wedding"] },
      Fs, Disk, FileInfo, FileControl = FakeDisk.new(),
      Log = FakeLog.new(),
      Signals = FakeSignals.new(),
      Stdin = FakeStdin { input: [], stays_open: true },
      Stdout, Console = FakeStdout.new(),
      Terminal = FakeTerminal.new() {
  run_as_written()  // If the key or the signal were lost, the program would rightly keep running.
  Stdin.after(1s, "q")
  expect main() == 0 and Terminal.mode is :normal

  Signals.after(1s, :term)
  _ = main()
  expect Terminal.mode is :normal and Signals.exit_signal == :term
}
