// What is saved, printed and said when the last save meets trouble.
import unix { SignalKind }
import server/scenarios { HostProcess, read_file, start_command }
import ./keys { add_household }
import ./main
import ./program {
  just_tan, last_words, open, open_and_replace, press, saved_lists, screen, tan_and_aziz,
  tan_and_lim, tan_and_ong,
}

test "a plan that can't be saved is printed at the end" with scenarios {
  scenarios.run(main.main, autostart: false, () => {
    program = open()
    scenarios.set_disk_fault(:full)
    program.type_text("aTan\rq")
    expect program.wait_for_exit(1s) == 1 and program.terminal_output().contains(`"name": "Tan"`)
    expect not program.terminal_output().contains("set-aside")
  })
}

test "half an edit is left alone, and our plan is printed at the end" with scenarios {
  scenarios.run(main.main, autostart: false, () => {
    program = open_and_replace("half an edit")
    before = saved_lists()
    press(program, add_household("Lim", guests: "2"), "NOT SAVED")
    program.type_text("q")
    expect program.wait_for_exit(1s) == 1 and read_file("wedding/plan.json") == "half an edit"
    expect program.terminal_output().replace("\r", "").contains(tan_and_lim())
    expect saved_lists() == before
  })
}

test "a plan that can't be saved is set aside at the end, and not before" with scenarios {
  scenarios.run(main.main, autostart: false, () => {
    program = open_and_replace("\{")
    before = saved_lists()
    press(program, add_household("Ong", guests: "2"), "NOT SAVED")
    scenarios.wait(2s)
    expect read_file("wedding/set-aside-1/plan.json") is none

    if each(false, true) {
      signal = each(SignalKind.hup, SignalKind.term)
      program.signal(signal)
      expect program.wait_for_exit(1s) == Int(signal.exit_code())
    } else {
      program.type_text(each("q", "\x03"))
      expect program.wait_for_exit(1s) == 1
    }

    expect program.terminal_output().contains(`"name": "Ong"`)
    expect screen(program).contains("set aside in set-aside-1")
    expect read_file("wedding/plan.json") == "\{" and saved_lists() == before
    expect read_file("wedding/set-aside-2/plan.json") is none
    again = start_command("wedding/set-aside-1", has_terminal: true)
    press(again, "", "2 seated, 2 waiting · 0 split · pay for 1 table · RM 1,888")
    expect screen(again).contains("B Tan") and screen(again).contains("B Ong")
  })
}

test "if only a list can't be saved, the plan is printed and isn't set aside" with scenarios {
  scenarios.run(main.main, autostart: false, () => {
    program = open_and_replace(just_tan())
    scenarios.main_host().edit_disk(disk => disk.denied = ["wedding/door-list.txt"])
    program.type_text(add_household("Ong", guests: "2") + "q")
    expect program.wait_for_exit(1s) == 1 and read_file("wedding/plan.json") == tan_and_ong()
    expect read_file("wedding/set-aside-1/plan.json") is none
    expect last_words(program)
      == tan_and_ong()
        + "\nbanquet: can't save, so the plan is printed above: "
        + "\"wedding/door-list.txt\": access is denied\n"
  })
}

test "quitting says where our plan went even if a list can't be saved" with scenarios {
  scenarios.run(main.main, autostart: false, () => {
    program = open_and_replace(tan_and_aziz())
    scenarios.main_host().edit_disk(disk => disk.denied = ["wedding/door-list.txt"])
    program.type_text(add_household("Lim", guests: "2") + "q")
    expect program.wait_for_exit(1s) == 1
    expect program.terminal_output().contains("in set-aside-1. Can't save the lists")
  })
}

test "if a list can't be saved after a clash, their plan isn't printed" with scenarios {
  scenarios.run(main.main, autostart: false, () => {
    program = open_and_replace(tan_and_aziz())
    scenarios.main_host().edit_disk(disk => disk.denied = ["wedding/door-list.txt"])
    press(program, add_household("Ong", guests: "2"), "Ours is now in set-aside-1.")
    program.type_text("\x03")
    expect program.wait_for_exit(1s) == 1
    expect last_words(program)
      == "banquet: The plan was changed elsewhere. Ours is now in set-aside-1. "
        + "Can't save the lists: \"wedding/door-list.txt\": access is denied\n"
  })
}

test "a clash is still reported on quitting if their plan has since been damaged" with scenarios {
  scenarios.run(main.main, autostart: false, () => {
    program = open_and_replace(tan_and_aziz())
    press(program, add_household("Lim", guests: "2"), "Ours is now in set-aside-1.")
    scenarios.write_file("wedding/plan.json", "half an edit")
    program.type_text("\x03")
    expect program.wait_for_exit(1s) == 1
    printed = program.terminal_output().replace("\r", "")
    expect printed.contains("in set-aside-1. Can't save, so") and printed.contains(tan_and_aziz())
  })
}

test "if plan.json is damaged after a clash, their plan is set aside too" with scenarios {
  scenarios.run(main.main, autostart: false, () => {
    program = open_and_replace(tan_and_aziz())
    press(program, add_household("Ong", guests: "2"), "Ours is now in set-aside-1.")
    scenarios.write_file("wedding/plan.json", "\{")
    program.type_text("\x03")
    expect program.wait_for_exit(1s) == 1
    expect read_file("wedding/set-aside-1/plan.json") == tan_and_ong()
    expect read_file("wedding/set-aside-2/plan.json") == tan_and_aziz()
    expect last_words(program).starts_with(
      tan_and_aziz()
        + "\nbanquet: The plan was changed elsewhere. Ours is now in set-aside-1. Can't save, so "
        + "the plan is printed above and set aside in set-aside-2: plan.json isn't a valid plan"
    )
  })
}

test "if nothing can be saved after a clash, the clash is reported and their plan printed"
    with scenarios {
  scenarios.run(main.main, autostart: false, () => {
    program = open_and_replace(tan_and_aziz())
    press(program, add_household("Ong", guests: "2"), "Ours is now in set-aside-1.")
    scenarios.write_file("wedding/plan.json", "\{")
    scenarios.set_disk_fault(:full)
    program.type_text("\x03")
    expect program.wait_for_exit(1s) == 1
    expect last_words(program).starts_with(
      tan_and_aziz()
        + "\nbanquet: The plan was changed elsewhere. Ours is now in set-aside-1. Can't save, so "
        + "the plan is printed above: plan.json isn't a valid plan"
    )
  })
}

type Trouble = fine | missing | list_denied | damaged | plan_denied | theirs

// Returns the exit code that's due if the plan is saved, or if it isn't.
fn end_somehow(program: HostProcess, is_saved: Bool) -> Int {
  if each(false, true) {
    names = "term int hup quit xcpu usr1 usr2 alrm vtalrm prof".words().list()
    signal = SignalKind.from_name(each(names)) else panic("it's a signal")
    program.signal(signal)
    return Int(signal.exit_code())
  }

  (keys, code) = each(("q", 0), ("\x03", 130))
  is_held = screen(program).contains("Press Esc")  // After a clash, q does nothing.
  program.type_text(if is_held { "\x03" } else { keys })
  if is_saved { code } else { 1 }
}

test "however the program ends, and whatever is wrong, our plan is in just one file"
    with scenarios {
  set_time_limit(120s)
  scenarios.run(main.main, autostart: false, () => {
    trouble = each(Trouble.all)
    contents = match trouble {
      :damaged => "\{"
      :theirs => tan_and_aziz()
      else => just_tan()
    }

    program = open_and_replace(contents)
    before = saved_lists()
    scenarios.main_host().edit_disk(disk => match trouble {
      :missing => _ = disk.files.swap_remove("wedding/plan.json")
      :list_denied => disk.denied = ["wedding/door-list.txt"]
      :plan_denied => disk.denied = ["wedding/plan.json"]
      else => {}
    })

    program.type_text(add_household("Lim", guests: "2"))
    scenarios.wait(each(10ms, 1s))  // That's before the next save, or after it.
    code = end_somehow(program, is_saved: trouble is :fine | :missing)
    expect program.wait_for_exit(1s) == code

    (saved, aside) = (read_file("wedding/plan.json"), read_file("wedding/set-aside-1/plan.json"))
    if trouble is :fine | :missing | :list_denied {
      expect saved == tan_and_lim() and aside is none
    } else {
      expect saved == contents and aside == tan_and_lim()
      expect program.terminal_output().contains("set-aside-1")
      expect trouble == :theirs or saved_lists() == before
    }

    expect read_file("wedding/set-aside-2/plan.json") is none
  })
}
