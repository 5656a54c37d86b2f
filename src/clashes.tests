// The other family saves in our folder while the program runs.
import server/scenarios { read_file, start_command }
import ./banquet { Banquet }
import ./keys { add_household, down, escape, page_down, paste, right, shift_tab, tab }
import ./main
import ./plan_file
import ./program {
  just_tan, last_words, open, open_and_replace, press, saved_names, screen, tan_and_aziz,
  tan_and_lim,
}
import ./samples { household_of, plan_with }

test "a household from outside is kept, and our plan is set aside, at each clash" with scenarios {
  scenarios.run(main.main, autostart: false, () => {
    program = open_and_replace(tan_and_aziz())
    press(
      program,
      add_household("Lim", guests: "2"),
      "The plan was changed elsewhere. Ours is now in set-aside-1.",
    )
    shown = screen(program)
    expect shown.contains("6 seated, 0 waiting · 0 split · pay for 2 tables · RM 4,608")
    expect shown.contains("B Tan") and shown.contains("B Aziz") and not shown.contains("Lim")
    expect read_file("wedding/plan.json") == tan_and_aziz()
    expect (read_file("wedding/kitchen-order.txt") else "").contains("4 halal")
    expect (read_file("wedding/door-list.txt") else "").contains("Aziz")
    press(program, "{escape}u", "There's nothing to undo.")
    expect not screen(program).contains("set-aside")

    scenarios.write_file("wedding/plan.json", just_tan())
    press(program, "aOng\r", "Ours is now in set-aside-2.")
    expect read_file("wedding/set-aside-1/plan.json") == tan_and_lim()
    program.type_text("{escape}q")
    expect program.wait_for_exit(1s) == 0 and read_file("wedding/plan.json") == just_tan()

    press(start_command("wedding/set-aside-1", has_terminal: true), "", "B Lim")
    press(start_command("wedding/set-aside-2", has_terminal: true), "", "B Ong")
  })
}

test "a name that's typed after a clash doesn't go into their plan" with scenarios {
  scenarios.run(main.main, autostart: false, () => {
    theirs = plan_file.encode(plan_with([household_of("Aziz", "4@3h")]))
    program = open_and_replace(theirs, original: plan_file.encode(Banquet.new()))
    press(program, add_household("Ong", guests: "2") + "a", "set-aside-1")
    program.type_text("Alex\rx{tab}q" + paste("ex"))
    expect program.wait_for_exit(2s) is none
    expect screen(program).contains("Ours is now in set-aside-1. Press Esc")
    expect read_file("wedding/plan.json") == theirs
    expect saved_names("wedding/set-aside-1") == ["Ong"]

    program.type_text(escape)
    scenarios.wait(1s)
    shown = screen(program)
    expect shown.contains("B Aziz") and not shown.contains("set-aside")
    expect not shown.contains("esc c")
    program.type_text("aAlex\rq")
    expect program.wait_for_exit(1s) == 0 and saved_names() == ["Aziz", "Alex"]
  })
}

test "counts that are typed after a clash seat nobody, and Ctrl-C reports it" with scenarios {
  scenarios.run(main.main, autostart: false, () => {
    tan = household_of("Tan", "- -")
    lim = household_of("Lim", "- -")
    ong = household_of("Ong", "- -")
    theirs = plan_file.encode(plan_with([tan, lim, ong, household_of("Aziz", "4@3h")]))
    program = open_and_replace(theirs, original: plan_file.encode(plan_with([tan, lim, ong])))
    press(program, "{right}2{down}", "set-aside-1")
    program.type_text("2{down}2\r")
    scenarios.wait(1s)
    expect screen(program).contains("4 seated, 6 waiting · 0 split · pay for 1 table · RM 2,720")
    expect read_file("wedding/set-aside-1/plan.json")
      == plan_file.encode(plan_with([household_of("Tan", "2 2"), lim, ong]))

    program.type_text("\x03")
    expect program.wait_for_exit(1s) == 1 and read_file("wedding/plan.json") == theirs
    expect screen(program).contains("The plan was changed elsewhere. Ours is now in set-aside-1.")
    expect read_file("wedding/set-aside-2/plan.json") is none
  })
}

test "the notice of a clash outlasts keys that begin as Esc does, and Ctrl-Z" with scenarios {
  scenarios.run(main.main, autostart: false, () => {
    program = open_and_replace(tan_and_aziz())
    press(program, add_household("Ong", guests: "2"), "Ours is now in set-aside-1.")
    for key in ["\x1bOP", "\x1b[15~", shift_tab, page_down] {  // The first two are F1 and F5.
      program.type_text(key)
      scenarios.wait(1s)
      expect screen(program).contains("Ours is now in set-aside-1.")
    }

    program.type_text("\x1a")
    scenarios.wait(1s)
    expect last_words(program) == "" and program.exit_code() is none

    program.signal(:cont)
    press(program, "", "Ours is now in set-aside-1. Press Esc")
    program.type_text("x")
    scenarios.wait(1s)
    expect screen(program).contains("B Tan") and screen(program).contains("B Aziz")
    program.type_text("{escape}q")
    expect program.wait_for_exit(1s) == 0 and read_file("wedding/plan.json") == tan_and_aziz()
  })
}

test "a clash closes a form, drops a half-typed count and leaves nothing to redo" with scenarios {
  scenarios.run(main.main, autostart: false, () => {
    program = open_and_replace(tan_and_aziz())
    unfinished = each("ex", "\r", "k", "t", "$", "7")
    press(program, "aLim\raOng\raNg\ru{unfinished}", "Ours is now in set-aside-1.")
    expect not screen(program).contains("esc c") and not screen(program).contains("7_")
    press(program, "{escape}U", "There's nothing to redo.")
    program.type_text("q")
    expect program.wait_for_exit(1s) == 0 and read_file("wedding/plan.json") == tan_and_aziz()
  })
}

test "a second clash doesn't hide where our plan went in the first" with scenarios {
  scenarios.run(main.main, autostart: false, () => {
    program = open_and_replace(tan_and_aziz())
    press(program, add_household("Lim", guests: "2"), "Ours is now in set-aside-1.")
    scenarios.write_file("wedding/plan.json", just_tan())
    program.type_text("\x03")
    expect program.wait_for_exit(1s) == 1 and read_file("wedding/plan.json") == just_tan()
    expect screen(program).contains("Ours is now in set-aside-1.")
    expect screen(program).replace("\n", "").contains("set-aside-2")
    expect read_file("wedding/set-aside-1/plan.json") == tan_and_lim()
    expect read_file("wedding/set-aside-2/plan.json") == tan_and_aziz()
  })
}

test "a change from outside that's found on quitting is reported" with scenarios {
  scenarios.run(main.main, autostart: false, () => {
    program = open_and_replace(tan_and_aziz())
    program.type_text(add_household("Lim", guests: "2") + each("q", "\x03"))
    expect program.wait_for_exit(1s) == 1
    expect program.terminal_output().contains("changed elsewhere. Ours is now in set-aside-1.")
    expect read_file("wedding/plan.json") == tan_and_aziz()
    expect read_file("wedding/set-aside-1/plan.json") == tan_and_lim()
    expect (read_file("wedding/kitchen-order.txt") else "").contains("4 halal")
  })
}

test "quitting keeps our saved change if they've since saved over it" with scenarios {
  scenarios.run(main.main, autostart: false, () => {
    program = open_and_replace(just_tan())
    press(program, add_household("Lim", guests: "2"), "B Lim")
    scenarios.wait(1s)
    scenarios.write_file("wedding/plan.json", tan_and_aziz())
    program.type_text("q")
    expect program.wait_for_exit(1s) == 1 and read_file("wedding/plan.json") == tan_and_aziz()
    expect read_file("wedding/set-aside-1/plan.json") == tan_and_lim()
    expect (read_file("wedding/kitchen-order.txt") else "").contains("4 halal")
  })
}

test "once half an edit is taken back, our plan is saved and nothing is set aside" with scenarios {
  scenarios.run(main.main, autostart: false, () => {
    program = open_and_replace("half an edit")
    press(program, add_household("Lim", guests: "2"), "NOT SAVED")
    scenarios.write_file("wedding/plan.json", just_tan())
    program.type_text("q")
    expect program.wait_for_exit(1s) == 0 and saved_names() == ["Tan", "Lim"]
    expect read_file("wedding/set-aside-1/plan.json") is none
  })
}

test "the same plan, laid out differently, isn't a change from outside" with scenarios {
  scenarios.run(main.main, autostart: false, () => {
    program = open_and_replace(just_tan().replace("\n", ""))
    program.type_text(add_household("Lim", guests: "2") + "q")
    expect program.wait_for_exit(1s) == 0 and read_file("wedding/plan.json") == tan_and_lim()
  })
}

test "while our plan can't be set aside, it stays open and nothing is overwritten" with scenarios {
  scenarios.run(main.main, autostart: false, () => {
    program = open_and_replace(tan_and_aziz())
    door = read_file("wedding/door-list.txt")
    scenarios.set_disk_fault(:full)
    press(program, add_household("Lim", guests: "2"), "NOT SAVED")
    scenarios.wait(2s)
    expect screen(program).contains("B Lim") and read_file("wedding/door-list.txt") == door

    scenarios.set_disk_fault(:ok)
    press(program, "", "Ours is now in set-aside-1.")
    expect read_file("wedding/plan.json") == tan_and_aziz()
    expect read_file("wedding/set-aside-1/plan.json") == tan_and_lim()
  })
}
