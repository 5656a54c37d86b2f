// Starting the program, using its terminal, and quitting.
import sockets { FakeSignals }
import system { FakeDisk, FakeEnv, FakeLog, FakeStdin, FakeStdout }
import unix { FakeTerminal }
import server/scenarios { read_file, run_command }
import ./keys { add_household, right }
import ./program { open, saved_lists, press, saved_names, screen }

test "the plan is there when we come back" with scenarios {
  scenarios.run(main, autostart: false, () => {
    first = open()
    first.type_text(add_household("Tan", guests: "4") + " q")
    expect first.wait_for_exit(1s) == 0
    press(open(), "", "Tan · Table 1 (Elders): 4 of 10")
  })
}

test "the circles are there when we come back" with scenarios {
  scenarios.run(main, autostart: false, () => {
    first = open()
    first.type_text(add_household("Tan", guests: "4", circle: "Cousins") + "q")
    expect first.wait_for_exit(1s) == 0
    press(open(), "", "Tan · Cousins · Table 1")
  })
}

test "the elders' table is at its new number when we come back" with scenarios {
  scenarios.run(main, autostart: false, () => {
    first = open()
    first.type_text(add_household("Gong", guests: "2") + " s8\rq")
    expect first.wait_for_exit(1s) == 0
    expect (read_file("wedding/kitchen-order.txt") else "").contains("8 Elders")
    second = open()
    press(second, "", "Gong · Table 1: 0 of 10, standard")
    expect not screen(second).contains("pinned")
    press(second, right.repeat(7), "Gong · Table 8 (Elders): 2 of 10, standard, pinned")
  })
}

test "the printed lists follow the plan" with scenarios {
  scenarios.run(main, autostart: false, () => {
    program = open()
    program.type_text(add_household("Tan", guests: "4", vegetarian: "1") + " q")
    expect program.wait_for_exit(1s) == 0
    expect (read_file("wedding/door-list.txt") else "").contains("4 seated, 0 waiting")
    expect (read_file("wedding/kitchen-order.txt") else "").contains("RM 2,046")
  })
}

test "the last change is saved after Ctrl-C, which isn't a success" with scenarios {
  scenarios.run(main, autostart: false, () => {
    program = open()
    program.type_text("aTan\r\x03")
    expect program.wait_for_exit(1s) == 130 and saved_names() == ["Tan"]
  })
}

test "redrawing with Ctrl-L between the digits of a count doesn't change it" with scenarios {
  scenarios.run(main, autostart: false, () => {
    press(open(), add_household("Tan", guests: "10") + "1\x0c0\r", "10 seated, 0 waiting")
  })
}

test "Ctrl-C quits while a count that doesn't fit is being typed" with scenarios {
  scenarios.run(main, autostart: false, () => {
    program = open()
    program.type_text("aTan\r9\x03")
    expect program.wait_for_exit(1s) == 130
  })
}

fn names_on_disk() -> List<Text> {
  var names = List<Text>()
  scenarios.main_host().edit_disk(disk => names = disk.files.keys() + disk.folders.keys())
  names
}

test "with no folder, or with two, it makes nothing and points to --help" with scenarios {
  scenarios.run(main, autostart: false, () => {
    before = names_on_disk()
    ended = run_command(each("", "wedding dinner"))
    expect ended.exit_code == 2 and ended.stderr.contains("--help") and names_on_disk() == before
  })
}

test "--help says how to run it" with scenarios {
  scenarios.run(main, autostart: false, () => {
    ended = run_command("--help")
    expect ended.exit_code == 0
      and ended.stdout.starts_with(
        "usage: banquet FOLDER\n"
          + "Plans the tables of a wedding banquet, and keeps the plan and its lists in FOLDER.\n"
      )
  })
}

test "an ordinary file that's given for the folder is left alone" with scenarios {
  scenarios.run(main, autostart: false, files: [("wedding", "shopping list")], () => {
    ended = run_command("wedding")
    expect ended.exit_code == 1 and ended.stderr.contains("can't use the folder")
    expect read_file("wedding") == "shopping list"
  })
}

test "it says so if there's no terminal" with scenarios {
  scenarios.run(main, autostart: false, () => {
    ended = run_command("wedding")
    expect ended.exit_code == 1 and ended.stderr.contains("can't use the terminal")
  })
}

test "the terminal is put back after q, and after SIGTERM"
    with Env = FakeEnv { vars: Map(), arguments: ["wedding"] },
      Fs, Disk, FileInfo, FileControl = FakeDisk.new(),
      Log = FakeLog.new(),
      Signals = FakeSignals.new(),
      Stdin = FakeStdin { input: [], stays_open: true },
      Stdout, Console = FakeStdout.new(),
      Terminal = FakeTerminal.new() {
  run_as_written()  // If the key or the signal were lost, the program would rightly keep running.
  Stdin.after(1s, "q")
  expect main() == 0 and Terminal.mode is :normal

  Signals.after(1s, :term)
  _ = main()
  expect Terminal.mode is :normal and Signals.exit_signal == :term
}

test "the example in README.md runs as shown" with scenarios {
  scenarios.run(main, autostart: false, () => {
    program = open()
    program.type_text(add_household("Tan", guests: "4") + "{right} ")
    press(program, add_household("Lim", guests: "3", vegetarian: "1") + " ", "7 seated")
    expect screen(program).contains("""
      7 seated, 0 waiting · 0 split · pay for 1 table · RM 2,046
                                                    *
        Household          All Kid Veg Hal Wait     1   2   3   4   5   6   7   8   9>
      B Tan                  4                      ·   4   ·   ·   ·   ·   ·   ·   ·
      B Lim                  3       1              ·   3   ·   ·   ·   ·   ·   ·   ·
      """)

    program.type_text("q")
    expect program.wait_for_exit(1s) == 0
    (door_list, kitchen_order) = saved_lists()
    expect door_list == """
      DOOR LIST
      7 confirmed: 7 seated, 0 waiting

           Household  Side   Guests  Table  Notes
      [ ]  Lim        Bride       3  2      1 vegetarian
      [ ]  Tan        Bride       4  2

      """

    expect kitchen_order == """
      KITCHEN ORDER

      Item                         Count      Each    Amount
      Table, standard                  1  RM 1,888  RM 1,888
      Individual meal, vegetarian      1    RM 158    RM 158
      Total                                         RM 2,046

      Table  Shared dishes  Guests  Children  Individual meals
      2      standard            7         0  1 vegetarian

      """
  })
}
