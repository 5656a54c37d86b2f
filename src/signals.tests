// A signal leaves time for the last save.
import server/scenarios { read_file }
import ./keys { add_household }
import ./main
import ./program { open, open_and_replace, press, saved_names, tan_and_lim }

test "the last change is saved after a signal" with scenarios {
  scenarios.run(main.main, autostart: false, () => {
    program = open()
    press(program, "aTan\r", "B Tan")
    program.signal(each(:term, :hup))
    expect program.wait_for_exit(6s) is not none and saved_names() == ["Tan"]
  })
}

test "a signal doesn't cut the last save short" with scenarios {
  scenarios.run(main.main, autostart: false, () => {
    program = open_and_replace("\{")
    press(program, add_household("Lim", guests: "2"), "NOT SAVED")
    scenarios.set_disk_fault(:slow(200ms))
    program.type_text("q")
    scenarios.wait(100ms)
    program.signal(each(:hup, :int, :term))
    expect program.wait_for_exit(5s) is not none
    expect read_file("wedding/set-aside-1/plan.json") == tan_and_lim()
  })
}
