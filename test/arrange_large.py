#!/usr/bin/env python3
# Shows and takes both proposals in the built program, with 999 tables and 6,000 guests. Each has to
# appear within two seconds, which is measured in processor time, since the machine may be busy.
import fcntl, json, os, pty, re, select, struct, subprocess, termios, time

TABLES, GUESTS = 999, 6000
DIETS = ["ordinary"] * 5 + ["vegetarian", "halal"]
MENUS = ["standard"] * 8 + ["vegetarian", "halal"]


# Households of one give the most turns, and large tables the most to choose from.
def make_plan(seats, size, seated):
    households = [
        {
            "name": f"Family {row}",
            "side": ["bride", "groom"][row // 7 % 2],
            "circle": f"Circle {row % 1500}",
            "guests": [{"diet": DIETS[row % 7], "seat": 1 + row % TABLES if row < seated else None}] * size,
        }
        for row in range(GUESTS // size)
    ]
    wishes = [
        {"first": f"Family {row}", "second": f"Family {row + 1}", "wish": "apart" if row % 50 else "together"}
        for row in range(len(households) - 1)
    ]
    tables = [[number, {"seats": seats, "menu": MENUS[number % 10]}] for number in range(1, TABLES + 1)]
    return {"tables": tables, "households": households, "wishes": wishes}


def arrange(folder, plan):
    os.mkdir(folder)
    with open(f"{folder}/plan.json", "w") as file:
        json.dump(plan, file)

    terminal, child_side = pty.openpty()
    fcntl.ioctl(terminal, termios.TIOCSWINSZ, struct.pack("HHHH", 24, 80, 0, 0))
    program = subprocess.Popen(
        [os.environ["PROGRAM"], folder], stdin=child_side, stdout=child_side, stderr=child_side,
        start_new_session=True, preexec_fn=lambda: fcntl.ioctl(0, termios.TIOCSCTTY, 0),
    )

    def processor_time():
        with open(f"/proc/{program.pid}/stat") as file:
            fields = file.read().rsplit(")", 1)[1].split()
        return (int(fields[11]) + int(fields[12])) / os.sysconf("SC_CLK_TCK")

    def press(keys, expected):
        start, output = processor_time(), b""
        os.write(terminal, keys.encode() + b"\x0c")  # Ctrl-L draws the whole screen again.
        # Words may be placed by moving the cursor, with no space sent between them.
        while expected.encode() not in re.sub(rb"\x1b\[\d+;\d+H", b" ", output):
            assert select.select([terminal], [], [], 120)[0], f"it didn't show {expected}: {output[-2000:]}"
            output += os.read(terminal, 65536)
        seconds = processor_time() - start
        print(f"{seconds:6.2f} s  {folder}: {expected}")
        return seconds

    try:
        press("", "Household")
        press("\x1b[Z" * 3, "DOOR LIST")
        assert press("\x1b[Z", "moves nobody") < 2
        assert press("\x1b[C", "leaves only pinned") < 2
        press("\r", f"{GUESTS} seated, 0 waiting")
        os.write(terminal, b"q")
        deadline = time.time() + 60
        while program.poll() is None and time.time() < deadline:
            if select.select([terminal], [], [], 0.1)[0]:
                os.read(terminal, 65536)
        assert program.poll() == 0
    finally:
        program.kill()

    with open(f"{folder}/door-list.txt") as file:
        assert f"{GUESTS} seated, 0 waiting" in file.read()


arrange("waiting", make_plan(seats=10, size=1, seated=0))
arrange("roomy", make_plan(seats=99, size=1, seated=3000))
arrange("families", make_plan(seats=10, size=3, seated=1900))
