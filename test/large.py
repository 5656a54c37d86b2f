#!/usr/bin/env python3
# Opens a plan with all 999 tables in the built program, swaps two, visits every page and takes a
# suggestion. Then the other family saves over it.
import fcntl, json, os, pty, re, select, struct, subprocess, sys, termios, time

TABLES = 999
DIETS = ["ordinary"] * 5 + ["vegetarian", "halal"]
seats = int(sys.argv[1]) if len(sys.argv) > 1 else 10

# Every other table is sparse.
households = []
for number in range(1, TABLES + 1):
    for size in [3, 1] * (seats // 10 * (1 + number % 2)):
        guest = {"seat": number, "diet": DIETS[len(households) % len(DIETS)]}
        households.append({"name": f"Family {len(households)}", "side": "bride", "guests": [guest] * size})
guests = sum(len(household["guests"]) for household in households)

os.mkdir("large")
with open("large/plan.json", "w") as file:
    tables = [[number, {"seats": seats}] for number in range(1, TABLES + 1)]
    json.dump({"tables": tables, "households": households}, file)

terminal, child_side = pty.openpty()
fcntl.ioctl(terminal, termios.TIOCSWINSZ, struct.pack("HHHH", 24, 80, 0, 0))
program = subprocess.Popen(
    [os.environ["PROGRAM"], "large"], stdin=child_side, stdout=child_side, stderr=child_side,
    start_new_session=True, preexec_fn=lambda: fcntl.ioctl(0, termios.TIOCSCTTY, 0),
)


def press(keys, expected):
    start, output = time.time(), b""
    os.write(terminal, keys.encode() + b"\x0c")  # Ctrl-L draws the whole screen again.
    # Words may be placed by moving the cursor, with no space sent between them.
    while expected.encode() not in re.sub(rb"\x1b\[\d+;\d+H", b" ", output):
        assert select.select([terminal], [], [], 120)[0], f"it didn't show {expected}: {output[-2000:]}"
        output += os.read(terminal, 65536)
    print(f"{time.time() - start:6.2f} s  {expected}")


def tables_in_use(path):
    with open(path) as file:
        return len({guest.get("seat") for each in json.load(file)["households"] for guest in each["guests"]} - {None})


try:
    press("", f"{guests} seated, 0 waiting")
    press("\x1b[B", "Family 1 ·")
    press("s998\r", "Family 1 · Table 998")
    press("\t", "every wish is met")
    press("\t", "As seated now")
    press("\t", "Empty table")
    press("\r", f"pay for {TABLES - 1} tables")
    press("\t", "No seat would change")
    press("\t", "DOOR LIST")
    press("\t", "KITCHEN ORDER")

    deadline = time.time() + 60
    while tables_in_use("large/plan.json") != TABLES - 1:
        assert time.time() < deadline, "the moves weren't saved"
        time.sleep(0.1)
    households.append({"name": "Aziz", "side": "groom", "guests": [{"diet": "halal"}]})
    with open("theirs.json", "w") as file:
        json.dump({"tables": tables, "households": households}, file)
    os.replace("theirs.json", "large/plan.json")
    press("\t\taLim\r", "set-aside-1.")
    os.write(terminal, b"\x1bq")
    deadline = time.time() + 60
    while program.poll() is None and time.time() < deadline:
        if select.select([terminal], [], [], 0.1)[0]:
            os.read(terminal, 65536)
    assert program.poll() == 0
finally:
    program.kill()

with open("large/door-list.txt") as file:
    assert file.read().count("[ ]") == len(households)
assert tables_in_use("large/plan.json") == TABLES
assert tables_in_use("large/set-aside-1/plan.json") == TABLES - 1
with open("large/set-aside-1/plan.json") as file:
    assert json.load(file)["households"][1]["guests"][0]["seat"] == 998
