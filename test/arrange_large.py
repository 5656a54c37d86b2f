#!/usr/bin/env python3
# Shows and takes both proposals in the built program, with 999 tables and 6,000 guests. Each has to
# appear within two seconds, which is measured in processor time, since the machine may be busy.
import contextlib, json, os
from driver import RIGHT, Program

TABLES, GUESTS = 999, 6000
DIETS = ["ordinary"] * 5 + ["vegetarian", "halal"]
MENUS = ["standard"] * 8 + ["vegetarian", "halal"]


# Households of one give the most turns, and large tables the most to choose from.
def make_plan(seats, size, seated):
    households = [
        {
            "name": f"Family {row}",
            "side": ["bride", "groom"][row // 7 % 2],
            "circle": f"Circle {row % 1500}",
            "guests": [{"diet": DIETS[row % 7], "seat": 1 + row % TABLES if row < seated else None}] * size,
        }
        for row in range(GUESTS // size)
    ]
    wishes = [
        {"first": f"Family {row}", "second": f"Family {row + 1}", "wish": "apart" if row % 50 else "together"}
        for row in range(len(households) - 1)
    ]
    tables = [[number, {"seats": seats, "menu": MENUS[number % 10]}] for number in range(1, TABLES + 1)]
    return {"tables": tables, "households": households, "wishes": wishes}


def processor_time(program):
    with open(f"/proc/{program.process.pid}/stat") as file:
        fields = file.read().rsplit(")", 1)[1].split()
    return (int(fields[11]) + int(fields[12])) / os.sysconf("SC_CLK_TCK")


@contextlib.contextmanager
def within_two_seconds(program):
    start = processor_time(program)
    yield
    assert processor_time(program) - start < 2


def arrange(folder, plan):
    os.mkdir(folder)
    with open(f"{folder}/plan.json", "w") as file:
        json.dump(plan, file)

    with Program(folder) as program:
        program.press("", "Household")
        program.go_to("Door list", "DOOR LIST")
        with within_two_seconds(program):
            program.go_to("Arrange", "moves nobody")
        with within_two_seconds(program):
            program.press(RIGHT, "leaves only pinned")
        program.press("\r", f"{GUESTS} seated, 0 waiting")
        program.quit()

    with open(f"{folder}/door-list.txt") as file:
        assert f"{GUESTS} seated, 0 waiting" in file.read()


arrange("waiting", make_plan(seats=10, size=1, seated=0))
arrange("roomy", make_plan(seats=99, size=1, seated=3000))
arrange("families", make_plan(seats=10, size=3, seated=1900))
