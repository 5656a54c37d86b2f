#!/usr/bin/env python3
# Opens a plan with all 999 tables in the built program, swaps two, visits every page and takes a
# suggestion. Then the other family saves over it.
import json, os, sys, time
from driver import DOWN, ESCAPE, Program, add_household

TABLES = 999
DIETS = ["ordinary"] * 5 + ["vegetarian", "halal"]
seats = int(sys.argv[1]) if len(sys.argv) > 1 else 10

# Every other table is sparse.
households = []
for number in range(1, TABLES + 1):
    for size in [3, 1] * (seats // 10 * (1 + number % 2)):
        guest = {"seat": number, "diet": DIETS[len(households) % len(DIETS)]}
        households.append({"name": f"Family {len(households)}", "side": "bride", "guests": [guest] * size})
guests = sum(len(household["guests"]) for household in households)

os.mkdir("large")
with open("large/plan.json", "w") as file:
    tables = [[number, {"seats": seats}] for number in range(1, TABLES + 1)]
    json.dump({"tables": tables, "households": households}, file)


def tables_in_use(path):
    with open(path) as file:
        return len({guest.get("seat") for each in json.load(file)["households"] for guest in each["guests"]} - {None})


with Program("large") as program:
    program.press("", f"{guests} seated, 0 waiting")
    program.press(DOWN, "Family 1 ·")
    program.press("s998\r", "Family 1 · Table 998")
    program.go_to("Checks", "every wish is met")
    program.go_to("Meals", "As seated now")
    program.go_to("Moves", "Empty table")
    program.press("\r", f"pay for {TABLES - 1} tables")
    program.go_to("Arrange", "No seat would change")
    program.go_to("Door list", "DOOR LIST")
    program.go_to("Kitchen", "KITCHEN ORDER")

    deadline = time.time() + 60
    while tables_in_use("large/plan.json") != TABLES - 1:
        assert time.time() < deadline, "the moves weren't saved"
        time.sleep(0.1)
    households.append({"name": "Aziz", "side": "groom", "guests": [{"diet": "halal"}]})
    with open("theirs.json", "w") as file:
        json.dump({"tables": tables, "households": households}, file)
    os.replace("theirs.json", "large/plan.json")
    program.go_to("Seating", "Household")
    program.press(add_household("Lim"), "set-aside-1.")
    program.quit(ESCAPE + "q")

with open("large/door-list.txt") as file:
    assert file.read().count("[ ]") == len(households)
assert tables_in_use("large/plan.json") == TABLES
assert tables_in_use("large/set-aside-1/plan.json") == TABLES - 1
with open("large/set-aside-1/plan.json") as file:
    assert json.load(file)["households"][1]["guests"][0]["seat"] == 998
