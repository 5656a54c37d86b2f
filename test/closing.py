#!/usr/bin/env python3
# Damages plan.json under the built program, adds a household and closes the terminal, which no
# simulated one can do. Our plan has to be set aside, though there's nowhere left to print it.
import json, os, time
from driver import Program, add_household

TAN = {"name": "Tan", "side": "bride", "guests": [{"seat": 2}] * 2}


def read(path):
    with open(path) as file:
        return file.read()


def write(path, text):
    with open(path, "w") as file:
        file.write(text)


def wait_until(is_done, problem):
    deadline = time.time() + 30
    while not is_done():
        assert time.time() < deadline, problem
        time.sleep(0.05)


def close_terminal(folder, run_by=(), gets_hangup=True):
    os.mkdir(folder)
    write(f"{folder}/plan.json", json.dumps({"tables": [[2, {}]], "households": [TAN]}))
    with Program(folder, run_by, gets_hangup) as program:
        lists = [f"{folder}/door-list.txt", f"{folder}/kitchen-order.txt"]
        wait_until(lambda: all(map(os.path.exists, lists)), "the lists weren't written")
        before = list(map(read, lists))
        write(f"{folder}/plan.json", "{")
        program.press(add_household("Ong", guests=2), "SAVED")
        program.close_terminal()
        wait_until(lambda: os.path.exists(f"{folder}/set-aside-1/plan.json"), f"{folder}: our plan is lost")

    kept = json.loads(read(f"{folder}/set-aside-1/plan.json"))
    assert [household["name"] for household in kept["households"]] == ["Tan", "Ong"]
    assert read(f"{folder}/plan.json") == "{" and list(map(read, lists)) == before
    assert not os.path.exists(f"{folder}/set-aside-2")


close_terminal("alone")
close_terminal("in-a-shell", run_by=["bash", "--norc", "-ic", '"$0" "$1"; true'])
close_terminal("no-hangup", gets_hangup=False)
