#!/usr/bin/env python3
# Damages plan.json under the built program, adds a household and closes the terminal, which no
# simulated one can do. Our plan has to be set aside, though there's nowhere left to print it.
import fcntl, json, os, pty, select, struct, subprocess, termios, time

TAN = {"name": "Tan", "side": "bride", "guests": [{"seat": 2}] * 2}


def read(path):
    with open(path) as file:
        return file.read()


def write(path, text):
    with open(path, "w") as file:
        file.write(text)


def wait_until(is_done, problem):
    deadline = time.time() + 30
    while not is_done():
        assert time.time() < deadline, problem
        time.sleep(0.05)


def close_terminal(folder, command, gets_hangup=True):
    os.mkdir(folder)
    write(f"{folder}/plan.json", json.dumps({"tables": [[2, {}]], "households": [TAN]}))
    terminal, child_side = pty.openpty()
    fcntl.ioctl(terminal, termios.TIOCSWINSZ, struct.pack("HHHH", 24, 80, 0, 0))
    program = subprocess.Popen(
        command + [os.environ["PROGRAM"], folder], stdin=child_side, stdout=child_side, stderr=child_side,
        start_new_session=True, preexec_fn=lambda: gets_hangup and fcntl.ioctl(0, termios.TIOCSCTTY, 0),
    )
    os.close(child_side)

    try:
        lists = [f"{folder}/door-list.txt", f"{folder}/kitchen-order.txt"]
        wait_until(lambda: all(map(os.path.exists, lists)), "the lists weren't written")
        before = list(map(read, lists))
        write(f"{folder}/plan.json", "{")
        os.write(terminal, b"aOng\t2\r")
        output = b""
        while b"SAVED" not in output:
            assert select.select([terminal], [], [], 30)[0], "it didn't say NOT SAVED"
            output += os.read(terminal, 65536)

        os.close(terminal)
        program.wait(30)
        wait_until(lambda: os.path.exists(f"{folder}/set-aside-1/plan.json"), f"{folder}: our plan is lost")
    finally:
        program.kill()

    kept = json.loads(read(f"{folder}/set-aside-1/plan.json"))
    assert [household["name"] for household in kept["households"]] == ["Tan", "Ong"]
    assert read(f"{folder}/plan.json") == "{" and list(map(read, lists)) == before
    assert not os.path.exists(f"{folder}/set-aside-2")


close_terminal("alone", [])
close_terminal("in-a-shell", ["bash", "--norc", "-ic", '"$0" "$1"; true'])
close_terminal("no-hangup", [], gets_hangup=False)
