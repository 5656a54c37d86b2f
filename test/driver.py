# What the scripts share: the built program on a terminal of its own, and the keys to type there.
import fcntl, os, pty, re, select, struct, subprocess, termios, time

DOWN, RIGHT, ESCAPE, TAB, SHIFT_TAB = "\x1b[B", "\x1b[C", "\x1b", "\t", "\x1b[Z"
REDRAW = "\x0c"  # Ctrl-L
PAGES = ["Seating", "Checks", "Meals", "Moves", "Arrange", "Door list", "Kitchen", "Keys"]


def add_household(name, guests=None):
    return "a" + name + (f"{TAB}{guests}" if guests else "") + "\r"


class Program:
    """Runs the program in a terminal of 80 by 24, and kills it at the end of a `with` block."""

    def __init__(self, folder, run_by=(), gets_hangup=True):
        self.terminal, child_side = pty.openpty()
        fcntl.ioctl(self.terminal, termios.TIOCSWINSZ, struct.pack("HHHH", 24, 80, 0, 0))
        self.process = subprocess.Popen(
            [*run_by, os.environ["PROGRAM"], folder], stdin=child_side, stdout=child_side, stderr=child_side,
            start_new_session=True, preexec_fn=lambda: gets_hangup and fcntl.ioctl(0, termios.TIOCSCTTY, 0),
        )
        self.child_side = child_side  # While this is open, a read doesn't fail as the program ends.
        self.folder, self.page = folder, PAGES[0]

    def __enter__(self):
        return self

    def __exit__(self, *_):
        self.process.kill()

    def press(self, keys, expected):
        """Types the keys, and waits for the screen to show the text."""
        start, output = time.time(), b""
        os.write(self.terminal, (keys + REDRAW).encode())
        # Words may be placed by moving the cursor, with no space sent between them.
        while expected.encode() not in re.sub(rb"\x1b\[\d+;\d+H", b" ", output):
            assert select.select([self.terminal], [], [], 120)[0], f"it didn't show {expected}: {output[-2000:]}"
            output += os.read(self.terminal, 65536)
        print(f"{time.time() - start:6.2f} s  {self.folder}: {expected}")

    def go_to(self, page, expected):
        """Takes the shorter way round the pages, and then waits as `press` does."""
        forward = (PAGES.index(page) - PAGES.index(self.page)) % len(PAGES)
        back = len(PAGES) - forward
        self.page = page
        self.press(TAB * forward if forward <= back else SHIFT_TAB * back, expected)

    def quit(self, keys="q"):
        os.write(self.terminal, keys.encode())
        deadline = time.time() + 60
        while self.process.poll() is None and time.time() < deadline:
            if select.select([self.terminal], [], [], 0.1)[0]:
                os.read(self.terminal, 65536)  # It can't end while the terminal's buffer is full.
        assert self.process.poll() == 0

    def close_terminal(self):
        os.close(self.child_side)
        os.close(self.terminal)
        self.process.wait(30)
