"""Plays the built program, PROGRAM, on a pseudo-terminal that can be stalled."""
import codecs
import fcntl
import os
import re
import select
import struct
import subprocess
import tempfile
import termios
import time
from concurrent.futures import ProcessPoolExecutor

DIPPED_AT_5 = "0 0 0 1 1 1 1 1"

# An escape sequence or a run of text. The game places all of its text by row and column.
PIECE = re.compile(r"\x1b\[([0-9;?]*)([A-Za-z])|([^\x1b]+)")


class Game:
    """Week 7, or else pile 7, in a folder of its own."""

    def __init__(self, has_week=True):
        self.folder = tempfile.mkdtemp(dir=".")
        self.arguments = ["--seed", "7"] + (["--week", "week"] if has_week else [])

    def __enter__(self):
        self.start()
        return self

    def __exit__(self, *_):
        self.process.kill()
        self.process.wait()

    def start(self):
        """Starts or reopens the game on a new terminal, and goes to the pit."""
        self.master, self.slave = os.openpty()
        fcntl.ioctl(self.slave, termios.TIOCSWINSZ, struct.pack("HHHH", 24, 80, 0, 0))
        self.output = bytearray()
        self.decoder, self.unparsed = codecs.getincrementaldecoder("utf-8")(), ""
        self.cells, self.row, self.column = [[" "] * 80 for _ in range(24)], 0, 0
        self.process = subprocess.Popen(
            [os.environ["PROGRAM"], *self.arguments],
            stdin=self.slave,
            stdout=self.slave,
            stderr=self.slave,
            cwd=self.folder,
            env={"TERM": "xterm-256color", "COLORTERM": "truecolor"},
            start_new_session=True,
            preexec_fn=lambda: fcntl.ioctl(0, termios.TIOCSCTTY, 0),
        )
        self.wait_for("The sun waits")
        self.press("\r")
        self.wait_for("hand over")

    def press(self, keys):
        os.write(self.master, keys.encode())

    def stall(self):
        termios.tcflow(self.slave, termios.TCOOFF)

    def recover(self):
        termios.tcflow(self.slave, termios.TCOON)

    def wait(self, seconds):
        """Reads the terminal for this long."""
        end = time.monotonic() + seconds
        while (left := end - time.monotonic()) > 0:
            if select.select([self.master], [], [], left)[0]:
                self.show(os.read(self.master, 65536))

    def wait_until(self, is_done, seconds=20):
        end = time.monotonic() + seconds
        while not is_done():
            assert time.monotonic() < end, f"it took over {seconds} s:\n{self.screen()}"
            self.wait(0.02)

    def wait_for(self, text):
        self.wait_until(lambda: text in self.screen())

    def wait_for_end(self, seconds):
        """Returns the status, or a signal's number negated."""
        self.wait_until(lambda: self.process.poll() is not None, seconds)
        return self.process.returncode

    def dip_at_5(self):
        """Goes by the screen, so that a busy machine can't cut the dip short."""
        self.press("5")
        self.wait_for("█ lift")
        self.press(" ")
        self.wait_until(lambda: self.left_cloth() == DIPPED_AT_5)

    def show(self, output):
        self.output += output
        self.unparsed += self.decoder.decode(output)
        at = 0
        while piece := PIECE.match(self.unparsed, at):
            numbers, command, text = piece.groups()
            at = piece.end()
            if text:
                for char in text:
                    self.cells[self.row][min(self.column, 79)] = char
                    self.column += 1
            elif command == "H":
                self.row, self.column = (int(n) - 1 for n in (numbers or "1;1").split(";"))
            elif command == "K":
                first = 0 if numbers == "2" else min(self.column, 80)
                self.cells[self.row][first:] = " " * (80 - first)
        self.unparsed = self.unparsed[at:]

    def screen(self):
        return "\n".join("".join(row) for row in self.cells)

    def left_cloth(self):
        """The shades that its card says it has."""
        return " ".join(row[9] for row in self.cells[13:21])

    def minutes_past_one(self):
        hour, minute = re.search(r"(\d):(\d\d) pm", self.screen()).groups()
        return 60 * (int(hour) - 1) + int(minute)


def run_together(*cases):
    """Each case is a function and its arguments. They spend most of their time waiting."""
    with ProcessPoolExecutor(len(cases)) as pool:
        runs = [(case, pool.submit(*case)) for case in cases]
    failures = [(case, run.exception()) for case, run in runs if run.exception()]
    for (function, *arguments), failure in failures:
        print(f"{function.__name__}{arguments}: {failure!r}".replace("\\n", "\n"))
    raise SystemExit(1 if failures else 0)
