"""Runs the built program, $PROGRAM, on a pseudo-terminal, for the scripts beside this file."""
import csv
import fcntl
import os
import pty
import select
import struct
import subprocess
import termios

LEFT = "\x1b[D"


class Program:
    def __init__(self, *arguments, columns=80, rows=24):
        self.keyboard, terminal = pty.openpty()
        fcntl.ioctl(terminal, termios.TIOCSWINSZ, struct.pack("4H", rows, columns, 0, 0))
        command = [os.environ["PROGRAM"], *arguments]
        self.process = subprocess.Popen(command, stdin=terminal, stdout=terminal)
        os.close(terminal)
        self.press("", "points")

    def press(self, keys, word):
        """Types the keys, and waits until the program draws the word."""
        os.write(self.keyboard, keys.encode())
        drawn = b""
        while word.encode() not in drawn:
            if not select.select([self.keyboard], [], [], 60)[0]:
                self.process.kill()
                raise AssertionError(f"it didn't show {word}: {drawn[-500:]}")
            drawn += os.read(self.keyboard, 65536)

    def quit(self):
        os.write(self.keyboard, b"q")
        try:
            while os.read(self.keyboard, 65536):
                pass
        except OSError:
            pass  # On Linux, this is how a read says that the program has closed the terminal.
        assert self.process.wait() == 0


def read_results(path):
    """Returns the summary, the peaks, the baseline and the curve, each as an iterator of rows."""
    with open(path) as file:
        return [csv.DictReader(table.splitlines()) for table in file.read().split("\n\n")]
