#!/usr/bin/env python3
"""Fits five peaks to a million points in the built program, and prints how long each part takes."""
import filecmp
import random
import time

from terminal import Program, read_results

CENTERS = [340, 420, 500, 580, 660]
noise = random.Random(1)
with open("large.txt", "w") as file:
    for step in range(1_000_000):
        x = step / 1000
        y = sum(50 / (1 + ((x - center) / 15) ** 2) for center in CENTERS) + noise.gauss(3, 1)
        file.write(f"{x} {y:.3f}\n")


def timed(name, action):
    start = time.monotonic()
    result = action()
    print(f"{name}: {time.monotonic() - start:.2f} s")
    return result


# At this width, a full stop moves the cursor by 80.
program = timed("open", lambda: Program("large.txt", "--out", "out.csv", columns=107))
timed("13 keys", lambda: program.press(",,l.l.l.l.l,?", "Keys"))
timed("fit", lambda: program.press("?f", "Settled"))
timed("save", lambda: program.press("s", "Saved"))
program.press("?", "Keys")
timed("save again", lambda: program.press("?s", "Saved"))
program.press("?", "Keys")
timed("save as", lambda: program.press("?Scopy.csv\r", "Saved"))
program.quit()
assert filecmp.cmp("out.csv", "copy.csv", shallow=False)

[summary], peaks, _, curve = read_results("out.csv")
assert summary["points"] == "1000000" and sum(1 for _ in curve) == 1_000_000
assert [round(float(peak["center"]), 1) for peak in peaks] == CENTERS

# The same lines again, as Mixed peaks that share their width and their mix.
program = Program("large.txt", "--out", "mixed.csv", columns=107)
program.press(",," + ".".join(["mvjVVj"] * 5) + "?", "Keys")
timed("fit mixed", lambda: program.press("?f", "Settled"))
timed("save mixed", lambda: program.press("s", "Saved"))
program.quit()

peaks = list(read_results("mixed.csv")[1])
assert [round(float(peak["center"]), 1) for peak in peaks] == CENTERS
[(width, mix)] = {(float(peak["width"]), float(peak["mix"])) for peak in peaks}
assert round(width, 1) == 30 and 0.998 < mix <= 1
