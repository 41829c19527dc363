#!/usr/bin/env python3
"""Fits too few peaks to two scans of half a million points, and tries to save over them."""
import os
import random

from terminal import Program, read_results

PEAKS = [(500, 50), (555, 20)]
noise = random.Random(1)
with open("scans.txt", "w", encoding="utf-8") as file:
    for offset in [-20, -12]:
        for step in range(500_000):
            x = step / 500
            y = sum(height * 2 ** -(((x - center) / 25) ** 2) for center, height in PEAKS)
            file.write(f"{x},{y + noise.gauss(offset, 0.5):.3f}\n".replace("-", "\u2212"))

program = Program("scans.txt", "--out", "renamed.txt")
program.press("+->rgf", "noise,")
size = os.path.getsize("scans.txt")
os.rename("scans.txt", "renamed.txt")
program.press("s", "holds")
program.press("Sscans.csv\r", "Saved")
program.quit()

[summary] = read_results("scans.csv")[0]
assert summary["points"] == "1000000" and "aren't just noise" in summary["message"]
assert os.path.getsize("renamed.txt") == size
