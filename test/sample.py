#!/usr/bin/env python3
"""Follows the README's example in the built program, and checks the file that it saves."""
import math
import os
import pathlib

from terminal import LEFT, Program, read_results

sample = pathlib.Path(__file__).resolve().parent.parent / "sample" / "spectrum.txt"
program = Program(str(sample))
program.press(f",[...],,g{LEFT * 4}g.lzf", "Settled")
program.press("s", "Saved")
program.quit()

[summary], peaks, [baseline], curve = map(list, read_results("spectrum.txt.fit.csv"))
assert summary["status"] == "settled", summary

# These are from the sample's heading.
truth = [(1492, 40, 4257.9), (1440, 46, 3035.9), (1541, 30, 2261.9)]
assert len(peaks) == len(truth)
for peak, values in zip(peaks, truth):
    for name, value in zip(["center", "width", "area"], values):
        assert abs(float(peak[name]) - value) < 3 * float(peak[name + "_error"]) < value / 20, peak

lines = [line for line in sample.read_text().splitlines() if not line.startswith("#")]
measured = [tuple(map(float, line.split())) for line in lines]
in_range = [(x, y) for x, y in measured if float(summary["from"]) <= x <= float(summary["to"])]
assert [(float(row["x"]), float(row["measured"])) for row in curve] == in_range

# The saved curve has to follow from the saved values.
for row in curve:
    x = float(row["x"])
    y = float(baseline["level"]) + float(baseline["slope"]) * (x - float(baseline["baseline_at"]))
    for peak in peaks:
        halves = 2 * (x - float(peak["center"])) / float(peak["width"])
        shape = 2 ** -(halves**2) if peak["shape"] == "gaussian" else 1 / (1 + halves**2)
        y += float(peak["height"]) * shape
    assert math.isclose(y, float(row["fit"]), rel_tol=1e-12), row

# The same band as Mixed peaks, of which the first two share their mix.
program = Program(str(sample), "--out", "mixed.csv")
program.press(f",[...],,mVj{LEFT * 4}mVj.mzf", "Settled")
program.press("s", "Saved")
program.quit()

peaks = list(read_results("mixed.csv")[1])
assert [peak["shared"] for peak in peaks] == ["mix", "mix", ""] and peaks[0]["mix"] == peaks[1]["mix"]
for peak, (_, _, area), mix in zip(peaks, truth, [0, 0, 1]):
    assert abs(float(peak["mix"]) - mix) < 3 * float(peak["mix_error"]), peak
    assert abs(float(peak["area"]) - area) < 3 * float(peak["area_error"]), peak

# Two bands in two files. The later names lead out of the working folder.
outside = pathlib.Path.cwd()
os.mkdir("work")
os.chdir("work")
program = Program(str(sample))
program.press(",,,,[..],lf", "Settled")
program.press("Slow.csv\r", "Saved")
low = pathlib.Path("low.csv").read_bytes()
program.press(f"..[...],,g{LEFT * 4}g.lf", "Settled")
program.press(f"S{outside}/high µ.csv\r", "Saved")
program.press("?", "Keys")
program.press("?S../again.csv\r", "Saved")
program.quit()

assert os.listdir() == ["low.csv"] and pathlib.Path("low.csv").read_bytes() == low
assert (outside / "again.csv").read_bytes() == (outside / "high µ.csv").read_bytes()
for path, has_errors in [("low.csv", [True]), (outside / "high µ.csv", [False, True, True, True])]:
    assert [peak["area_error"] != "" for peak in read_results(path)[1]] == has_errors
