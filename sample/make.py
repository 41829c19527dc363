"""Prints sample/spectrum.txt. It shares no code with the fitter, so it can check it."""
import math
import random

# shape, center, full width at half height, height
PEAKS = [
    ("Lorentzian", 1180, 18, 55),
    ("Gaussian", 1440, 46, 62),
    ("Gaussian", 1492, 40, 100),
    ("Lorentzian", 1541, 30, 48),
    ("Gaussian", 1760, 36, 25),
    ("Gaussian", 1766, 36, 20),
]
AREA = {"Gaussian": math.sqrt(math.pi / math.log(16)), "Lorentzian": math.pi / 2}
PROFILE = {"Gaussian": lambda u: 16 ** -(u * u), "Lorentzian": lambda u: 1 / (1 + 4 * u * u)}

print("# A made-up spectrum. Its true peaks are:")
print("#   shape       center  width  height    area")
for shape, center, width, height in PEAKS:
    print(f"#   {shape:10} {center:7} {width:6} {height:7} {AREA[shape] * width * height:7.1f}")
print("# The last two are too close to tell apart. The baseline is 12 + 0.008 * (x - 1500), the")
print("# noise has a standard deviation of 0.8, and a spike adds 90 to the one point at 1900.")

noise = random.Random(7)
for step in range(2001):
    x = 1000 + step / 2
    y = 12 + 0.008 * (x - 1500) + noise.gauss(0, 0.8) + (90 if x == 1900 else 0)
    y += sum(height * PROFILE[shape]((x - center) / width) for shape, center, width, height in PEAKS)
    print(f"{x:.1f} {y:.2f}")
