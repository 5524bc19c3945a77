"""Prints a made-up log of 20 m of old 7 inch casing, from a tool with 60 feelers.

Depths are in meters and radii in millimeters. The normal radius is 78.5.
"""
import math
import random

FEELERS = 60

# Each is a depth, a feeler, a departure, and how far it spreads in depth and in feelers.
FLAWS = [
    (1500.25, 44, -7.0, 0.25, 3.0),  # a dent that comes out under the front edge
    (1502.50, 14, 7.5, 0.30, 2.6),  # a large pit
    (1502.95, 14, 2.4, 0.04, 0.7),  # a small one that's concealed behind it
    (1504.00, 40, -4.5, 0.45, 5.0),  # a broad dent
    (1513.00, 25, -3.0, 0.80, 8.0),
    (1516.50, 58, 5.5, 0.25, 2.0),  # a pit across the seam where the ring is unrolled
]
COLLARS = [1506.05, 1518.25]

rng = random.Random(7)
for _ in range(22):  # a patch of corrosion
    FLAWS.append((rng.gauss(1508.3, 0.7), rng.gauss(33, 10), rng.uniform(0.8, 3.6), 0.08, 1.1))


def radius(depth, feeler):
    departure = rng.gauss(0, 0.03) + 0.3 * math.sin(4 * math.pi * feeler / FEELERS + depth / 2)
    departure += sum(1.2 for collar in COLLARS if abs(depth - collar) < 0.03)
    for at, middle, size, length, width in FLAWS:
        around = (feeler - middle + FEELERS / 2) % FEELERS - FEELERS / 2
        departure += size * math.exp(-(((depth - at) / length) ** 2) - (around / width) ** 2)
    return 78.5 + departure


feelers = range(1, FEELERS + 1)
print("depth," + ",".join(f"f{feeler}" for feeler in feelers))
for centimeters in range(150000, 152000):
    depth = centimeters / 100
    print(f"{depth:.2f}," + ",".join(f"{radius(depth, feeler):.2f}" for feeler in feelers))
