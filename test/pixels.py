#!/usr/bin/env python3
"""Decodes the built program's pages with zlib, and compares them with another way to hide lines.

That's the painter's method: go from back to front, and paint the ground over whatever is behind it.
It's done in each feeler's pixel column, where a profile's height needs no interpolation.
"""
import os
import random
import struct
import subprocess
import zlib

PAPER, BLACK, RED, BLUE = range(4)
LEFT, TOP, BOTTOM, FRONT_BASELINE = 140, 110, 1260, 1180

# Each value is given to three neighboring feelers, so the line is level at the middle one.
VALUES, SPACING = 8, 40


def read_png(path):
    with open(path, "rb") as file:
        assert file.read(8) == b"\x89PNG\r\n\x1a\n"
        chunks = {}
        while header := file.read(8):
            size, name = struct.unpack(">I4s", header)
            chunks[name] = file.read(size)
            assert file.read(4) == struct.pack(">I", zlib.crc32(name + chunks[name]))
    assert list(chunks) == [b"IHDR", b"PLTE", b"IDAT", b"IEND"]
    width, height = struct.unpack(">II", chunks[b"IHDR"][:8])
    stride = 1 + (width + 3) // 4
    rows = zlib.decompress(chunks[b"IDAT"])
    assert len(rows) == stride * height and not any(rows[::stride])
    return lambda x, y: rows[y * stride + 1 + x // 4] >> (6 - 2 * (x % 4)) & 3


def paint(departures):
    """Returns a column's inks by row. A departure is in tenths, each of which is one pixel."""
    inks, behind = {}, None
    for row, departure in reversed(list(enumerate(departures))):
        y = FRONT_BASELINE - 10 * row - departure
        if behind is not None:
            inks.update(dict.fromkeys(range(min(y, behind) + 1, max(y, behind)), PAPER))
        inks[y] = RED if departure > 20 else BLUE if departure < -20 else BLACK
        behind = y
    return inks


# Four pages, each rougher than the last, with three rings to a profile.
rng = random.Random(1)
rings = [
    [rng.randint(-spread, spread) for _ in range(VALUES)]
    for spread in (6, 25, 100, 500)
    for _ in range(300)
]
log = "".join(
    f"{index} " + " ".join(f"{50 + value / 10:.1f}" for value in ring for _ in range(3)) + "\n"
    for index, ring in enumerate(rings)
)
command = [os.environ["PROGRAM"], *"- --normal 50 --warn 2 --step 3 --out plots".split()]
subprocess.run(command, input=log.encode(), check=True)

assert len(os.listdir("plots")) == 4
for page in range(4):
    pixel = read_png(f"plots/page-{page + 1:04}.png")
    bands = [rings[start : start + 3] for start in range(page * 300, (page + 1) * 300, 3)]
    for value in range(VALUES):
        kept = [max((ring[value] for ring in band), key=lambda d: (abs(d), d)) for band in bands]
        inks = paint(kept)
        x = LEFT + (3 * value + 1) * SPACING
        for y in range(TOP, BOTTOM + 1):
            assert pixel(x, y) == inks.get(y, PAPER), f"page {page + 1} differs at {x}, {y}"
