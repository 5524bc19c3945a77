#!/usr/bin/env python3
"""Decodes the built program's pages with zlib, and compares them with another way to hide lines.

That's the painter's method: go from back to front, and paint the ground over whatever is behind it.
Every pixel of the plot is compared, on the slopes between feelers too.
"""
import os
import random
import struct
import subprocess
import zlib

PAPER, BLACK, RED, BLUE = range(4)
LEFT, TOP, BOTTOM, FRONT_BASELINE, WIDTH = 140, 110, 1260, 1180, 960

# For each of a byte's four pixels, a table from the byte to that pixel's ink.
INKS = [bytes(byte >> shift & 3 for byte in range(256)) for shift in (6, 4, 2, 0)]


def read_png(path):
    """Returns a function that gives a column's inks by row."""
    with open(path, "rb") as file:
        assert file.read(8) == b"\x89PNG\r\n\x1a\n"
        chunks = {}
        while header := file.read(8):
            size, name = struct.unpack(">I4s", header)
            contents = file.read(size)
            assert file.read(4) == struct.pack(">I", zlib.crc32(name + contents))
            assert name not in chunks or name == list(chunks)[-1] == b"IDAT"
            chunks[name] = chunks.get(name, b"") + contents
    assert list(chunks) == [b"IHDR", b"PLTE", b"IDAT", b"IEND"]
    width, height = struct.unpack(">II", chunks[b"IHDR"][:8])
    stride = 1 + (width + 3) // 4
    rows = zlib.decompress(chunks[b"IDAT"])
    assert len(rows) == stride * height and not any(rows[::stride])
    return lambda x: rows[1 + x // 4 :: stride].translate(INKS[x % 4])


def ink_for(departure):
    return RED if departure > 20 else BLUE if departure < -20 else BLACK


def trace(departures, baseline, spacing):
    """Returns each column's top, bottom and ink, or None in a gap. A departure is in pixels."""
    closed = departures + departures[:1]
    tips = [None if kept is None else (baseline - kept, kept) for kept in closed]
    points = tips[:1]
    for left, right, tip in zip(closed, closed[1:], tips[1:]):
        if left is None or right is None:
            points += [None] * (spacing - 1) + [tip]
            continue
        for step in range(1, spacing + 1):
            # This is the nearest pixel to the straight line. A tie goes to the right feeler's side.
            climb = int(abs(right - left) * step / spacing + 0.5)
            y = baseline - left - (climb if right > left else -climb)
            points.append((y, left if step <= spacing / 2 else right))

    # The rows between two columns' points are shared out, and the left one gets any odd row.
    reached = [point and [point[0]] for point in points]
    for x in range(1, len(points)):
        if not (points[x - 1] and points[x]):
            continue
        start, end = points[x - 1][0], points[x][0]
        between = range(start, end, 1 if end > start else -1)[1:]
        middle = (len(between) + 1) // 2
        reached[x - 1] += between[:middle][-1:]
        reached[x] += between[middle:][:1]
    return [
        point and (min(rows), max(rows), ink_for(point[1])) for rows, point in zip(reached, points)
    ]


def paint(strokes):
    """Returns a column's inks by row, from the top of the plot. The first stroke is the nearest."""
    inks = bytearray(BOTTOM + 1 - TOP)

    def fill(top, bottom, ink):
        rows = range(max(top, TOP) - TOP, min(bottom, BOTTOM) + 1 - TOP)
        if rows:
            inks[rows.start : rows.stop] = bytes([ink]) * len(rows)

    behind = None
    for top, bottom, ink in filter(None, reversed(strokes)):
        if behind is not None:
            fill(min(bottom, behind[1]) + 1, max(top, behind[0]) - 1, PAPER)
        fill(top, bottom, ink)
        behind = top, bottom
    return inks


def field_log(rings, rng):
    """Returns a LAS log with missing readings and two stuck feelers, and sets those readings to None."""
    names = "".join(f"R{feeler + 1}.MM :\n" for feeler in range(len(rings[0])))
    log = f"~W\nNULL. -999.25 :\n~C\nDEPT.M :\nTIME. :\n{names}~A\n"
    for index, ring in enumerate(rings):
        if index % 3 == 0:
            loss = rng.choice([0, 0.3, 0.7, 0.9, 1])
        fields = []
        for feeler, value in enumerate(ring):
            if feeler + 1 in (3, 5):
                ring[feeler] = None
                fields.append(rng.choice(["44", "NaN"]))
            elif rng.random() < loss:
                ring[feeler] = None
                fields.append(rng.choice(["-999.250", "9999", ""]))
            else:
                fields.append(f"{50 + value / 10:.1f}")
        log += f"{index},10:15,{','.join(fields)}\n"
    return log


def greatest(readings):
    real = [departure for departure in readings if departure is not None]
    return max(real, key=lambda departure: (abs(departure), departure), default=None)


def check(values, repeats, has_gaps=False):
    """Plots four pages, each rougher than the last, with three rings to a profile."""
    rng = random.Random(1)
    rings = [
        [value for _ in range(values) for value in [rng.randint(-spread, spread)] * repeats]
        for spread in (6, 25, 100, 500)
        for _ in range(300)
    ]
    log = "".join(
        f"{index} " + " ".join(f"{50 + value / 10:.1f}" for value in ring) + "\n"
        for index, ring in enumerate(rings)
    )
    feelers = values * repeats
    folder = f"{feelers}-feelers-{has_gaps}"
    command = [os.environ["PROGRAM"], *f"- --normal 50 --warn 2 --step 3 --out {folder}".split()]
    if has_gaps:
        log = field_log(rings, rng)
        command += "--las R --missing 9999 --ignore 3,5".split()
    subprocess.run(command, input=log.encode(), check=True)

    assert len(os.listdir(folder)) == 4
    for page in range(4):
        path = f"{folder}/page-{page + 1:04}.png"
        column = read_png(path)
        profiles = []
        for row in range(100):
            band = rings[page * 300 + row * 3 :][:3]
            kept = [greatest(readings) for readings in zip(*band)]
            profiles.append(trace(kept, FRONT_BASELINE - 10 * row, max(WIDTH // feelers, 1)))
        for x, strokes in enumerate(zip(*profiles), LEFT):
            assert column(x)[TOP : BOTTOM + 1] == paint(strokes), f"{path} differs in column {x}"


for gaps in (False, True):
    check(8, repeats=3, has_gaps=gaps)  # Level stretches join slopes, and feelers are 40 apart.
    check(56, repeats=1, has_gaps=gaps)  # They're 17 apart, which leaves the plot narrower.
    check(1001, repeats=1, has_gaps=gaps)  # They're in neighboring columns, on a wider page.
