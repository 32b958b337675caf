#!/usr/bin/env python3
"""Checks in Chromium's own pixels that needles, ticks, bands, limit marks, numerals, printed
limits, names and an "Out of service" tag can be seen.

site/src/tests/helpers/colors.tests takes the pictures, and says where to look.
"""
import re
import struct
import subprocess
import sys
import zlib
from collections import Counter

# These are loose enough for a change of shade, and no color is in two of them.
COLORS = {
    "needle": lambda r, g, b: r > 150 and max(g, b) < 110,
    "band": lambda r, g, b: g > 130 and g > max(r, b) + 30,
    "limit_mark": lambda r, g, b: b > 150 and b > max(r + 80, g),
    "tick": lambda r, g, b: max(r, g, b) < 110,
    "face": lambda r, g, b: min(r, g, b) > 225,
}

# Chromium paints a dial up to a pixel from its box, and a tick is under three pixels wide.
NEARBY = [(dx, dy) for dx in (-1, 0, 1) for dy in (-1, 0, 1)]

# Print stands out if this much of its box has the contrast that WCAG asks of text. Numerals and
# limits cover a sixth or more, and a needle that passes behind a numeral about a twelfth.
LEAST_INK, LEAST_CONTRAST = 0.1, 4.5


def paeth(left, up, corner):
    to_left, to_up, to_corner = abs(up - corner), abs(left - corner), abs(left + up - 2 * corner)
    if to_left <= to_up and to_left <= to_corner:
        return left
    return up if to_up <= to_corner else corner


PREDICTORS = [
    lambda left, up, corner: 0,
    lambda left, up, corner: left,
    lambda left, up, corner: up,
    lambda left, up, corner: (left + up) // 2,
    paeth,
]


def read_png(path):
    """Returns a function from x and y to red, green and blue."""
    with open(path, "rb") as file:
        png = file.read()
    width, height, depth, kind, _, _, interlaced = struct.unpack(">IIBBBBB", png[16:29])
    assert depth == 8 and kind in (2, 6) and not interlaced, "can't read this kind of PNG"
    at, packed = 8, b""
    while at < len(png):
        size, name = struct.unpack(">I4s", png[at : at + 8])
        if name == b"IDAT":
            packed += png[at + 8 : at + 8 + size]
        at += size + 12

    # Each row begins with a black pixel, so that the first real one has something to its left.
    filtered, step = zlib.decompress(packed), 3 if kind == 2 else 4
    stride, rows, above = 1 + width * step, [], bytes((width + 1) * step)
    for start in range(0, height * stride, stride):
        predict = PREDICTORS[filtered[start]]
        row = bytearray(step) + filtered[start + 1 : start + stride]
        for i in range(step, len(row)):
            row[i] = (row[i] + predict(row[i - step], above[i], above[i - step])) & 255
        rows.append(row)
        above = row
    return lambda x, y: tuple(rows[y][(x + 1) * step :][:3])


def luminance(color):
    shares = [channel / 255 for channel in color]
    r, g, b = [s / 12.92 if s <= 0.04045 else ((s + 0.055) / 1.055) ** 2.4 for s in shares]
    return 0.2126 * r + 0.7152 * g + 0.0722 * b


def contrast(one, other):
    darker, lighter = sorted([luminance(one), luminance(other)])
    return (lighter + 0.05) / (darker + 0.05)


def ink_in(pixel, left, top, right, bottom):
    """Returns the share of a box that stands out from its commonest color."""
    counts = Counter(pixel(x, y) for x in range(left, right) for y in range(top, bottom))
    [(background, _)] = counts.most_common(1)
    ink = sum(n for color, n in counts.items() if contrast(color, background) >= LEAST_CONTRAST)
    return ink / sum(counts.values())


def faults_in(name, call, colors, prints):
    """Takes a picture, which should have so many colors on each dial, and so many kinds of print
    on all of them together."""
    command = ["stet", "eval", "-v", "site/src/tests/helpers/colors.tests", call]
    said = subprocess.run(command, stdout=subprocess.PIPE, text=True, check=True).stdout
    samples = re.findall(r"([abc][1-4]) ([a-z_]+) (\d+) (\d+)[;\"]", said)
    assert len({sample[:2] for sample in samples}) == 12 * colors, f"samples are missing: {said}"
    boxes = re.findall(r"([abc][1-4]) ([a-z]+) (\d+ \d+ \d+ \d+)[;\"]", said)
    assert len({box[:2] for box in boxes}) == prints, f"boxes are missing: {said}"
    pixel = read_png(f"tmp/screenshots/{name}.png")
    return [
        f"{name}.png: expected {place}'s {color} at {x}, {y}, and found {pixel(int(x), int(y))}"
        for place, color, x, y in samples
        if not any(COLORS[color](*pixel(int(x) + dx, int(y) + dy)) for dx, dy in NEARBY)
    ] + [
        f"{name}.png: {place}'s {what} can't be made out, in the box {edges}"
        for place, what, edges in boxes
        if ink_in(pixel, *map(int, edges.split())) < LEAST_INK
    ]


faults = faults_in("bands", 'photograph("bands", 1, true)', colors=4, prints=12 * 2)
faults += faults_in("marks", 'photograph("marks", 6, false)', colors=2, prints=12 * 2)
faults += faults_in("tagged", 'photograph_tagged("tagged")', colors=0, prints=12 + 1)
sys.exit("\n".join(faults) if faults else 0)
