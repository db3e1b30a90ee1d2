#!/usr/bin/env python3
"""Runs the built program with its usual settings, and checks the rules on what it saves."""
import base64
import math
import os
import re
import struct
import subprocess
import zlib
from pathlib import Path
from xml.etree import ElementTree

SVG = "{http://www.w3.org/2000/svg}"
ALARM = "#ff5d52"


def pixels(image):
    """Decodes an embedded PNG into rows of (red, green, blue, alpha)."""
    png = base64.b64decode(image.get("href").split(",")[1])
    assert png[:8] == b"\x89PNG\r\n\x1a\n"
    chunks, at = {}, 8
    while at < len(png):
        end = at + 8 + int.from_bytes(png[at:at + 4], "big")
        assert zlib.crc32(png[at + 4:end]) == int.from_bytes(png[end:end + 4], "big")
        chunks[png[at + 4:at + 8]] = png[at + 8:end]
        at = end + 4
    raw = zlib.decompress(chunks[b"IDAT"])
    width, height = int(image.get("width")), int(image.get("height"))
    stride = 1 + 4 * width

    # A browser has to read the bytes as this does: eight-bit RGBA of that size, with no filter.
    assert chunks[b"IHDR"] == struct.pack(">IIBBBBB", width, height, 8, 6, 0, 0, 0)
    assert len(raw) == stride * height and not any(raw[::stride])
    rows = [raw[at + 1:at + stride] for at in range(0, len(raw), stride)]
    return [list(struct.iter_unpack("4B", row)) for row in rows]


def rings(page):
    return [circle for circle in page.iter(SVG + "circle") if circle.get("stroke") == ALARM]


def chart_color(chart, nanometers, toward_rim):
    """Reads the chart as a person would, by looking above the printed number."""
    band = chart.find(SVG + "image")
    label = next(text for text in chart.iter(SVG + "text") if text.text == str(nanometers))
    rows = pixels(band)
    return rows[round(toward_rim * (len(rows) - 1))][int(label.get("x")) - int(band.get("x"))]


def assert_alike(a, b):
    """Allows for the two pixels not being centered on quite the same place."""
    assert all(abs(x - y) <= 3 for x, y in zip(a, b)), (a, b)


def run(folder, *options):
    summary = subprocess.check_output([os.environ["PROGRAM"], folder, *options], encoding="utf-8")
    frames = [ElementTree.parse(path) for path in sorted(Path(folder).glob("frame-*"))]
    return summary, frames, ElementTree.parse(f"{folder}/chart.svg")


summary, frames, chart = run("usual")

# The printed accounts balance.
amounts = [int(n.replace(",", "")) for n in re.findall(r" ([\d,]+)$", summary, re.M)]
at_start, evaporated, dripped, left = amounts
assert at_start == evaporated + dripped + left and min(amounts) > 0, summary

# Only the last frame shows the pop.
assert summary.startswith("Popped after") and f"Saved {len(frames)} frames" in summary, summary
assert rings(frames[-1]) and not any(rings(frame) for frame in frames[:-1])

# The film inside the ring has the chart's color for the breaking thickness.
ring, front = rings(frames[-1])[0], frames[-1].find(SVG + "image")
x, y = int(ring.get("cx")) - int(front.get("x")), int(ring.get("cy")) - int(front.get("y"))
radius = int(front.get("width")) // 2
toward_rim = math.hypot(x - radius, y - radius) / radius
assert_alike(pixels(front)[y][x], chart_color(chart, 10, toward_rim))

# A new bubble has the chart's colors for its thickness, in the middle and halfway to the rim.
for nanometers in [100, 300]:
    _, frames, chart = run("even", f"--thickness={nanometers}", "--detail=2", "--time-limit=20ms")
    equator = pixels(frames[0].find(SVG + "image"))[radius]
    assert_alike(equator[radius], chart_color(chart, nanometers, 0))
    assert_alike(equator[radius + radius // 2], chart_color(chart, nanometers, 0.5))
