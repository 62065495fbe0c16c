#!/usr/bin/env python3
"""Checks that Markings changes no pixel of a print, apart from its lines and labels.

A page test can read a canvas, but not what's drawn over it. So this compares screenshots. It's in
Python because this copy of Stet has no PNG library.
"""
import re
import struct
import subprocess
import zlib
from pathlib import Path

# The sheet's two outlines: where each begins and ends on the way down, and its ink.
OUTLINES = [(0.0, 0.25, "5cd3ff"), (0.5, 0.65, "ffe14d")]

# These are in pixels. The rim is the dark edge round a line or a label.
LINE, RIM = 2, 2

STEPS = "; ".join([
    "tab = look_at([burned_lake(30, burn: 5)])",
    "tab.resize(WIDTH, 800)",
    "wait(1s)",
    'tab.screenshot("marked-WIDTH")',
    'boxes = tab.bounding_boxes(css(".pair figure:first-child :is(canvas, .name, .label, .ring, .ring > *)"))',
    'tab.click("Markings")',
    "wait(1s)",
    'tab.screenshot("plain-WIDTH")',
    'boxes.flat_map(b => [b.x, b.y, b.x + b.width, b.y + b.height]).map(n => n.to_fixed(0)).join(" ")',
])


def photograph(width):
    """Saves both screenshots, and returns the edges of the print and then of each label."""
    steps = STEPS.replace("WIDTH", str(width))
    command = ["stet", "eval", "site/src/views/outlines.stet", "--for", "5m", "-v", steps]
    output = subprocess.run(command, stdout=subprocess.PIPE, text=True).stdout
    found = re.search(r'=> "([-\d ]+)"', output)
    assert found, f"the page couldn't be photographed:\n{output}"
    edges = [int(word) for word in found[1].split()]
    return [edges[at:at + 4] for at in range(0, len(edges), 4)]


def predict(kind, left, up, corner):
    if kind < 4:
        return (0, left, up, (left + up) // 2)[kind]
    return min(left, up, corner, key=lambda near: abs(left + up - corner - near))


def read_screenshot(name):
    """Returns a function that gives the color at x and y, in hex."""
    data = Path(f"tmp/screenshots/{name}.png").read_bytes()
    width, height, *layout = struct.unpack(">IIBBBBB", data[16:29])
    assert layout == [8, 2, 0, 0, 0], "only plain 8-bit RGB can be read"

    at, packed = 8, b""
    while at < len(data):
        size, kind = struct.unpack(">I4s", data[at:at + 8])
        if kind == b"IDAT":
            packed += data[at + 8:at + 8 + size]
        at += size + 12

    # A black row above and a black pixel on the left stand for what's outside the picture.
    raw, stride = zlib.decompress(packed), 3 * width + 1
    rows = [bytes(3 * width + 3)]
    for start in range(0, height * stride, stride):
        row, above = bytearray(3) + raw[start + 1:start + stride], rows[-1]
        for i in range(3, len(row)):
            row[i] = (row[i] + predict(raw[start], row[i - 3], above[i], above[i - 3])) % 256
        rows.append(row)

    return lambda x, y: rows[y + 1][3 * x + 3:3 * x + 6].hex()


def pixels(left, top, right, bottom, margin=0):
    columns, rows = range(left - margin, right + margin), range(top - margin, bottom + margin)
    return {(x, y) for x in columns for y in rows}


def check(width):
    (left, top, right, bottom), *labels = photograph(width)
    marked, plain = read_screenshot(f"marked-{width}"), read_screenshot(f"plain-{width}")
    bare = pixels(left, top, right, bottom).difference(*(pixels(*box, RIM) for box in labels))
    for start, end, ink in OUTLINES:
        band = (left, round(top + start * (bottom - top)), right, round(top + end * (bottom - top)))
        line = pixels(*band, RIM) - pixels(*band, -LINE - RIM)
        bare -= line

        # Without these, a blank screenshot or a huge label would pass.
        assert sum(marked(*at) == ink for at in line) > right - left, f"no outline in #{ink}"
        assert len(bare & pixels(*band)) > len(pixels(*band)) / 2, "markings hide most of a band"

    changed = sorted(at for at in bare if marked(*at) != plain(*at))
    assert not changed, f"at a width of {width}, {len(changed)} pixels changed, such as {changed[:5]}"
    print(f"At a width of {width}, {len(bare)} pixels kept their tones.")


for window_width in (1280, 390):
    check(window_width)
