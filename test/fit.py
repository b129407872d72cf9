#!/usr/bin/env python3
"""Runs the built program, $PROGRAM, with --fit on A0 sheets that are turned and stretched."""
import filecmp
import math
import os
import re

import bridge
import details
import pbm
import pixels
import skew
from program import compare

WIDTH, HEIGHT = details.A0


def pinned_points(listing):
    """Returns the points on the old sheet and those on the new one, in tenths of a pixel."""
    pins = re.findall(r"--pin ([\d.]+),([\d.]+):([\d.]+),([\d.]+)", listing)
    assert len(pins) == 3, listing
    tenths = [tuple(round(10 * float(number)) for number in pin) for pin in pins]
    return [pin[:2] for pin in tenths], [pin[2:] for pin in tenths]


def land(x, y, source, target):
    """Returns where a point in tenths goes, as two numerators and a denominator that give pixels."""
    sides = zip(source[1:] + source[:1], source[2:] + source[:2])
    weights = [(a - x) * (d - y) - (b - y) * (c - x) for (a, b), (c, d) in sides]
    u, v = (sum(w * point[axis] for w, point in zip(weights, target)) for axis in (0, 1))
    return u, v, 10 * sum(weights)


def check_corners(listing, true_place):
    for x, y in [(0, 0), (WIDTH, 0), (0, HEIGHT), (WIDTH, HEIGHT)]:
        u, v, divisor = land(10 * x, 10 * y, *pinned_points(listing))
        assert math.dist((u / divisor, v / divisor), true_place(x, y)) < 1, (x, y, listing)


def check_redrawn_rows(path, overlay_path, listing):
    """Works some of the redrawn old sheet's rows out again. It must be near its own size."""
    on_old, on_new = pinned_points(listing)
    left, top = map(int, re.search(r"new sheet starts at (\d+),(\d+)", listing).groups())
    _, sheet = pbm.read(path)
    sheet = [row.to_bytes(pbm.row_size(WIDTH), "little") for row in sheet]

    def is_ink(x, y):
        bit = WIDTH - 1 - x
        return 0 <= x < WIDTH and 0 <= y < HEIGHT and sheet[y][bit // 8] >> bit % 8 & 1 == 1

    def under_center(x, y, source, target):
        u, v, divisor = land(10 * x + 5, 10 * y + 5, source, target)
        return u // divisor, v // divisor

    def is_redrawn_ink(x, y):
        u, v = under_center(x, y, on_new, on_old)
        near = ((u + i % 3 - 1, v + i // 3 - 1) for i in range(9))
        return is_ink(u, v) or any(
            is_ink(*pixel) and under_center(*pixel, on_old, on_new) == (x, y) for pixel in near
        )

    width, _, palette, rows = pixels.read_png(overlay_path)
    is_old = [color in (pixels.UNCHANGED, pixels.OLD_ONLY, pixels.REMOVED) for color in palette]
    for y, row in enumerate(rows):
        if y % 1999 == 1000:
            shown = [is_old[int(digit, 16)] for digit in row.hex()[:width]]
            assert shown == [is_redrawn_ink(x - left, y - top) for x in range(width)], y


# These details have hatching, ragged edges, dust and real changes.
right, down = details.write_pair(["old.pbm", "flat.pbm"], seed=2, specks=300)
place = skew.distort("flat.pbm", "new.pbm", math.radians(0.3), 1.002, 1, -right, -down)
forward = compare("old.pbm", "new.pbm", "--fit")
check_corners(forward, lambda x, y: place(x + right, y + down))
assert forward.startswith("The old sheet was turned 0.30 degrees clockwise, and scaled to 100.20%")
assert "Over a tenth" not in forward, forward
check_redrawn_rows("old.pbm", "report/overlay.png", forward)

options = forward.splitlines()[1].removeprefix("To repeat this: ").split()
assert compare("old.pbm", "new.pbm", *options, folder="again") == forward
names = [name for name in os.listdir("report") if name != ".revcloud"]
assert filecmp.cmpfiles("report", "again", names, shallow=False)[0] == names

backward = compare("new.pbm", "old.pbm", "--fit")
swapped = re.sub(r"(\d+) px added, (\d+) px removed", r"\2 px added, \1 px removed", backward)
assert swapped.splitlines()[3:] == forward.splitlines()[3:], backward

# This is as far as it has to look.
place = skew.distort("flat.pbm", "new.pbm", -math.radians(2), 0.992, 1.01, 256 - right, -256 - down)
listing = compare("old.pbm", "new.pbm", "--fit")
check_corners(listing, lambda x, y: place(x + right, y + down))

# A hatch covers nearly all of this bridge, and only the real changes get clouds.
bridge.write_pair(WIDTH, HEIGHT, hatch_spacing=18)
place = skew.distort("new.pbm", "new.pbm", math.radians(0.02), 1.001, 1.001, 0, 0)
listing = compare("old.pbm", "new.pbm", "--fit")
check_corners(listing, lambda x, y: place(x + bridge.SHIFT[0], y + bridge.SHIFT[1]))
assert "\n5 clouds:" in listing, listing
