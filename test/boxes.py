#!/usr/bin/env python3
"""Runs the built program, $PROGRAM, with --boxes on A0 sheets at 600 dpi."""
import random
import re

import details
import pixels
from program import compare


def clouds_in(listing):
    """Returns each cloud's top, left, bottom and right edges, and then its counts."""
    pattern = r"(\d+)x(\d+) at (\d+),(\d+): (\d+) px added, (\d+) px removed"
    return [
        (top, left, top + height, left + width, added, removed)
        for width, height, left, top, added, removed in (
            map(int, numbers) for numbers in re.findall(pattern, listing)
        )
    ]


def touch(a, b):
    return max(a[0], b[0]) <= min(a[2], b[2]) and max(a[1], b[1]) <= min(a[3], b[3])


def merged(clouds):
    boxes = []
    for box in clouds:
        while other := next((other for other in boxes if touch(box, other)), None):
            boxes.remove(other)
            box = tuple(f(pair) for f, pair in zip([min, min, max, max, sum, sum], zip(box, other)))
        boxes.append(box)
    return sorted(boxes)


# Some of this sheet's hundreds of clouds reach into each other's boxes.
details.write_pair(["old.pbm", "new.pbm"], seed=1, specks=300)
plain = clouds_in(compare("old.pbm", "new.pbm"))
listing = compare("old.pbm", "new.pbm", "--boxes")
assert clouds_in(listing) == merged(plain) and 1 < len(merged(plain)) < len(plain), listing
pixels.check_overlay("old.pbm", "new.pbm", "report/overlay.png", listing, 2)

# Two zigzags of specks lead away from a brace. Each speck's cloud only touches the box around all
# those before it, so that box grows over the whole sheet in hundreds of steps.
cells = [(1740 - i, 1230 - i) for i in range(5)]
cells += [(1736 - 3 * step, 1230 - 4 * (step % 2)) for step in range(1, 578)]
cells += [(1740 - 4 * (step % 2), 1226 - 3 * step) for step in range(1, 408)]
sheet = details.Picture(*details.A0, 1)
details.scan(sheet, "old.pbm", (0, 0), 0, random.Random(0))
for column, row in cells:
    sheet.span(16 * row + 8, 16 * column + 8, 16 * column + 9)
details.scan(sheet, "new.pbm", (0, 0), 0, random.Random(0))

plain = clouds_in(compare("old.pbm", "new.pbm", "--arc", "16"))
listing = compare("old.pbm", "new.pbm", "--arc", "16", "--boxes")
assert len(plain) > 900 and clouds_in(listing) == merged(plain), listing
assert "\n1 rectangular cloud:" in listing, listing
