#!/usr/bin/env python3
"""Runs the built program, $PROGRAM, on a small bridge drawing, and on A0 sheets at 600 dpi."""
import os
import re
import subprocess

import bridge
import details
import pixels


def compare(old, new, *options):
    command = [os.environ["PROGRAM"], old, new, "-o", "report", *options]
    result = subprocess.run(command, capture_output=True, text=True, timeout=60)
    assert result.returncode == 1, result
    return result.stdout


def counts(listing):
    return re.findall(r"(\d+) px added, (\d+) px removed", listing)


def check_png(path):
    """Has Python's zlib, which shares no code with the program, unpack a picture."""
    for _ in pixels.read_png(path)[3]:
        pass


for size in [(2000, 1414), (28087, 19866)]:
    bridge.write_pair(*size)
    forward = compare("old.pbm", "new.pbm")
    assert "moved 37 px right and 21 px up." in forward and "\n5 clouds:" in forward, forward

    pictures = ["overlay.png"] + [f"cloud-00{number}.png" for number in range(1, 6)]
    assert sorted(os.listdir("report")) == sorted(pictures + ["index.html", ".revcloud"])
    for name in pictures:
        check_png(f"report/{name}")

    backward = compare("new.pbm", "old.pbm")
    assert counts(backward) == [(removed, added) for added, removed in counts(forward)], backward

# The widest of these tolerances needs more than one search beyond a window.
bridge.write_pair()
for tolerance in [0, 1, 4, 5, 17]:
    listing = compare("old.pbm", "new.pbm", "-t", str(tolerance))
    pixels.check_overlay("old.pbm", "new.pbm", "report/overlay.png", listing, tolerance)

# A hatch matches itself at many offsets, and only one of them matches the bridge too.
for spacing in [12, 18, 30]:
    bridge.write_pair(7016, 4961, spacing)
    listing = compare("old.pbm", "new.pbm")
    assert "moved 37 px right and 21 px up." in listing and "\n5 clouds:" in listing, listing

# A sheet that's full of details has ragged edges, dust and hundreds of clouds.
right, down = details.write_pair(["old.pbm", "new.pbm"], seed=1, specks=300)
forward = compare("old.pbm", "new.pbm")
assert f"moved {right} px right and {down} px down." in forward, forward
assert "\n526 clouds: 126416 px added, 84618 px removed.\n" in forward, forward
assert len(os.listdir("report")) == 526 + 3
for name in os.listdir("report"):
    if name not in ("index.html", ".revcloud"):
        check_png(f"report/{name}")
pixels.check_overlay("old.pbm", "new.pbm", "report/overlay.png", forward, 2)
