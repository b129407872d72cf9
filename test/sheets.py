#!/usr/bin/env python3
"""Runs the built program, $PROGRAM, on a small bridge drawing, and on A0 sheets at 600 dpi."""
import os
import re

import bridge
import details
import pixels
import shading
from program import compare


def counts(listing):
    return re.findall(r"(\d+) px added, (\d+) px removed", listing)


def check_png(path):
    """Has Python's zlib, which shares no code with the program, unpack a picture."""
    for _ in pixels.read_png(path)[3]:
        pass


# At full size, the new brace meets the chord in a joint that's solid enough to be shaded.
for size, areas in [((2000, 1414), []), ((28087, 19866), ["shading-001.png"])]:
    bridge.write_pair(*size)
    forward = compare("old.pbm", "new.pbm")
    assert "moved 37 px right and 21 px up." in forward and "\n5 clouds:" in forward, forward
    shading.check_list("old.pbm", "new.pbm", "report/overlay.png", forward, 2)

    pictures = ["overlay.png"] + [f"cloud-00{number}.png" for number in range(1, 6)] + areas
    assert sorted(os.listdir("report")) == sorted(pictures + ["index.html", ".revcloud"])
    for name in pictures:
        check_png(f"report/{name}")

    backward = compare("new.pbm", "old.pbm")
    assert counts(backward) == [(removed, added) for added, removed in counts(forward)], backward

# The widest of these tolerances needs more than one search beyond a window.
bridge.write_pair()
for tolerance in [0, 1, 4, 5, 17]:
    listing = compare("old.pbm", "new.pbm", "-t", str(tolerance))
    pixels.check_overlay("old.pbm", "new.pbm", "report/overlay.png", listing, tolerance)

# A hatch matches itself at many offsets, and only one of them matches the bridge too.
for spacing in [12, 18, 30]:
    bridge.write_pair(7016, 4961, spacing)
    listing = compare("old.pbm", "new.pbm")
    assert "moved 37 px right and 21 px up." in listing and "\n5 clouds:" in listing, listing

# A sheet that's full of details has ragged edges, dust and hundreds of clouds.
right, down = details.write_pair(["old.pbm", "new.pbm"], seed=1, specks=300)
forward = compare("old.pbm", "new.pbm")
assert f"moved {right} px right and {down} px down." in forward, forward
assert "\n526 clouds: 126416 px added, 84618 px removed.\n" in forward, forward
assert len(os.listdir("report")) == 526 + 3
for name in os.listdir("report"):
    if name not in ("index.html", ".revcloud"):
        check_png(f"report/{name}")
pixels.check_overlay("old.pbm", "new.pbm", "report/overlay.png", forward, 2)

# At this tolerance, some of that sheet's details count as shading.
listing = compare("old.pbm", "new.pbm", "-t", "5")
assert listing.count("Shading") > 1, listing
shading.check_list("old.pbm", "new.pbm", "report/overlay.png", listing, 5)

# A solid block on a sheet that's gray all over gets no cloud, but all that it adds is counted.
shading.write_gray_pair(28087, 19866)
listing = compare("old.pbm", "new.pbm")
assert "\n0 clouds:" in listing and counts(listing) == [("0", "0"), ("52500", "0")], listing
check_png("report/shading-001.png")

# Nor does a white speck on a sheet that's black all over, but its area is listed.
shading.write_black_pair(28087, 19866)
listing = compare("old.pbm", "new.pbm")
assert "\n0 clouds:" in listing and listing.count("Shading") > 900, listing
shading.check_list("old.pbm", "new.pbm", "report/overlay.png", listing, 2)
