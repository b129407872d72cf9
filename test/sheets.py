#!/usr/bin/env python3
"""Runs the built program, $PROGRAM, on a small bridge drawing, and on A0 sheets at 600 dpi."""
import os
import re
import struct
import subprocess
import zlib

import bridge
import details


def compare(old, new):
    command = [os.environ["PROGRAM"], old, new, "-o", "report"]
    result = subprocess.run(command, capture_output=True, text=True, timeout=60)
    assert result.returncode == 1, result
    return result.stdout


def counts(listing):
    return re.findall(r"(\d+) px added, (\d+) px removed", listing)


def check_png(path):
    """Has Python's zlib, which shares no code with the program, unpack a picture."""
    with open(path, "rb") as file:
        png = file.read()
    assert png.startswith(b"\x89PNG\r\n\x1a\n"), path
    width, height = struct.unpack_from(">II", png, 16)

    stream, unpacked, at = zlib.decompressobj(), 0, 8
    while at < len(png):
        end = at + 8 + struct.unpack_from(">I", png, at)[0]
        assert zlib.crc32(png[at + 4 : end]) == struct.unpack_from(">I", png, end)[0], path
        if png[at + 4 : at + 8] == b"IDAT":
            unpacked += len(stream.decompress(png[at + 8 : end]))
        at = end + 4
    assert stream.eof and unpacked == height * (1 + (width + 1) // 2), path


for size in [(2000, 1414), (28087, 19866)]:
    bridge.write_pair(*size)
    forward = compare("old.pbm", "new.pbm")
    assert "moved 37 px right and 21 px up." in forward and "\n5 clouds:" in forward, forward

    pictures = ["overlay.png"] + [f"cloud-00{number}.png" for number in range(1, 6)]
    assert sorted(os.listdir("report")) == sorted(pictures + ["index.html"])
    for name in pictures:
        check_png(f"report/{name}")

    backward = compare("new.pbm", "old.pbm")
    assert counts(backward) == [(removed, added) for added, removed in counts(forward)], backward

# A sheet that's full of details has ragged edges, dust and hundreds of clouds.
right, down = details.write_pair(["old.pbm", "new.pbm"], seed=1, specks=300)
forward = compare("old.pbm", "new.pbm")
assert f"moved {right} px right and {down} px down." in forward, forward
assert "\n526 clouds: 126416 px added, 84618 px removed.\n" in forward, forward
assert len(os.listdir("report")) == 526 + 2
for name in os.listdir("report"):
    if name != "index.html":
        check_png(f"report/{name}")
