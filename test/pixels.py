"""Checks every pixel of an overlay against its two sheets, and shares no code with the program.

Its rows are like those of pbm.py.
"""
import math
import re
import struct
import zlib

import pbm

PAPER, CLOUD = (255, 255, 255), (240, 150, 0)
UNCHANGED, OLD_ONLY, NEW_ONLY = (70, 70, 70), (232, 165, 165), (150, 180, 235)
REMOVED, ADDED = (215, 0, 30), (0, 80, 255)


def read_png(path):
    """Returns the width, the height, the palette and the rows' bytes, one row at a time."""
    with open(path, "rb") as file:
        png = file.read()
    assert png.startswith(b"\x89PNG\r\n\x1a\n"), path
    width, height = struct.unpack_from(">II", png, 16)

    chunks, at = [], 8
    while at < len(png):
        end = at + 8 + struct.unpack_from(">I", png, at)[0]
        assert zlib.crc32(png[at + 4 : end]) == struct.unpack_from(">I", png, end)[0], path
        chunks.append((png[at + 4 : at + 8], png[at + 8 : end]))
        at = end + 4

    def rows():
        stream, size, count, left = zlib.decompressobj(), 1 + (width + 1) // 2, 0, b""
        for contents in (contents for kind, contents in chunks if kind == b"IDAT"):
            unpacked = left + stream.decompress(contents)
            whole = len(unpacked) // size
            for start in range(0, whole * size, size):
                assert unpacked[start] == 0, path  # There's no filter.
                yield unpacked[start + 1 : start + size]
            count, left = count + whole, unpacked[whole * size :]
        assert stream.eof and count == height and not left, path

    return width, height, list(struct.iter_unpack("BBB", dict(chunks)[b"PLTE"])), rows()


def placed_rows(path, left, top, canvas_width):
    """Returns a raw PBM file's rows by their y on the canvas."""
    width, rows = pbm.read(path)
    return {top + y: row << (canvas_width - left - width) for y, row in enumerate(rows)}


def placed_pair(old_path, new_path, listing, width):
    left, top = map(int, re.search(r"starts at (\d+),(\d+)", listing).groups())
    moves = {way: int(far) for far, way in re.findall(r"(\d+) px (left|right|up|down)", listing)}
    right = moves.get("right", 0) - moves.get("left", 0)
    down = moves.get("down", 0) - moves.get("up", 0)
    old = placed_rows(old_path, left + right, top + down, width)
    new = placed_rows(new_path, left, top, width)
    return old, new


def near_ink(sheet, y, tolerance):
    near = 0
    for dy in range(-tolerance, tolerance + 1):
        row = sheet.get(y + dy, 0)
        for dx in range(math.isqrt(tolerance**2 - dy**2) + 1):
            near |= row << dx | row >> dx
    return near


def far_ink(sheet, other, y, tolerance):
    return sheet.get(y, 0) & ~near_ink(other, y, tolerance)


def check_overlay(old_path, new_path, overlay_path, listing, tolerance):
    """All ink has its own color, each change is in a listed box, and each difference is counted."""
    width, _, palette, rows = read_png(overlay_path)
    old, new = placed_pair(old_path, new_path, listing, width)
    boxes = [list(map(int, box)) for box in re.findall(r"(\d+)x(\d+) at (\d+),(\d+):", listing)]

    def table_for(*colors):
        bits = bytes(b"01"[color in colors] for color in palette)
        return bytes.maketrans(b"0123456", bits)

    # No two colors of ink agree on all three of these.
    assert sorted(palette) == sorted([PAPER, CLOUD, UNCHANGED, OLD_ONLY, NEW_ONLY, REMOVED, ADDED])
    tables = [
        table_for(UNCHANGED, OLD_ONLY, REMOVED),
        table_for(UNCHANGED, NEW_ONLY, ADDED),
        table_for(REMOVED, ADDED),
    ]

    added_count = removed_count = new_only = old_only = 0
    for y, row in enumerate(rows):
        added, removed = far_ink(new, old, y, tolerance), far_ink(old, new, y, tolerance)
        digits = row.hex().encode()[:width]
        shown = [int(digits.translate(table), 2) for table in tables]
        assert shown == [old.get(y, 0), new.get(y, 0), added | removed], f"row {y} is wrong"

        unlisted = added | removed
        for box_width, box_height, box_left, box_top in boxes if unlisted else []:
            if box_top <= y < box_top + box_height:
                unlisted &= ~(((1 << box_width) - 1) << (width - box_left - box_width))
        assert not unlisted, f"row {y} has a change that's in no box"
        added_count += bin(added).count("1")
        removed_count += bin(removed).count("1")
        new_only += bin(new.get(y, 0) & ~old.get(y, 0)).count("1")
        old_only += bin(old.get(y, 0) & ~new.get(y, 0)).count("1")

    assert f": {added_count} px added, {removed_count} px removed.\n" in listing, listing

    # The first counts are the totals, which only repeat those of the clouds.
    counts = re.findall(r"(\d+) px added, (\d+) px removed", listing)[1:]
    assert [sum(map(int, column)) for column in zip(*counts)] == [new_only, old_only], listing
