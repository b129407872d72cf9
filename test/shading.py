"""Works out a list's shaded areas again, at full size. Its rows are like those of pbm.py."""
import functools
import operator
import random

import pbm
import pixels


def write_gray_pair(width, height):
    """Both sheets are 12% gray, and the new one has a solid block of 300 by 200 pixels."""
    size = pbm.row_size(width)
    dots = [int.from_bytes(bytes([byte]) * size, "big") for byte in (0x88, 0, 0x22, 0)]
    for name, block in [("old.pbm", 0), ("new.pbm", (1 << 300) - 1 << 400)]:
        rows = [dots[y % 4] | block * (400 <= y < 600) for y in range(height)]
        pbm.write_padded(name, width, rows)


def write_black_pair(width, height):
    """Both sheets are black all over, and each has its own white specks."""
    size = pbm.row_size(width)
    for name in ["old.pbm", "new.pbm"]:
        raster, rng = bytearray(b"\xff" * size * height), random.Random(name)
        for _ in range(500):
            raster[rng.randrange(len(raster))] = rng.randrange(256)
        rows = [int.from_bytes(raster[y * size : (y + 1) * size], "big") for y in range(height)]
        pbm.write_padded(name, width, rows)


def shaded_columns(sheet, row, columns, tolerance):
    def blocks(combine, rows):
        return functools.reduce(combine, rows).to_bytes(4 * columns, "big")

    found = range(columns)
    for top in range(32 * row, 32 * row + 32, 8):
        rows = [sheet.get(y, 0) for y in range(top, top + 8)]
        near = [pixels.near_ink(sheet, y, tolerance) for y in range(top, top + 8)]
        inked, solid = blocks(operator.or_, rows), blocks(operator.and_, rows)
        reached = blocks(operator.and_, near)
        passes = [inked[i] and solid[i] != 255 and reached[i] == 255 for i in range(4 * columns)]
        found = [column for column in found if all(passes[4 * column : 4 * column + 4])]
        if not found:
            break
    return found


def solid_columns(sheet, row, columns):
    """Lists the squares that are all ink, and have 8 px more of it on every side."""
    ink = functools.reduce(operator.and_, (sheet.get(32 * row + y, 0) for y in range(-8, 40)))
    blocks = bytes(1) + ink.to_bytes(4 * columns, "big") + bytes(1)
    return [column for column in range(columns) if min(blocks[4 * column : 4 * column + 6]) == 255]


def nine_squares(row, column):
    return {(row + down, column + right) for down in (-1, 0, 1) for right in (-1, 0, 1)}


def check_list(old_path, new_path, overlay_path, listing, tolerance):
    columns, rows = ((size + 31) // 32 for size in pixels.read_png(overlay_path)[:2])
    old, new = pixels.placed_pair(old_path, new_path, listing, 32 * columns)

    @functools.cache
    def ignored(is_added, y):
        sheet, other = (new, old) if is_added else (old, new)
        return sheet.get(y, 0) & ~other.get(y, 0) & pixels.near_ink(other, y, tolerance)

    def count(is_added, area):
        return sum(
            bin(ignored(is_added, y) >> 32 * (columns - 1 - column) & 0xFFFFFFFF).count("1")
            for row, column in area
            for y in range(32 * row, 32 * row + 32)
        )

    unvisited, lines = set(), []
    for row in range(rows):
        for sheet in (old, new):
            for column in shaded_columns(sheet, row, columns, tolerance):
                unvisited |= nine_squares(row, column)
            for column in solid_columns(sheet, row, columns):
                if count(True, [(row, column)]) or count(False, [(row, column)]):
                    unvisited |= nine_squares(row, column)

    while unvisited:
        area = [min(unvisited)]
        unvisited.remove(area[0])
        for square in area:
            area += nine_squares(*square) & unvisited
            unvisited -= nine_squares(*square)
        top, left = (32 * min(places) for places in zip(*area))
        bottom, right = (32 * max(places) + 32 for places in zip(*area))
        added, removed = count(True, area), count(False, area)
        if added or removed:
            box = f"{right - left}x{bottom - top} at {left},{top}"
            counts = f"{added} px added, {removed} px removed"
            lines.append((top, left, len(lines), f"Shading {box} may hide a change: {counts}"))

    listed = [line for line in listing.splitlines() if line.startswith("Shading")]
    assert listed == [line[-1] for line in sorted(lines)], listing
