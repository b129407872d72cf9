"""Distorts a raw PBM file as a scanner might. Its rows are like those of pbm.py.

Each step returns the new rows, and a function that says where a point went.
"""
import operator

import pbm


def stretch(width, rows, across, down):
    runs = []
    for source in (int((x + 0.5) / across) for x in range(round(width * across))):
        if runs and runs[-1][1] == source:
            runs[-1][1] += 1
        else:
            runs.append([source, source + 1])

    pick = operator.itemgetter(*(slice(*run) for run in runs), slice(0))
    rows = [int("".join(pick(f"{row:0{width}b}"))[:width].ljust(width, "0"), 2) for row in rows]
    sources = (int((y + 0.5) / down) for y in range(len(rows)))
    return [rows[y] if y < len(rows) else 0 for y in sources], lambda x, y: (x * across, y * down)


def shift_columns(width, rows, slope, lower):
    """Columns are moved a bit of their distance at a time, which is far quicker than one by one."""
    moves = [round(lower + slope * (x + 0.5 - width / 2)) for x in range(width)]
    least, most, height = min(moves), max(moves), len(rows)
    rows = rows + [0] * (most - least)
    for bit in range((most - least).bit_length()):
        mask = int("".join(str((move - least) >> bit & 1) for move in moves), 2)
        rows = [row ^ (row ^ above) & mask for row, above in zip(rows, [0] * (1 << bit) + rows)]

    rows = [rows[y - least] if 0 <= y - least < len(rows) else 0 for y in range(height)]
    return rows, lambda x, y: (x, y + lower + slope * (x - width / 2))


def shift_rows(width, rows, slope, right):
    height = len(rows)
    moves = [round(right + slope * (y + 0.5 - height / 2)) for y in range(height)]
    rows = [(row << width >> width + move) & ((1 << width) - 1) for row, move in zip(rows, moves)]
    return rows, lambda x, y: (x + right + slope * (y - height / 2), y)


def distort(source, target, turn, across, down, right, lower):
    """`turn` is small, and in radians. Returns a function that says where a point went."""
    width, rows = pbm.read(source)
    rows, first = stretch(width, rows, across, down)
    rows, second = shift_columns(width, rows, turn, lower)
    rows, third = shift_rows(width, rows, -turn, right)
    pbm.write(target, width, rows)
    return lambda x, y: third(*second(*first(x, y)))
