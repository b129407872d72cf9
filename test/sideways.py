"""Makes a half-size, sideways print of a sheet, which is slightly skewed and stretched too.

    python3 sideways.py SHEET PRINT
"""
import math
import sys

import pbm
import skew


def write_print(source, target):
    skew.distort(source, target, math.radians(-0.8), 1.002, 1, 0, 0)
    width, rows = pbm.read(target)

    # Every other column becomes a row, read from the bottom up, which turns the sheet clockwise.
    halved = [f"{row:0{width}b}"[::2] for row in rows[::2]]
    pbm.write(target, len(halved), [int("".join(column), 2) for column in zip(*reversed(halved))])


if __name__ == "__main__":
    write_print(*sys.argv[1:])
