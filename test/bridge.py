"""Draws two revisions of a made-up truss bridge, as old.pbm and new.pbm.

    python3 bridge.py [WIDTH HEIGHT]

The new sheet is shifted, both have ragged edges as scans do, and there are five real changes.
"""
import math
import random
import sys

import pbm

SHIFT = (37, -21)


class Sheet:
    """Positions are in thousandths of the sheet's width."""

    def __init__(self, width, height, shift):
        self.width, self.shift = width, shift
        self.unit = width / 1000
        self.row_bytes = pbm.row_size(width)
        self.rows = [0] * height
        self.noise = random.Random(shift[0])

    def line(self, x1, y1, x2, y2, weight=1):
        if y1 > y2:
            x1, y1, x2, y2 = x2, y2, x1, y1
        x1, y1, x2, y2 = (round(n * self.unit) for n in (x1, y1, x2, y2))
        pen = max(1, round(weight * self.unit / 2))
        for y in range(y1 - pen, y2 + pen):
            # The part of the line where a square pen touches this row.
            ends = [x1, x2]
            if y1 < y2:
                rows = (max(y - pen, y1), min(y + pen, y2))
                ends = [x1 + (x2 - x1) * (row - y1) // (y2 - y1) for row in rows]
            left = min(ends) - pen + self.shift[0] - self.noise.getrandbits(1)
            right = max(ends) + pen + self.shift[0] + self.noise.getrandbits(1)
            run = (1 << (right - left)) - 1
            self.rows[y + self.shift[1]] |= run << (8 * self.row_bytes - right)

    def polygon(self, points, weight=1):
        for start, end in zip(points, points[1:] + points[:1]):
            self.line(*start, *end, weight)

    def box(self, left, top, right, bottom, weight=1):
        self.polygon([(left, top), (right, top), (right, bottom), (left, bottom)], weight)

    def circle(self, x, y, radius):
        angles = (i * math.tau / 16 for i in range(16))
        self.polygon([(x + radius * math.cos(a), y + radius * math.sin(a)) for a in angles])

    def hatch(self, left, top, right, bottom, spacing):
        """Fills a box with thin diagonal lines, which are `spacing` pixels apart."""
        left, top, right, bottom = (round(n * self.unit) for n in (left, top, right, bottom))
        lines = "11".ljust(spacing, "0") * (right // spacing + 2)
        for y in range(top, bottom):
            run = int(lines[-y % spacing :][: right - left], 2)
            self.rows[y + self.shift[1]] |= run << (8 * self.row_bytes - right - self.shift[0])

    def save(self, name):
        pbm.write_padded(name, self.width, self.rows)


def draw_elevation(sheet, revised):
    sheet.polygon([(100, 260), (200, 120), (800, 120), (900, 260)], 2)
    for x in range(200, 801, 100):
        sheet.line(x, 120, x, 260)
    for x in (200, 300, 400):
        sheet.line(x, 120, x + 100, 260)
        sheet.line(1000 - x, 120, 900 - x, 260)
    if revised:
        sheet.line(500, 120, 400, 260)  # A counter brace is added.

    for x, depth in [(100, 320), (900, 350 if revised else 320)]:  # A pier goes deeper.
        sheet.box(x - 25, 264, x + 25, depth)
        for y in range(270, depth, 10):
            sheet.line(x - 25, y + 10, x + 25, y, 0.3)


def draw_details(sheet, revised):
    sheet.polygon([(120, 600), (120, 500), (200, 420), (340, 420), (420, 500), (420, 600)])
    for x in range(170, 371, 40):
        for y in (500, 535, 570):
            if not (revised and (x, y) == (330, 535)):  # A bolt is left out.
                sheet.circle(x, y, 5)

    sheet.box(520, 430, 620, 440)
    sheet.box(566, 440, 574, 590)
    sheet.box(520, 590, 620, 605 if revised else 600)  # A flange gets thicker.

    for y in range(560, 660, 25):
        sheet.box(720, y, 960, y + 25, 0.5)
    if revised:
        sheet.polygon([(735, 654), (751, 654), (743, 641)])  # The title block gets a revision mark.


def write_pair(width=2000, height=1414, hatch_spacing=None):
    for name, revised in [("old.pbm", False), ("new.pbm", True)]:
        sheet = Sheet(width, height, SHIFT if revised else (0, 0))
        sheet.box(40, 40, 960, 660, 1.5)
        draw_elevation(sheet, revised)
        draw_details(sheet, revised)
        if hatch_spacing:
            sheet.hatch(60, 60, 940, 640, hatch_spacing)
        sheet.save(name)


if __name__ == "__main__":
    write_pair(*map(int, sys.argv[1:]))
