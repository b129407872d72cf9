"""Draws two scanned revisions of a sheet of steel details, for timing and for large tests.

Its rows are like those of pbm.py. Lengths are given in pixels at 600 dpi, and are multiplied by
`scale`.
"""
import math
import random

import pbm

A0 = (28087, 19866)
DETAIL = (2740, 2400)
MARGIN = 300


class Picture:
    def __init__(self, width, height, scale):
        self.scale = scale
        self.width, self.rows = width * scale, [0] * (height * scale)

    def span(self, y, left, right):
        left, right = max(left, 0), min(right, self.width)
        if 0 <= y < len(self.rows) and left < right:
            self.rows[y] |= ((1 << (right - left)) - 1) << (self.width - right)

    def line(self, x1, y1, x2, y2, pen):
        if y1 > y2:
            x1, y1, x2, y2 = x2, y2, x1, y1
        x1, y1, x2, y2, pen = (round(n * self.scale) for n in (x1, y1, x2, y2, pen))
        for y in range(y1, y2 + pen):
            ends = (x1, x2)
            if y1 < y2:
                rows = (max(y - pen + 1, y1), min(y + 1, y2))
                ends = [x1 + (x2 - x1) * (row - y1) // (y2 - y1) for row in rows]
            self.span(y, min(ends), max(ends) + pen)

    def path(self, points, pen):
        for start, end in zip(points, points[1:]):
            self.line(*start, *end, pen)

    def box(self, x, y, width, height, pen):
        self.path([(x, y), (x + width, y), (x + width, y + height), (x, y + height), (x, y)], pen)

    def paste(self, other, x, y):
        shift = self.width - other.width - x * self.scale
        for i, row in enumerate(other.rows, y * self.scale):
            self.rows[i] |= row << shift


def make_stamps(scale):
    """Returns a bolt, and an alphabet of made-up letters."""
    bolt = Picture(130, 130, scale)
    for sides, radius in [(6, 50), (20, 28)]:
        angles = [i * math.tau / sides for i in range(sides + 1)]
        bolt.path([(62 + radius * math.cos(a), 62 + radius * math.sin(a)) for a in angles], 5)
    bolt.line(0, 63, 126, 63, 3)
    bolt.line(63, 0, 63, 126, 3)

    rng, letters = random.Random(0), []
    for _ in range(30):
        letters.append(Picture(44, 66, scale))
        letters[-1].path([(17 * rng.randrange(3), 29 * rng.randrange(3)) for _ in range(5)], 5)
    return bolt, letters


def write_words(picture, x, y, count, letters, rng):
    for i in range(count):
        if rng.random() > 0.15:
            picture.paste(rng.choice(letters), x + 50 * i, y)


def draw_detail(rng, scale, bolt, letters):
    picture = Picture(*DETAIL, scale)
    x, y = rng.randrange(150, 400), rng.randrange(200, 350)
    width, height = rng.randrange(1300, 1900), rng.randrange(900, 1300)
    picture.box(x, y, width, height, 10)
    picture.line(x, y - 120, x + width, y - 120, 4)
    picture.line(x - 120, y, x - 120, y + height, 4)
    for _ in range(5):
        ends = [(x + rng.randrange(width), y + rng.randrange(height)) for _ in range(2)]
        picture.path(ends, rng.choice([4, 6, 8]))

    left, side = x + width + 40, rng.randrange(200, 360)
    picture.box(left, y, side, height, 7)
    for top in range(y, y + height - side, 36):
        picture.line(left, top + side, left + side, top, 3)

    for column in range(rng.randrange(3, 7)):
        for row in range(rng.randrange(2, 5)):
            picture.paste(bolt, x + 90 + 190 * column, y + 90 + 190 * row)

    for row in range(rng.randrange(3, 6)):
        write_words(picture, x, y + height + 90 + 100 * row, rng.randrange(15, 40), letters, rng)
    return picture


def draw_change(rng, scale, bolt, letters):
    picture, kind = Picture(700, 500, scale), rng.randrange(4)
    if kind == 0:
        picture.paste(bolt, 0, 0)
    elif kind == 1:
        write_words(picture, 0, 0, rng.randrange(3, 14), letters, rng)
    elif kind == 2:
        picture.line(0, rng.randrange(480), 680, rng.randrange(480), 6)
    else:
        picture.box(0, 0, rng.randrange(100, 680), rng.randrange(100, 480), 8)
    return picture


def scan(picture, name, shift, specks, rng):
    """Saves a sheet that's shifted, has dust, and has half of the pixels beside its ink inked."""
    width, height = picture.width, len(picture.rows)
    right, down = shift
    rows = [picture.rows[y - down] if 0 <= y - down < height else 0 for y in range(height)]
    picture.rows = [row >> right if right >= 0 else row << -right for row in rows]
    for _ in range(specks):
        x, y = (rng.randrange(side // picture.scale - 9) for side in (width, height))
        picture.line(x, y, x, y, rng.randrange(1, 5))

    rows, ragged, on_sheet = [0] + picture.rows + [0], [], (1 << width) - 1
    for above, row, below in zip(rows, rows[1:], rows[2:]):
        row |= (above | below | row << 1 | row >> 1) & rng.getrandbits(width)
        ragged.append(row & on_sheet)
    pbm.write(name, width, ragged)


def write_pair(names, seed, size=A0, scale=1, specks=0):
    """Returns how far the new sheet is shifted."""
    rng = random.Random(seed)
    stamps = make_stamps(scale)
    old, new = Picture(*size, scale), Picture(*size, scale)
    old.box(220, 220, size[0] - 460, size[1] - 460, 16)
    for y in range(MARGIN, size[1] - MARGIN - DETAIL[1], DETAIL[1]):
        for x in range(MARGIN, size[0] - MARGIN - DETAIL[0], DETAIL[0]):
            old.paste(draw_detail(rng, scale, *stamps), x, y)

    new.rows = list(old.rows)
    for _ in range(30):
        x, y = (rng.randrange(MARGIN, side - 1000) for side in size)
        rng.choice([old, new]).paste(draw_change(rng, scale, *stamps), x, y)

    shift = (rng.randrange(-200, 201), rng.randrange(-200, 201))
    scan(old, names[0], (0, 0), specks, rng)
    scan(new, names[1], shift, specks, rng)
    return shift
