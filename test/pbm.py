"""Reads and writes the scripts' raw PBM files.

A row of pixels is one Python integer, whose highest bit is the leftmost pixel.
"""


def row_size(width):
    return (width + 7) // 8


def read(path):
    """Returns the width and the rows."""
    with open(path, "rb") as file:
        assert file.readline() == b"P4\n"
        width, height = map(int, file.readline().split())
        rows = (int.from_bytes(file.read(row_size(width)), "big") for _ in range(height))
        return width, [row >> (-width % 8) for row in rows]


def write(path, width, rows):
    write_padded(path, width, [row << (-width % 8) for row in rows])


def write_padded(path, width, rows):
    """Each row already has the spare bits that fill out its last byte, and those may be set."""
    with open(path, "wb") as file:
        file.write(b"P4\n%d %d\n" % (width, len(rows)))
        file.writelines(row.to_bytes(row_size(width), "big") for row in rows)
